// Reads a release's record, as the publisher.
import time
import ./requests { send }

pub fn record_lines(name: Str) -> List<Text> {
  send("press", "RECORD {name}").lines()[1..].map(line => copy line)
}

// The lines of a release's record that begin with this word, without it.
pub fn entries(name: Str, kind: Str) -> List<Text> {
  send("press", "RECORD {name}").lines().filter_map(line => copy line.strip_prefix("{kind} "))
}

// The galleries that were sent a copy, in order.
pub fn recipients(name: Str) -> List<Text> {
  entries(name, "sent").map(entry => copy entry.cut(' ').0)
}

pub fn send_times(name: Str) -> List<Moment> {
  entries(name, "sent").filter_map(entry => time.parse(try entry.cut(' ').1))
}

pub fn planned_times(name: Str) -> List<Moment> {
  entries(name, "planned").filter_map(entry => time.parse(try entry.words().get(1)))
}

// The galleries with a `sent` line in each round.
pub fn recipients_by_round(name: Str) -> List<Set<Text>> {
  var rounds: List<Set<Text>> = [Set()]
  for line in record_lines(name) {
    match line.words().list() {
      ["round", ..] => rounds.push(Set())
      ["sent", gallery, ..] => _ = rounds[rounds.size - 1].add(gallery)
      else => {}
    }
  }

  rounds
}

// When each of a release's later rounds was planned, under a cap of 150 ms.
pub fn later_round_times(name: Str) -> List<Moment> {
  lines = record_lines(name)
  var times = List<Moment>()
  for i, line in lines {
    if not line.starts_with("round ") { continue }
    [_, _, at, _, head_start] = lines[i + 2].words().list() else panic("a round has a slot")
    ms = head_start.trim_prefix("head_start=").trim_suffix("ms").to_int() else panic("it's in ms")
    times.push((time.parse(at) else panic("it's a time")) + Duration.from_ms(ms) - 400ms)
  }

  times
}

// The `planned` lines of a release's latest round, with each time as milliseconds after the first.
pub fn latest_plan(name: Str) -> List<Text> {
  lines = record_lines(name)
  cap_at = lines.find_last_where(line => line.starts_with("cap ")) else panic("it has a plan")
  slots = lines[cap_at..].filter(line => line.starts_with("planned "))
  times = planned_times(name).last_items(slots.size)
  List.filled_by(slots.size, i => {
    [_, gallery, _, _, head_start] = slots[i].words().list() else panic("it has five words")
    "{gallery} +{(times[i] - times[0]).ms()} {head_start}"
  })
}

// The first two words of each line after the text.
pub fn outline(name: Str) -> Text {
  lines = record_lines(name)
  text_at = lines.find_where(line => line.starts_with("text ")) else panic("a record has a text")
  lines[text_at + 1..].map(line => line.words().list().first_items(2).join(" ")).join(", ")
}

pub const first_round =
  "cap 150ms, planned kyoto, planned oslo, sent kyoto, sent oslo, missed paris"

pub fn was_closed_at(name: Str, span: (Moment, Moment)) -> Bool {
  [_, _, _, line, ..] = record_lines(name) else return false
  line.strip_prefix("closed ") is some(word)
    and time.parse(word) is some(at)
    and span.0 <= at < span.1
    and entries(name, "closed").size == 1
}
