// Reads a release's record, as the publisher.
import time
import ./requests { send }

pub data Planned { gallery: Text, at: Moment, delay: Duration, head_start: Duration }
pub data Sent { gallery: Text, at: Moment }
pub data Round { planned: List<Planned> = [], sent: List<Sent> = [] }

pub fn record_lines(name: Str) -> List<Text> {
  send("press", "RECORD {name}").lines()[1..].map(line => copy line)
}

// The lines of a release's record that begin with this word, without it.
pub fn entries(name: Str, kind: Str) -> List<Text> {
  record_lines(name).filter_map(line => copy line.strip_prefix("{kind} "))
}

// The `planned` and `sent` lines of each round. The first is there even if it has no plan yet.
pub fn rounds_of(name: Str) -> List<Round> {
  var rounds: List<Round> = [Round {}]
  for line in record_lines(name) {
    last = rounds.size - 1
    match line.words().list() {
      ["round", ..] => rounds.push(Round {})
      ["planned", gallery, at, delay, head_start] => rounds[last].planned.push(Planned {
        gallery,
        at: parse_time(at),
        delay: parse_duration(delay, "delay="),
        head_start: parse_duration(head_start, "head_start="),
      })
      ["sent", gallery, at] => rounds[last].sent.push(Sent { gallery, at: parse_time(at) })
      ["planned" | "sent", ..] => panic("a line of the record is malformed")
      else => {}
    }
  }

  rounds
}

fn parse_time(word: Str) -> Moment { time.parse(word) else panic("it's a time") }

fn parse_duration(word: Str, label: Str) -> Duration {
  Duration.from_ms(word.strip_prefix(label)?.strip_suffix("ms")?.to_int() else panic("it's in ms"))
}

pub fn planned(name: Str) -> List<Planned> { rounds_of(name).flat_map(round => round.planned) }

fn sent(name: Str) -> List<Sent> { rounds_of(name).flat_map(round => round.sent) }

// The galleries that were sent a copy, in order.
pub fn recipients(name: Str) -> List<Text> { sent(name).map(each => each.gallery) }

pub fn send_times(name: Str) -> List<Moment> { sent(name).map(each => each.at) }

pub fn planned_times(name: Str) -> List<Moment> { planned(name).map(each => each.at) }

// The galleries with a `sent` line in each round.
pub fn recipients_by_round(name: Str) -> List<Set<Text>> {
  rounds_of(name).map(round => Set.of(round.sent.map(each => each.gallery)))
}

// When each of a release's later rounds was planned. That's 250 ms before its start, and so 400 ms
// before its copies are due to arrive, under a cap of 150 ms.
pub fn later_round_times(name: Str) -> List<Moment> {
  rounds_of(name)[1..].map(round => round.planned[0].at + round.planned[0].head_start - 400ms)
}

// The `planned` lines of a release's latest round, with each time counted from the first.
pub fn latest_plan(name: Str) -> List<Text> {
  rounds = rounds_of(name)
  slots = rounds[rounds.size - 1].planned
  slots.map(each => {
    "{each.gallery} +{(each.at - slots[0].at).ms()} head_start={each.head_start}"
  })
}

// The first two words of each line after the text.
pub fn outline(name: Str) -> Text {
  lines = record_lines(name)
  text_at = lines.find_where(line => line.starts_with("text ")) else panic("a record has a text")
  lines[text_at + 1..].map(line => line.words().list().first_items(2).join(" ")).join(", ")
}

pub const first_round =
  "cap 150ms, planned kyoto, planned oslo, sent kyoto, sent oslo, missed paris"

pub fn was_closed_at(name: Str, span: (Moment, Moment)) -> Bool {
  [_, _, _, line, ..] = record_lines(name) else return false
  line.strip_prefix("closed ") is some(word)
    and time.parse(word) is some(at)
    and span.0 <= at < span.1
    and entries(name, "closed").size == 1
}
