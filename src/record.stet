// Words a release's record for the publisher.
import time
import ./plan { Plan, Slot }
import ./state { LaterRound, Record, Release, Send, Status }

// The release comes first, then each round, and then those of `galleries` that are still unreached.
pub fn lines(record: Record, galleries: [Text]) -> List<Text> {
  // Each planned send, actual send and missed gallery has its line, and there are no more lines.
  claim if record.plan is some(plan) {
    every slot in plan.slots { result.has(describe_slot(plan, slot)) }
  }

  claim if record.outcome is some(outcome) {
    (every send in outcome.sends { result.has("sent {send.gallery} {time.format(send.at)}") })
      and every gallery in outcome.missed { result.has("missed {gallery}") }
  }

  claim every round in record.later_rounds { has_lines_for(result, round) }
  claim every gallery in unreached(record, galleries) { result.has("unreached {gallery}") }

  claim result.size
    == 3
      + (if record.release.closes is none { 0 } else { 1 })
      + (if record.release.closure is some(:early(_)) { 1 } else { 0 })
      + (if record.plan is some(plan) { 1 + plan.slots.size } else { 0 })
      + (if record.outcome is some(outcome) { outcome.sends.size + outcome.missed.size } else { 0 })
      + record.later_rounds.sum(round => line_count(round))
      + unreached(record, galleries).size

  describe_release(record.release)
    + describe_first_round(record)
    + describe_later_rounds(record)
    + unreached(record, galleries).map(gallery => "unreached {gallery}")
}

fn describe_release(release: Release) -> List<Text> {
  var out: List<Text> = ["status {release.status.name}", "opens {time.format(release.opens)}"]
  if release.closes is some(closes) { out.push("closes {time.format(closes)}") }
  if release.closure is some(:early(at)) { out.push("closed {time.format(at)}") }
  out.push("text {release.text}")
  out
}

fn describe_first_round(record: Record) -> List<Text> {
  claim if record.plan is some(plan) {
    every slot in plan.slots { result.has(describe_slot(plan, slot)) }
  }

  claim if record.outcome is some(outcome) {
    (every send in outcome.sends { result.has("sent {send.gallery} {time.format(send.at)}") })
      and every gallery in outcome.missed { result.has("missed {gallery}") }
  }

  claim result.size
    == (if record.plan is some(plan) { 1 + plan.slots.size } else { 0 })
      + (if record.outcome is some(outcome) { outcome.sends.size + outcome.missed.size } else { 0 })

  var out = List<Text>()
  if record.plan is some(plan) { out.append(describe_plan(plan)) }
  if record.outcome is some(outcome) {
    for send in outcome.sends { out.push(describe_send(send)) }
    for gallery in outcome.missed { out.push("missed {gallery}") }
  }

  out
}

fn describe_later_rounds(record: Record) -> List<Text> {
  claim every round in record.later_rounds { has_lines_for(result, round) }
  claim result.size == record.later_rounds.sum(round => line_count(round))

  var out = List<Text>()
  for i, round in record.later_rounds { out.append(describe_round(record.release, i + 2, round)) }

  out
}

fn describe_round(release: Release, number: Int, round: LaterRound) -> List<Text> {
  claim has_lines_for(result, round) and result.size == line_count(round)

  status: Status = if round.sends is not none {
    :sent
  } else if release.round_being_sent == number {
    :sending
  } else {
    :interrupted
  }

  var out: List<Text> = ["round {number} {status.name}"]
  out.append(describe_plan(round.plan))
  for send in round.sends else [] { out.push(describe_send(send)) }
  out
}

spec fn has_lines_for(listing: [Text], round: LaterRound) -> Bool {
  (every slot in round.plan.slots { listing.has(describe_slot(round.plan, slot)) })
    and every send in (round.sends else []) { listing.has(describe_send(send)) }
}

spec fn line_count(round: LaterRound) -> Int {
  2 + round.plan.slots.size + (round.sends?.size else 0)
}

fn describe_plan(plan: Plan) -> List<Text> {
  claim every slot in plan.slots { result.has(describe_slot(plan, slot)) }
  claim result.size == 1 + plan.slots.size

  var out: List<Text> = ["cap {plan.cap}ms"]
  for slot in plan.slots { out.push(describe_slot(plan, slot)) }
  out
}

fn describe_slot(plan: Plan, slot: Slot) -> Text {
  proved require plan.slots.has(slot)

  at = time.format(plan.start + plan.offset(slot))
  "planned {slot.gallery} {at} delay={slot.delay}ms head_start={slot.head_start}ms"
}

fn describe_send(send: Send) -> Text { "sent {send.gallery} {time.format(send.at)}" }

fn unreached(record: Record, galleries: [Text]) -> List<Text> {
  claim every gallery: Text {
    result.has(gallery)
      == (record.release.closes is not none
        and record.release.status is :sent | :interrupted
        and galleries.has(gallery)
        and not record.has_sent_line(gallery))
  }

  has_ended_first_round = record.release.status is :sent | :interrupted
  if record.release.closes is none or not has_ended_first_round { return [] }
  reached = record.reached()
  galleries.filter(gallery => not reached.has(gallery))
}
