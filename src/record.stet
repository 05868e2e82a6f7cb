// Words a release's record for the publisher.
import time
import ./plan { Plan, Slot }
import ./state { Record }

// The release comes first, and then what was planned, what was sent and who was missed.
pub fn lines(record: Record) -> List<Text> {
  // Each planned send, actual send and missed gallery has its line, and there are no more lines.
  claim if record.plan is some(plan) {
    every slot in plan.slots { result.has(describe_slot(plan, slot)) }
  }

  claim if record.outcome is some(outcome) {
    (every send in outcome.sends { result.has("sent {send.gallery} {time.format(send.at)}") })
      and every gallery in outcome.missed { result.has("missed {gallery}") }
  }

  claim result.size
    == 3
      + (if record.release.closes is none { 0 } else { 1 })
      + (if record.plan is some(plan) { 1 + plan.slots.size } else { 0 })
      + (if record.outcome is some(outcome) { outcome.sends.size + outcome.missed.size } else { 0 })

  release = record.release
  var out: List<Text> = ["status {release.status.name}", "opens {time.format(release.opens)}"]
  if release.closes is some(closes) { out.push("closes {time.format(closes)}") }
  out.push("text {release.text}")
  if record.plan is some(plan) {
    out.push("cap {plan.cap}ms")
    for slot in plan.slots { out.push(describe_slot(plan, slot)) }
  }

  if record.outcome is some(outcome) {
    for send in outcome.sends { out.push("sent {send.gallery} {time.format(send.at)}") }
    for gallery in outcome.missed { out.push("missed {gallery}") }
  }

  out
}

fn describe_slot(plan: Plan, slot: Slot) -> Text {
  proved require plan.slots.has(slot)

  at = time.format(plan.start + plan.offset(slot))
  "planned {slot.gallery} {at} delay={slot.delay}ms head_start={slot.head_start}ms"
}
