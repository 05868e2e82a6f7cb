import ./plan { Candidate }
import ./state { Outcome }

const epoch = Moment.epoch()
const roster: List<Text> = ["kyoto", "oslo", "paris", "rome"]

fn plan_for(gallery: Str, start: Duration) -> Plan {
  Plan([Candidate { gallery, delays: [20], last_turn: 0 }], epoch + start, 100)
}

fn first_round_only(status: Status, closes: Moment?) -> Record {
  release = Release { opens: epoch, text: "x", status, closes }
  Record { release, plan: plan_for("oslo", 0s), outcome: none, later_rounds: [] }
}

test "later rounds follow the first, and the galleries with no sent line come last" {
  record = Record {
    release: Release { ..first_round_only(:sent, epoch + 1m).release, round_being_sent: 4 },
    plan: plan_for("oslo", 0s),
    outcome: Outcome { sends: [Send { gallery: "oslo", at: epoch + 81ms }], missed: ["paris"] },
    later_rounds: [
      LaterRound { plan: plan_for("paris", 2s) },
      LaterRound {
        plan: plan_for("paris", 3s),
        sends: [Send { gallery: "paris", at: epoch + 4s }],
      },
      LaterRound { plan: plan_for("rome", 5s) },
    ],
  }

  expect lines(record, roster).join("\n") == """
    status sent
    opens 1970-01-01T00:00:00.000Z
    closes 1970-01-01T00:01:00.000Z
    text x
    cap 100ms
    planned oslo 1970-01-01T00:00:00.080Z delay=20ms head_start=20ms
    sent oslo 1970-01-01T00:00:00.081Z
    missed paris
    round 2 interrupted
    cap 100ms
    planned paris 1970-01-01T00:00:02.080Z delay=20ms head_start=20ms
    round 3 sent
    cap 100ms
    planned paris 1970-01-01T00:00:03.080Z delay=20ms head_start=20ms
    sent paris 1970-01-01T00:00:04.000Z
    round 4 sending
    cap 100ms
    planned rome 1970-01-01T00:00:05.080Z delay=20ms head_start=20ms
    unreached kyoto
    unreached rome
    """
}

test "there's only a summary if the release has a closing time, and its first round has ended" {
  expect unreached(first_round_only(:interrupted, epoch + 1m), roster) == roster
  expect unreached(first_round_only(:interrupted, none), roster) == []
  for status in [Status.scheduled, :canceled, :sending, :expired] {
    expect unreached(first_round_only(status, epoch + 1m), roster) == []
  }
}
