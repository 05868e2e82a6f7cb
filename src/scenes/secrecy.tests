// Nobody but a publisher can tell that a release exists before it's sent.
import server/scenarios { close, set_disk_fault }
import ./helpers/broker { wait_until, with_server }
import ./helpers/galleries { Visit, visit, with_galleries }
import ./helpers/records { recipients }
import ./helpers/requests { schedule_at, schedule_window, send, sign_in_publisher, token }

with scenarios

type Secret = nothing | far_off | about_to_be_planned | canceled | held

// `timed` has each line that a gallery heard, with how far into the scene that was.
data View { replies: List<Text> = [], order: List<Text> = [], timed: List<(Text, Duration)> = [] }

// All that the galleries and a stranger are told while "heron" is released and the publisher has
// this secret. Oslo and Paris tie, so their order shows whether a turn was used up.
fn outsiders_view(secret: Secret, has_window: Bool = false) -> View {
  var view = View {}
  with_server(() => {
    began = Clock.now()
    visits = [visit("oslo", 400ms), visit("paris", 400ms), visit("kyoto", 0ms)]
    heard = with_galleries(visits.map(each => Visit { ..each, notes_probes: true }), () => {
      sign_in_publisher()
      schedule_at("heron", began + 14s)
      match secret {
        :nothing => {}
        :far_off => schedule_egret(has_window, Clock.now() + 24h)
        :about_to_be_planned => schedule_egret(has_window, began + 20200ms)
        :canceled => {
          schedule_egret(has_window, began + 12s)
          expect send("press", "CANCEL egret") == "OK"
        }
        :held => {
          schedule_egret(has_window, began + 17s)
          wait_until(began + 15s)
          set_disk_fault(:full)
          expect send("press", "CANCEL egret") == "ERR down"
        }
      }

      wait_until(began + 16s)
      view.replies = replies_to_guesses()
      view.order = recipients("heron")
      if secret is :held { set_disk_fault(:ok) }
      wait_until(began + 19s)
    })

    for i, lines in heard {
      for each in lines {
        view.timed.push(("{visits[i].gallery} {each.line}", each.at - began))
      }
    }
  })

  view
}

fn schedule_egret(has_window: Bool, opens: Moment) {
  if has_window { schedule_window("egret", opens) } else { schedule_at("egret", opens) }
}

// Tries each request, as a stranger and as a gallery.
fn replies_to_guesses() -> List<Text> {
  var replies = List<Text>()
  for greeting in ["", "HELLO egret\n", "HELLO {token("oslo")}\n"] {
    for request in [
      "RECORD egret",
      "CANCEL egret",
      "CLOSE egret",
      "RELEASE egret now x",
      "GALLERIES",
      "OPEN",
    ] {
      replies.push(send("guess", "{greeting}{request}"))
      close("guess")
    }
  }

  replies
}

test "no gallery or stranger can tell that a release is scheduled, is held or was canceled" {
  without = outsiders_view(:nothing)
  expect without.order == ["oslo", "paris", "kyoto"]
  expect without.replies.count(reply => reply.ends_with("ERR unknown")) == 11
  expect without.replies.last()?.ends_with("OK 0") == true

  view = outsiders_view(each(:far_off, :about_to_be_planned, :canceled, :held), each(false, true))
  expect view.replies == without.replies and view.order == without.order
  expect view.timed.map(each => each.0) == without.timed.map(each => each.0)

  // The simulator may take a millisecond over each line, and that adds up over a gallery's probes.
  // So even two runs with no secret differ by a few.
  for i, (_, at) in view.timed { expect at - 15ms < without.timed[i].1 < at + 15ms }
}
