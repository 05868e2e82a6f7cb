// Galleries with equal delays take turns going first.
import server/scenarios { power_loss, wait }
import ./helpers/broker { after_warm_up, restart, wait_until, with_server }
import ./helpers/drawn { Tenths }
import ./helpers/galleries { Visit, visit, with_galleries }
import ./helpers/heard { release_name, release_names }
import ./helpers/records { recipients }
import ./helpers/requests { schedule, schedule_at, send, sign_in_publisher }
import ./helpers/setups { with_heron }

with scenarios

// The publisher pauses, and then asks for a window that's this far ahead, or else for `now`.
data Order { pause: Tenths, notice: Tenths? }

test "equally distant galleries take turns going first, even across a restart" {
  with_server(() => {
    visits = [visit("paris", 40ms), visit("oslo", 40ms), visit("kyoto", 40ms)]
    sign_in_publisher()
    for names in [["a", "b"], ["c", "d"]] {
      _ = with_galleries(visits, () => {
        for name in names { _ = schedule(name, 15s) }
        wait(20s)
      })

      power_loss()
      restart()
    }

    expect ["a", "b", "c", "d"].map(name => recipients(name).join(" "))
      == ["kyoto oslo paris", "oslo paris kyoto", "paris kyoto oslo", "kyoto oslo paris"]
  })
}

test "galleries take turns even if a release for now comes just before another's window" {
  with_server(() => {
    heard = with_galleries([visit("oslo", 400ms), visit("paris", 400ms)], () => {
      sign_in_publisher()
      _ = schedule("crane", 12s)
      wait_until(schedule("heron", 15s) - 700ms)
      _ = send("press", "RELEASE egret now x")
      wait(2s)
    })

    expect heard[0].map(each => recipients(release_name(each))[0]) == ["oslo", "paris", "oslo"]
  })
}

// This looks only at what the galleries hear. Kyoto and Oslo tie, and Paris is next door.
test "however releases crowd together, each has the broker to itself, and the turns go in order" (
  orders: [Order; 4],
) {
  with_server(() => {
    visits = [visit("kyoto", 400ms), visit("oslo", 400ms), visit("paris", 0ms)]
    heard = with_galleries(visits, () => {
      sign_in_publisher()
      wait(10s)
      for i, order in orders {
        wait(100ms * order.pause)
        match order.notice {
          some(notice) => _ = schedule("print-{i}", 50ms + 100ms * notice)
          none => expect send("press", "RELEASE print-{i} now x").starts_with("OK ")
        }
      }

      wait(4s)
    })

    paris = heard[2]
    names = release_names(paris)
    expect names.sorted() == ["print-0", "print-1", "print-2", "print-3"]
    for far in heard[..2] {
      expect release_names(far) == names
      for i in 1..4 { expect paris[i - 1].at < far[i].at }
    }

    expect names.map(name => recipients(name)[0]) == ["kyoto", "oslo", "kyoto", "oslo"]
  })
}

test "a tie in a later round uses up a turn" {
  with_server(() => {
    opens = after_warm_up()
    tied = ["kyoto", "oslo"].map(name => Visit { ..visit(name, 400ms), arrives: opens + 5s })
    _ = with_heron(opens, tied, () => {
      schedule_at("egret", opens + 15s)
      wait_until(opens + 16s)
    })

    expect recipients("heron") == ["kyoto", "oslo"] and recipients("egret") == ["oslo", "kyoto"]
  })
}
