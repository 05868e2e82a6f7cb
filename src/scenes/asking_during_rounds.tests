// Listings wait while a round's copies are leaving.
import server/scenarios { write_bytes }
import ./helpers/broker { after_warm_up, approach_noon, usual_galleries, wait_until, with_server }
import ./helpers/drawn { near_or_far, OneOfThree, Seconds, Tenths }
import ./helpers/galleries {
  asking, kyoto_visit, oslo_visit, returns, Visit, visit, with_galleries, with_gallery,
}
import ./helpers/heard { is_on_time, names_heard, transcript }
import ./helpers/records { send_times }
import ./helpers/requests { schedule_at, schedule_window, send, sign_in_publisher, token }
import ./helpers/setups { heron_line, three_windows, with_heron }

with scenarios

// A connection that asks `count` times. `from` counts tenths of a second, and `gap` 70 ms.
data Asking { gallery: OneOfThree, is_far: Bool, from: Tenths, gap: OneOfThree, count: Seconds }

// Work takes no time in a scene, so this looks for listings among the copies, where they'd delay
// one. slow/large.py times the same with 1,000 windows and 200 galleries.
test "galleries that ask together during a round get their listings after its last copy" {
  names = List.filled_by(20, i => "gallery-{i}")
  with_server(more_galleries: names, () => {
    noon = approach_noon()
    askers = names.map(name => asking(visit(name, 0ms), [noon + 5140ms]))
    heard = with_heron(noon, [visit("kyoto", 400ms), visit("oslo", 0ms)] + askers, () => {
      schedule_at("wren", noon + 5s)
      wait_until(noon + 6s)
      expect send("press", "GALLERIES").count("offline") == 1
    })

    expect names_heard(heard[..2]) == ["heron wren", "heron wren"]
    for lines in heard[2..] {
      expect transcript(lines) == ["*heron", "*wren", "OK 1", heron_line]
    }
  })
}

test "whoever asks and when, no listing is made amid a round's copies, or waits for any longer" (
  askings: [Asking; 4],
) {
  with_server(more_galleries: ["rome"], () => {
    noon = approach_noon()
    visits = askings.map(
      each => asking(
        near_or_far(usual_galleries[each.gallery], each.is_far),
        List.filled_by(each.count, i => noon - 20ms + 100ms * each.from + 70ms * each.gap * i),
      )
    )

    // Rome is beyond the cap, so its copy starts each round.
    heard = with_galleries(visits + [visit("rome", 400ms)], () => {
      sign_in_publisher()
      for name in three_windows { schedule_window(name, noon) }
      wait_until(noon + 4s)
    })

    starts = three_windows.map(name => send_times(name)[0])
    for i, each in visits {
      listings = heard[i].filter(line => line.line.starts_with("OK "))
      expect listings.size == each.asks_at.size
      for j, listing in listings {
        // The simulated wall clock only agrees with the record's steady one to the millisecond.
        expect not starts.any(start => start + 2ms < listing.at < start + 149ms)
        asked = each.asks_at[j]
        round = starts.first_where(start => start - 2ms < asked < start + 152ms)
        expect listing.at < max(asked, round.map(start => start + 150ms) else asked) + 4ms
      }
    }
  })
}

test "asking at every probe doesn't change a delay or put off a probe, though rounds never let up" {
  with_server(flags: ["--cap-ms", "2000"], () => {
    noon = approach_noon()
    oslo = Visit { ..oslo_visit, arrives: noon + 1s, asks_when_probed: true, notes_probes: true }
    heard = with_gallery(oslo, () => {
      sign_in_publisher()
      for i in 0..15 { schedule_at("print-{i}", noon) }
      for at in [noon + 1500ms, noon + 30s] {
        wait_until(at)
        expect send("press", "GALLERIES").lines()[2] is "oslo 15ms" | "oslo 16ms"
      }
    })

    expect heard.count(each => each.line.starts_with("PING ")) == 8
    expect heard.count(each => each.line == "OK 0") == 8
  })
}

test "a gallery that asks during a round and is then disconnected gets its listing, and a later round" {
  (last_words, goodbye) = each(("x\n", "ERR unknown\n"), ("{"x".repeat(3_000)}\n", "ERR long\n"))
  with_server(flags: ["--cap-ms", "2000"], () => {
    opens = after_warm_up()
    heard = with_heron(opens, [returns("oslo", opens + 5s)], () => {
      wait_until(opens - 2s)
      _ = send("oslo", "HELLO {token("oslo")}")
      wait_until(opens + 500ms)
      reply = write_bytes("oslo", "OPEN\n{last_words}", 3s)
      expect reply.bytes() == "OK 0\n{goodbye}" and reply.is_closed()
      wait_until(opens + 10s)
    })

    expect names_heard(heard) == ["heron"]
  })
}

test "a gallery that asks sixty times during a round gets every listing, and keeps its delay" {
  with_server(flags: ["--cap-ms", "2000"], () => {
    noon = approach_noon()
    oslo = Visit { ..asking(oslo_visit, [noon + 10500ms]), asks_at_once: 60 }
    heard = with_heron(noon, [kyoto_visit, oslo], () => {
      schedule_at("wren", noon + 10s)
      wait_until(noon + 24s)
      expect send("press", "GALLERIES").lines()[2] == "oslo 15ms"
    })[1]

    listing: List<Text> = ["OK 1", heron_line]
    listings = List.filled(60, listing).flat_map(lines => lines)
    expect transcript(heard)[..2] == ["*heron", "*wren"] and transcript(heard)[2..] == listings
    expect is_on_time(heard[1].at, noon + 11985ms) and is_on_time(heard[2].at, noon + 12s)
  })
}
