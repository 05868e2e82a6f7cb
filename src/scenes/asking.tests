// How `OPEN` is read and answered, among a connection's probes and copies.
import net
import streams
import tasks
import server/scenarios { wait, write_bytes }
import ./helpers/broker { after_warm_up, approach_noon, wait_until, with_server }
import ./helpers/galleries { asking, kyoto_visit, oslo_visit, Visit, with_gallery }
import ./helpers/heard { is_on_time, names_heard, transcript }
import ./helpers/records { entries }
import ./helpers/requests { schedule, send, sign_in_publisher, token }
import ./helpers/setups { heron_line, with_heron }

with scenarios

// Signs Oslo in, and has it ask for more than its buffer holds while its first probe is unanswered.
fn ask_without_reading() -> net.Conn {
  socket = net.connect("127.0.0.1", scenarios.port)
  socket.add("HELLO {token("oslo")}\n{"OPEN\n".repeat(2_000)}")
  socket
}

// Signs Oslo in on a connection of that name, and answers its probes until it's measured. The next
// is then five seconds off.
fn sign_in_and_rest() {
  expect send("oslo", "HELLO {token("oslo")}") == "OK gallery oslo\nPING 1"
  for number in 1..=2 { expect send("oslo", "PONG {number}") == "PING {number + 1}" }
  expect write_bytes("oslo", "PONG 3\n", 200ms).bytes() == ""
}

test "asking while a probe is unanswered doesn't change the delay" {
  with_server(() => {
    noon = approach_noon()
    oslo = Visit { ..oslo_visit, asks_when_probed: true, notes_probes: true }
    heard = with_heron(noon, [kyoto_visit, oslo], () => {
      wait_until(noon + 50s)
      expect send("press", "GALLERIES") == "OK 3\nkyoto 120ms\noslo 15ms\nparis offline"
    })

    lines = transcript(heard[1].filter(each => each.at >= noon + 5s))
    expect lines.size == 9 * 3
    for each in lines.chunks(3) {
      expect each[0].starts_with("PING ") and each[1] == "OK 1" and each[2] == heron_line
    }
  })
}

test "asking is no answer to a probe, and puts off neither the probe nor its time limit" {
  with_server(() => {
    noon = approach_noon()

    // Kyoto answers its first six probes, which takes it past T + 5 s.
    round_trips = List.filled(6, 240ms) + [1h]
    asks_at = List.filled_by(30, i => noon + 1s * i + 5s)
    kyoto = Visit { gallery: "kyoto", round_trips, asks_at, notes_probes: true }
    heard = with_heron(noon, [kyoto, oslo_visit], () => wait_until(noon + 40s))[0]
    probes = heard.filter(each => each.line.starts_with("PING "))
    goodbye = heard[heard.size - 1]
    expect probes.size == 7 and 5240ms <= probes[6].at - probes[5].at < 5245ms
    expect goodbye.line == "ERR timeout" and is_on_time(goodbye.at, probes[6].at + 10s)
    expect heard.count(each => each.line == heron_line) == asks_at.count(at => at < goodbye.at)
  })
}

test "a listing may be longer than a connection's buffer" {
  set_time_limit(120s)
  with_server(flags: ["--cap-ms", "0"], () => {
    noon = approach_noon()
    names = List.filled_by(750, i => i.zero_pad(64))  // The simulator buffers 64 KB.
    oslo = asking(oslo_visit, [noon + 200s, noon + 210s])
    heard = with_gallery(oslo, () => {
      sign_in_publisher()
      window = "2030-03-01T12:00:00Z/2030-03-01T13:00:00Z"
      _ = send("press", names.map(name => "RELEASE {name} {window} x").join("\n"))
      wait_until(noon + 211s)
    })

    listing = ["OK 750"] + names.map(name => "{name} 2030-03-01T13:00:00.000Z")
    expect transcript(heard)[750..] == listing + listing
  })
}

test "nothing comes in the middle of a listing that's waiting for room" {
  reads_after = each(1s, 4s)  // before a copy comes due, and after
  with_server(() => {
    noon = approach_noon()
    var lines = List<Text>()
    heard = with_heron(noon, [kyoto_visit, Visit { ..oslo_visit, stays: 16s }], () => {
      wait_until(noon + 2s)
      _ = schedule("wren", 3s)
      socket = ask_without_reading()
      wait(reads_after)
      var reader = streams.LineReader.new(2_048)
      tasks.limit_waits(3s, () => {
        while socket.next_line(edit reader) { lines.push(reader.line().utf8_lossy()) }
      }) catch _ {}
    })

    expect names_heard(heard) == ["heron wren", "heron"]
    greeting: List<Text> = ["OK gallery oslo", "PING 1"]
    whole = greeting + List.filled(2_000, 0).flat_map(_ => ["OK 1", heron_line])
    if reads_after == 1s {
      expect lines == whole + ["ANNOUNCE wren Edition of 40"]
    } else {
      expect lines.size < whole.size and whole.starts_with(lines)
      expect entries("wren", "missed") == ["oslo", "paris"]
    }
  })
}

test "leaving a listing unread gives a probe no more time" {
  with_server(() => {
    opens = after_warm_up()
    _ = with_heron(opens, [Visit { ..oslo_visit, stays: 16s }], () => {
      wait_until(opens + 2s)
      _socket = ask_without_reading()
      wait_until(opens + 11800ms)
      expect send("press", "GALLERIES").contains("oslo 0ms")
      wait_until(opens + 12100ms)
      expect send("press", "GALLERIES").contains("oslo offline")
    })
  })
}

test "OPEN is unknown with an argument, in lower case, from a publisher or before HELLO" {
  with_server(() => {
    sign_in_publisher()
    sign_in_and_rest()
    _ = send("kyoto", "HELLO {token("kyoto")}")
    near_miss = each("OPEN heron", "open", "OPEN ", " OPEN", "OPE", "OPEN\r\r", "")
    requests = [("oslo", near_miss), ("kyoto", near_miss), ("press", "OPEN"), ("new", "OPEN")]
    for (connection, line) in requests {
      reply = write_bytes(connection, "{line}\n", 1s)
      expect reply.bytes() == "ERR unknown\n" and reply.is_closed()
    }
  })
}

test "between probes, OPEN may come in pieces, with a CR, or several at once" {
  with_server(() => {
    sign_in_and_rest()
    for (piece, reply) in [
      ("OP", ""),
      ("EN\r", ""),
      ("\nOPEN\nOPEN\r\nO", "OK 0\nOK 0\nOK 0\n"),
      ("PEN\n", "OK 0\n"),
    ] {
      expect write_bytes("oslo", piece, 200ms).bytes() == reply
    }

    expect write_bytes("oslo", "", 5s).bytes() == "PING 4\n"
  })
}

test "between probes, anything else is still unknown, even if it's too long or never ends" {
  input = each("x", "x".repeat(3_000), "PONG 4\n", "OP", "OPEN")
  patience = if "OPEN".starts_with(input) { 11s } else { 10ms }
  with_server(() => {
    sign_in_and_rest()
    expect write_bytes("oslo", input, patience).bytes() == "ERR unknown\n"
  })
}
