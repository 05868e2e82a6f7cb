// `CLOSE`, including while the disk fails.
import tasks
import server/scenarios { close, power_loss, set_disk_fault, wait }
import ./helpers/broker { after_warm_up, restart, wait_until, with_server }
import ./helpers/galleries { kyoto_and_oslo, returns, visit, with_gallery }
import ./helpers/heard { names_heard }
import ./helpers/records {
  entries, first_round, outline, recipients_by_round, record_lines, was_closed_at,
}
import ./helpers/requests {
  expect_close, reconnect_publisher, schedule, schedule_window, send, sign_in_publisher,
}
import ./helpers/setups { with_heron }

with scenarios

test "a window can be closed once its first round is planned, and stays so after a restart" {
  with_server(() => {
    opens = after_warm_up()
    var closed_at = (Clock.now(), Clock.now())
    heard = with_heron(opens, kyoto_and_oslo + [returns("paris", opens + 20s)], () => {
      _ = expect_close("heron", "ERR early")
      wait_until(opens + 10s)
      expect send("press", "CANCEL heron") == "ERR late"
      closed_at = expect_close("heron", "OK")
      _ = expect_close("heron", "OK")
      _ = expect_close("crane", "ERR missing")
      _ = expect_close("a/b", "ERR name")
      wait_until(opens + 30s)
      power_loss()
    })

    restart()
    expect names_heard(heard) == ["heron", "heron", ""]
    expect with_gallery(visit("paris", 0ms), () => wait(20s)) == []
    expect was_closed_at("heron", closed_at)
      and outline("heron") == "{first_round}, unreached paris"
  })
}

test "a closing that can't be saved holds further rounds back, and is saved once there's room" {
  fault = each(scenarios.DiskFault.full, :error)
  with_server(() => {
    opens = after_warm_up()
    heard = with_heron(opens, kyoto_and_oslo + [returns("paris", opens + 10s)], () => {
      wait_until(opens + 5s)
      set_disk_fault(fault)
      wait_until(opens + 15s)
      closed_at = expect_close("heron", "ERR down")
      expect entries("heron", "closed") == []
      close("press")
      set_disk_fault(:ok)
      wait(5s)
      sign_in_publisher()
      expect was_closed_at("heron", closed_at)
      wait(10s)
    })

    expect names_heard(heard) == ["heron", "heron", ""]
  })
}

test "closing again gets ERR down while the disk fails, and OK as soon as it works" {
  fault = each(scenarios.DiskFault.full, :error)
  outage = 3s + 250ms * each(0..4)
  with_server(() => {
    opens = after_warm_up()
    heard = with_heron(opens, [returns("paris", opens + 6s)], () => {
      schedule_window("wren", opens + 1s)
      wait_until(opens + 5s)
      set_disk_fault(fault)
      closed_at = expect_close("heron", "ERR down")
      _ = expect_close("heron", "ERR down")
      wait(outage)
      set_disk_fault(:ok)
      _ = expect_close("heron", "OK")
      expect was_closed_at("heron", closed_at)
      wait(5s)
    })

    expect names_heard(heard) == ["wren"]
  })
}

test "a round that's planned when its window is closed finishes, and no other follows" {
  closes_after = each(-500ms, 6s)  // in the first round, and in the second
  with_server(flags: ["--cap-ms", "2000"], () => {
    opens = after_warm_up()
    visits = [visit("oslo", 0ms), returns("paris", opens + 5s), returns("kyoto", opens + 10s)]
    heard = with_heron(opens, visits, () => {
      wait_until(opens + closes_after)
      _ = expect_close("heron", "OK")
      wait_until(opens + 20s)
    })

    expect names_heard(heard) == ["heron", if closes_after > 0s { "heron" } else { "" }, ""]
  })
}

test "closing a release that can have no more rounds changes no record, and needs no disk once it's over" {
  fault = each(scenarios.DiskFault.ok, :full, :error)
  with_server(() => {
    opens = after_warm_up()
    _ = with_heron(opens, [], () => {
      for name in ["canceled", "nearly-over"] { schedule_window(name, opens + 1s) }
      _ = schedule("endless", 20s)
      _ = schedule("scheduled", 1h)
      expect send("press", "CANCEL canceled") == "OK"
      wait_until(opens + 59s)
      names = ["nearly-over", "heron", "canceled", "endless"]
      records = names.map(name => record_lines(name))
      set_disk_fault(fault, optional: true)
      wait_until(opens + 60700ms)
      _ = expect_close("nearly-over", if fault is :ok { "OK" } else { "ERR down" })
      for name in names[1..] { _ = expect_close(name, "OK") }
      _ = expect_close("scheduled", "ERR early")
      _ = expect_close("unknown", "ERR missing")
      set_disk_fault(:ok)
      wait(5s)
      expect names.map(name => record_lines(name)) == records
    })
  })
}

test "setting the clock back doesn't reopen a window that ran out before it was closed" {
  with_server(() => {
    opens = after_warm_up()
    _ = with_heron(opens, [], () => {
      wait_until(opens + 61s)
      _ = expect_close("heron", "OK")
      power_loss()
    })

    scenarios.move_clock(-50s)
    restart()
    expect with_gallery(visit("paris", 0ms), () => wait(20s)) == []
  })
}

test "whatever fails as two closings race with a later round, no round is planned after an OK" {
  with_server(() => {
    opens = after_warm_up()
    var replies = List<Text>()
    _ = with_heron(opens, [returns("paris", opens + 2s)], () => {
      sign_in_publisher("spare")
      wait_until(opens + each(2200ms, 2300ms))
      replies = simulate(() => tasks.map(["press", "spare"], each => send(each, "CLOSE heron")))
    })

    reconnect_publisher()
    rounds = entries("heron", "round").size
    heard = with_gallery(visit("kyoto", 0ms), () => wait(15s))
    if replies.has("OK") {
      expect entries("heron", "round").size == rounds and entries("heron", "closed").size == 1
      expect recipients_by_round("heron")[rounds].has("kyoto") == (heard != [])
    }
  })
}
