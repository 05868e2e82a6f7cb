import system { FakeDisk }
import server/saved_state_disk
import ./holds { HoldList }

with Fs, Disk, FileInfo, FileControl = FakeDisk.new()

test "after ERR down, a release whose plan turns out to have been saved gets no later round" {
  with saved_state.Store = saved_state_disk.open_in(database, "data"), Holds = HoldList.new() {
    now = Clock.now()
    _ = database.change(rules.no_caller(), (state, _) => {
      state.schedule("heron", :now, "x", now, now + 1h)
    })

    Disk.write_errors_one_in = 1
    expect cancel("heron") fails error.Error(_)
    Disk.write_errors_one_in = 0
    _ = tasks.sleep(2s)

    // This stands for a save that was cut off before the cancellation, and only lands now.
    _ = database.change(rules.no_caller(), (state, _) => state.begin("heron", [], 100, now))
    database.change(rules.no_caller(), (state, _) => state.finish("heron", none))

    tasks.limit_waits(5s, save_held)
    expect database.state().standing(100, Clock.now()) == []
    expect Holds.names().is_empty()
  }
}
