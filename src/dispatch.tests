import sim
import system { FakeDisk }
import server/saved_state_disk
import ./copies { CopyList }
import ./damage { Damage, DamageList }
import ./holds { HoldList }
import ./links { SharedRegistry }
import ./listing_pause { Pause }
import ./withdrawal

with Fs, Disk, FileInfo, FileControl = FakeDisk.new()

with Links = SharedRegistry.new(),
  Holds = HoldList.new(),
  Copies = CopyList.new(),
  ListingPause = Pause.new(),
  Damage = DamageList.new()

// Looking up a row that isn't there can meet the damage to another.
test "scheduled releases whose records can't be read don't keep others from going out or expiring" {
  sim.allow_panics(1_000)
  var store = saved_state_disk.open_in(database, "data")
  now = Clock.now()
  with saved_state.Store = edit store {
    database.change(rules.no_caller(), (state, _) => {
      for name in ["damaged-short", "short"] { _ = state.schedule(name, :now, "x", now, now + 5s) }
      for name in ["damaged", "damaged-canceled", "sound"] {
        _ = state.schedule(name, :at(now + 12s), "x", now)
      }
    })
  }

  store.fail_reads("damaged")
  with saved_state.Store = edit store {
    withdrawal.cancel("damaged-canceled")
    tasks.limit_waits(13s, () => run([], 100))
    names: List<Name> = ["damaged-short", "short", "damaged", "damaged-canceled", "sound"]
    expect names.filter_map(name => database.state().status(name))
      == [:expired, :expired, :scheduled, :canceled, :sent]
  }
}
