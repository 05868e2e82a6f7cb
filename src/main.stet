// A broker that staggers the copies of an announcement, so that they reach every gallery at about
// the same time. README.md describes its settings and its protocol.
import cli
import net
import semaphore
import system
import tasks
import server/listener
import server/saved_state
import server/saved_state_disk
import ./access { Roster }
import ./copies { Copies, CopyList }
import ./damage { Damage, DamageList }
import ./dispatch
import ./expiry
import ./gallery
import ./holds { HoldList, Holds }
import ./links { Links, SharedRegistry }
import ./listing_pause { ListingPause, Pause }
import ./outcomes
import ./plan { Cap }
import ./publisher
import ./sender
import ./state { database, State }
import ./talk
import ./windows { RecordReading }
import ./withdrawal

// Only a publisher who has signed in can schedule, cancel, close or look up a release.
claim never uses publisher.serve except [talk.handle_connection]
claim never uses State.schedule except [publisher.serve]
claim never uses withdrawal.cancel except [publisher.serve]
claim never uses withdrawal.close except [publisher.serve]
claim never uses State.record except [publisher.serve]

// A release is only held if a publisher tried to cancel or close it, and stays so until that's
// saved.
claim never uses Holds.add_cancellation except [withdrawal.cancel]
claim never uses Holds.remove_cancellation except [withdrawal.drop_finished_cancellations]
claim never uses State.cancel except [withdrawal.cancel, withdrawal.save_cancellation_if_held]
claim never uses Holds.add_closure except [withdrawal.cancel, withdrawal.close]
claim never uses Holds.remove_closure except [withdrawal.drop_finished_closures]
claim never uses State.close except [withdrawal.close, withdrawal.save_closure_if_held]
claim never uses State.expire except [expiry.expire_overdue]
claim never uses Holds.lock except [dispatch.prepare, expiry.expire_overdue]
claim never uses Holds.unlock_all except [dispatch.prepare, expiry.expire_overdue]

// Copies are only sent for a job, and a job only comes from a saved plan.
claim never uses sender.send_all except [dispatch.send_copies]
claim never uses sender.Job.new except [dispatch.prepare]

// All planning and sending goes through `dispatch.run`, which takes one release at a time.
claim never uses State.begin except [dispatch.save_plan]
claim never uses dispatch.save_plan except [dispatch.prepare]
claim never uses dispatch.prepare except [dispatch.run]
claim never uses dispatch.carry_out except [dispatch.run]
claim never uses dispatch.send_copies except [dispatch.carry_out]

// A gallery only counts as having been sent a release if the sender or the record says so.
claim never uses Copies.end_round except [dispatch.send_copies]
claim never uses Copies.add_record except [windows.read_records]

// Listings wait for a round's copies, and for nothing else.
claim never uses ListingPause.begin except [dispatch.send_copies]
claim never uses ListingPause.end except [dispatch.send_copies]

// Only a gallery's own connection changes the registry, so no release can leave a trace there.
claim never uses Links.join except [gallery.serve]
claim never uses Links.set_delay except [gallery.serve]
claim never uses Links.set_backed_up except [gallery.serve]
claim never uses Links.leave except [gallery.serve]

// Sends each announcement to the farthest galleries first.
data Options is cli.Cli {
  listen: net.Address,  // where galleries and publishers connect
  data: cli.File?,      // the folder for releases and their records (data by default)
  cap_ms: Cap = 150,    // the largest head start that a gallery can earn, in milliseconds
}

fn serve(address: net.Address, roster: Roster, cap: Cap) {
  has_listened = listener.serve(
    address.host,
    address.port,
    talk.options(dispatch.time_to_finish(cap)),
    port => Console.line("listening on {address.line_with_port(port)}"),
    connection => talk.handle_connection(edit connection, roster, cap),
    talk.send_goodbye,
    background: () => {
      _ = tasks.all(
        () => dispatch.run(roster.gallery_names(), cap),
        withdrawal.save_held,
        outcomes.recheck_damaged,
      )
    },
  )
  if not has_listened { tasks.quit(1) }
}

// The exit code is 2 for a bad setting, 3 if the data is in use, 4 if it's damaged, and 1 for any
// other failure.
fn main() {
  system.private_file_modes()  // The data holds announcements that aren't public yet.
  options = cli.read<Options>("broker")
  roster = access.read_roster()
  data: Path = options.data?.path() else "data"
  with saved_state.Store = saved_state_disk.open_in(database, data),
      Links = SharedRegistry.new(),
      Holds = HoldList.new(),
      Copies = CopyList.new(),
      ListingPause = Pause.new(),
      Damage = DamageList.new(),
      RecordReading = semaphore.Semaphore.new(1) {
    database.upkeep().run(() => serve(options.listen, roster, options.cap_ms))
  }
}
