// The saved data, and the rules that every change to it has to follow.
import server/saved_state
import server/store
import ./protocol { Announcement, Name, Opening, Rejection }

pub type Status = scheduled

pub data Release { opens: Moment, text: Announcement, status: Status = :scheduled }

pub type State { releases: store.Table<Name, Release> = store.Table() }

pub State is store.Tables

pub const database = saved_state.Database<State>.new()

pub State is saved_state.Stored {
  fn rules(before: State, after: State, edit tx: saved_state.Tx) {
    is_fixed = after.releases.all_changes(before.releases, (_, was, is_now) => {
      old_release = was else return true
      is_now is some(release)
        and release.opens == old_release.opens
        and release.text == old_release.text
    })

    tx.guard_rule("a release keeps its time and its text", is_fixed)
  }
}

// Returns when the window opens. A name is only used once, so it's safe to repeat a request.
pub fn State.schedule(
  edit self,
  name: Name,
  opening: Opening,
  text: Announcement,
  now: Moment,
) -> Moment {
  if @releases.has(name) { fail Rejection.exists }
  opens = match opening {
    :now => now
    :at(moment) => moment
  }

  // A mistyped date mustn't send an announcement at once.
  if opens < now { fail Rejection.past }
  @releases.insert(name, Release { opens, text })
  opens
}
