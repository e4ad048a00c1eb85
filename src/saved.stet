// What survives a restart. A device is only ever told what's already on disk.
import server/rules
import server/saved_state
import server/store
import ./live
import ./announcer { Announcer }
import ./yard { Refusal, Yard }

// The yard is saved whole, since its rules look at all of it and the roster keeps it small.
pub type State { pub yard: Yard = Yard() }

pub State is store.Tables

pub State is saved_state.Stored {
  fn rules(_before: State, _after: State, edit _tx: saved_state.Tx) {}
}

pub const database = saved_state.Database<State>.new()

// Runs `apply` on a draft of the yard, with the time, and returns once its edits are on disk.
pub fn change(apply: pure fn(edit Yard, Moment) fails Refusal uses nothing) {
  database.change(rules.no_caller(), (state, tx) => apply(edit state.yard, tx.now))
  Announcer.refresh(database.state().yard)
  live.news.wake_all()
}
