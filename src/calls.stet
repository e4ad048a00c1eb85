// Keeps the yard in step with the sensors, the connections and the clock.
import tasks
import ./live { Snapshot }
import ./saved { database }

const check_interval = 250ms

// Only this one task acts on snapshots. If two did, an older snapshot could be applied after a
// newer one, and free a bay that a truck had just pulled into.
pub fn run(call_time: Duration) {
  var was_failing = false
  while tasks.sleep(check_interval) is :woke {
    advance(live.snapshot(), call_time) catch e {
      if not was_failing {
        Log.line("can't save a change, so no truck can be called: {e}")
      }

      was_failing = true
      continue
    }

    was_failing = false
  }
}

fn advance(seen: Snapshot, call_time: Duration) {
  if not is_due(seen, call_time) { return }
  saved.change((yard, now) => yard.advance(seen.connected, seen.bays, now, call_time))
}

// Usually there's nothing to do, and a trial on a copy shows that without a write to the disk.
fn is_due(seen: Snapshot, call_time: Duration) -> Bool {
  state = database.state()
  var trial = copy state.yard
  trial.advance(seen.connected, seen.bays, Clock.now(), call_time)
  trial != state.yard
}
