// Keeps the yard in step with the sensors, the connections and the clock.
import tasks
import server/listener
import server/saved_state
import ./live { Snapshot, long_wait }
import ./announcer { Announcer }
import ./saved { database }
import ./yard { Policy, Yard, is_unannounced }

const check_interval = 250ms
const last_save_timeout = 10s

// Only this one task acts on snapshots. If two did, an older snapshot could be applied after a
// newer one, and free a bay that a truck had just pulled into.
pub fn run(policy: Policy) {
  var was_failing = false
  while listen_to_devices() {
    run_round(policy) catch e {
      if not was_failing {
        Log.line("can't save a change, so no truck can be called: {e}")
      }

      was_failing = true
      continue
    }

    was_failing = false
  }

  withdraw_at_shutdown()
}

// The next server lets every saved call stand, since it can't tell which were announced.
fn withdraw_at_shutdown() {
  announced = Announcer.announced_yard()
  tasks.uncanceled(last_save_timeout, () => {
    saved.change((yard, _) => yard.withdraw_unannounced_calls(announced))
  }) catch e {
    Log.line("can't save a change, so a call that nobody heard may stand: {e}")
  }
}

// Gives the connections a turn that no long pause interrupts. Returns false once a shutdown has
// begun, since who's connected then depends on whom the server hangs up on first.
fn listen_to_devices() -> Bool {
  loop {
    start = Clock.monotonic()
    if tasks.sleep(check_interval) is not :woke or listener.is_stopping() { return false }
    if Clock.monotonic() - start < long_wait { return true }
  }
}

fn run_round(policy: Policy) {
  // A save that failed could yet turn out to have withdrawn a call, so nothing is announced then.
  claim before announce_calls() { last saved.change(_) returned _ }
  claim before announce_calls() { last listener.is_stopping() returned false }

  // No saved call is left in limbo, holding a bay that the board shows as free. Unless a save fails
  // or the server is stopping, a round that finds one goes on to announce whatever is still right.
  claim if succeeds {
    announce_calls() called
      or listener.is_stopping() returned true
      or listen_to_devices() returned false
      or (last saved_state.Database<saved.State>.state(_) returned state
        and last Announcer.announced_yard() returned announced
        and every name, truck in state.yard.trucks { not is_unannounced(name, truck, announced) })
  }

  // A save that seemed to fail may have gone through, so each round first refreshes the announcer.
  claim before Announcer.announced_yard() { Announcer.refresh(_) called }

  Announcer.refresh(database.state().yard)
  announced = Announcer.announced_yard()
  seen = live.snapshot()
  in_doubt = live.in_doubt(seen.connected)

  // The change may get its turn later, and a call mustn't lapse on what was seen before its end.
  now = Moment.from_ms(Clock.now().ms())

  // Usually there's nothing to do, and a trial on a copy shows that without a write to the disk.
  // A restored call that was held back may be right again, and then it still has to be announced.
  state = database.state()
  var trial = copy state.yard
  advance(edit trial, announced, seen, in_doubt, now, policy)
  if trial == state.yard and announced.trucks == state.yard.trucks { return }

  start = Clock.monotonic()
  saved.change((yard, _) => advance(edit yard, announced, seen, in_doubt, now, policy))
  if Clock.monotonic() - start >= long_wait and not listen_to_devices() { return }
  if not listener.is_stopping() { announce_calls() }
}

// A call that the last round didn't announce has to go first, or whoever is now in its bay would be
// taken for its truck.
fn advance(
  edit yard: Yard,
  announced: Yard,
  seen: Snapshot,
  in_doubt: Set<Text>,
  now: Moment,
  policy: Policy,
) {
  // Only a truck whose call has been announced is taken to have pulled in.
  claim every name, truck in yard.trucks {
    if truck.stage is :loading(bay) {
      (old yard).trucks.get(name) is some(was)
        and (was.stage == truck.stage
          or (was.holds(bay) and announced.trucks.get(name)?.stage == was.stage))
    }
  }

  // Whatever the sensors say, a driver who may have no signal and wasn't loading stays in line, and
  // doesn't begin a visit whose end would take them out of it.
  claim every name, was in (old yard).trucks {
    if was.stage is not :loading(_) and (in_doubt.has(name) or not seen.connected.has(name)) {
      yard.trucks.get(name) is some(truck) and truck.stage is not :loading(_)
    }
  }

  // Whatever the other sensors say, the same goes for a driver whose bay has a silent one.
  claim every name, was in (old yard).trucks {
    if was.stage is :called(bay, _) and seen.bays.get(bay) is some(view) and view.silent.size > 0 {
      yard.trucks.get(name) is some(truck) and truck.stage is not :loading(_)
    }
  }

  // Whatever happens at the bays, a paused truck stays in line just as it was.
  claim every name, was in (old yard).trucks {
    if was.stage is :paused(_) { yard.trucks.get(name) == was }
  }

  // No round pauses a driver who has no signal, or for a call that wasn't announced.
  claim every name, truck in yard.trucks {
    if truck.stage is :paused(_) {
      (old yard).trucks.get(name) is some(was)
        and (was.stage == truck.stage
          or (seen.connected.has(name) and announced.trucks.get(name)?.stage == was.stage))
    }
  }

  yard.withdraw_unannounced_calls(announced)
  yard.advance(seen.connected, in_doubt, seen.bays, now, policy)
}

// Looks at the devices and the clock again, since they may have changed during the save.
fn announce_calls() {
  claim before Announcer.announce(_, seen, now) {
    (last live.snapshot returned latest and identical(seen, latest))
      and (last Clock.now() returned time and now == time)
  }

  Announcer.announce(database.state().yard, live.snapshot(), Clock.now())
  live.news.wake_all()
}
