// A call is saved first, and then announced. A slow disk can take seconds to save one, and by then
// it may be the wrong one. So devices only see the announced yard, which is the saved yard with
// each unannounced call's truck still waiting.
import ./live { Snapshot }
import ./yard { Conditions, Yard, is_still_right, is_unannounced, withholds_only_unannounced_calls }

pub shared port Announcer = State { announced_yard, refresh, announce, begin_removal, end_removal }

pub type State {
  announced: Frozen<Yard>,
  being_removed: List<Text> = [],  // The truck of each Removal that exists.
}

// Any call that was saved before a restart may have been announced, so those all count as such.
pub fn new(saved: Yard) -> State { State { announced: Frozen.of(saved) } }

fn State.announced_yard(self) -> Frozen<Yard> { @announced }

// Takes in all that has been saved, but announces no call.
fn State.refresh(edit self, take saved: Yard) {
  claim withholds_only_unannounced_calls(@announced, old saved, old @announced)
  claim every name, truck in @announced.trucks { not is_unannounced(name, truck, old @announced) }

  saved.withdraw_unannounced_calls(@announced)
  @announced = Frozen.of(saved)
}

// Takes in all that has been saved, and announces each call that's still right.
fn State.announce(edit self, take saved: Yard, seen: Snapshot, now: Moment) {
  spec as_seen = Conditions {
    connected: seen.connected,
    being_removed: old @being_removed,
    bays: seen.bays,
    now,
  }

  claim withholds_only_unannounced_calls(@announced, old saved, old @announced)

  // Nobody is sent to a bay that isn't clear now, or ahead of a connected truck that has waited
  // longer. No call is over before it's announced. A truck with no signal can only be given a
  // restored call, and only if no connected truck is waiting. One that's being removed is given
  // none.
  claim every name, truck in @announced.trucks {
    if is_unannounced(name, truck, old @announced) {
      is_still_right(name, truck, @announced, as_seen)
    }
  }

  // If the unannounced calls are all still right, they're all announced.
  claim if (every name, truck in (old saved).trucks {
    if is_unannounced(name, truck, old @announced) {
      is_still_right(name, truck, old saved, as_seen)
    }
  }) {
    @announced.trucks == (old saved).trucks
  }

  conditions = Conditions {
    connected: seen.connected,
    being_removed: @being_removed,
    bays: seen.bays,
    now,
  }

  saved.withdraw_outdated_calls(@announced, conditions)
  @announced = Frozen.of(saved)
}

// A removal has to know whether the truck's call was announced, and the answer mustn't change
// while it's being saved. So no call is announced to a truck for as long as it has one of these.
pub unique type Removal { name: Text } cleanup Announcer.end_removal(name)

fn State.begin_removal(edit self, name: Str) -> Removal {
  @being_removed.push(name)
  Removal { name }
}

fn State.end_removal(edit self, name: Str) {
  if @being_removed.find(name) is some(at) { @being_removed.swap_remove(at) }
}
