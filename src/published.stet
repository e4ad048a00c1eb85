// The yard as devices are shown it, which is the saved yard less any call that hasn't been
// announced. A slow disk can take seconds to save a call, and by then it may be the wrong one.
import ./live { Snapshot }
import ./yard { Yard, is_right_call, is_unheard, withholds_only_unheard_calls }

pub shared port Published = Bulletin { yard, refresh, announce }

pub type Bulletin { shown: Frozen<Yard> }

// A driver may have heard any call that was saved before a restart, so those all stand.
pub fn new(saved: Yard) -> Bulletin { Bulletin { shown: Frozen.of(saved) } }

fn Bulletin.yard(self) -> Frozen<Yard> { @shown }

// Shows all that has been saved, apart from new calls.
fn Bulletin.refresh(edit self, take saved: Yard) {
  claim withholds_only_unheard_calls(@shown, old saved, old @shown)
  claim every name, truck in @shown.trucks { not is_unheard(name, truck, old @shown) }

  saved.withdraw_unheard_calls(@shown)
  @shown = Frozen.of(saved)
}

// Shows the new calls too, if they're still right.
fn Bulletin.announce(edit self, take saved: Yard, seen: Snapshot, now: Moment) {
  claim withholds_only_unheard_calls(@shown, old saved, old @shown)

  // Nobody is sent to a bay that isn't clear now, or ahead of a connected truck that has waited
  // longer. No call is over before it's heard. A truck with no signal can only be given a restored
  // call, and only if no connected truck is waiting.
  claim every name, truck in @shown.trucks {
    if is_unheard(name, truck, old @shown) {
      is_right_call(name, truck, @shown, seen.connected, seen.bays, now)
    }
  }

  // If the new calls are all still right, they're all shown.
  claim if (every name, truck in (old saved).trucks {
    if is_unheard(name, truck, old @shown) {
      is_right_call(name, truck, old saved, seen.connected, seen.bays, now)
    }
  }) {
    @shown.trucks == (old saved).trucks
  }

  saved.withdraw_outdated_calls(@shown, seen.connected, seen.bays, now)
  @shown = Frozen.of(saved)
}
