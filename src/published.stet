// The yard as devices are shown it, which is the saved yard less any call that hasn't been
// announced. A slow disk can take seconds to save a call, and by then it may be the wrong one.
import ./live { Snapshot }
import ./yard { Yard, is_right_call, is_unheard, withholds_only_unheard_calls }

pub shared port Published = Bulletin { yard, refresh, announce, begin_removal, end_removal }

pub type Bulletin {
  shown: Frozen<Yard>,
  leaving: List<Text> = [],  // The truck of each Removal that exists.
}

// A driver may have heard any call that was saved before a restart, so those all stand.
pub fn new(saved: Yard) -> Bulletin { Bulletin { shown: Frozen.of(saved) } }

fn Bulletin.yard(self) -> Frozen<Yard> { @shown }

// Shows all that has been saved, apart from new calls.
fn Bulletin.refresh(edit self, take saved: Yard) {
  claim withholds_only_unheard_calls(@shown, old saved, old @shown)
  claim every name, truck in @shown.trucks { not is_unheard(name, truck, old @shown) }

  saved.withdraw_unheard_calls(@shown)
  @shown = Frozen.of(saved)
}

// Shows the new calls too, if they're still right.
fn Bulletin.announce(edit self, take saved: Yard, seen: Snapshot, now: Moment) {
  claim withholds_only_unheard_calls(@shown, old saved, old @shown)

  // Nobody is sent to a bay that isn't clear now, or ahead of a connected truck that has waited
  // longer. No call is over before it's heard. A truck with no signal can only be given a restored
  // call, and only if no connected truck is waiting. One that's being removed is given none.
  claim every name, truck in @shown.trucks {
    if is_unheard(name, truck, old @shown) {
      is_right_call(name, truck, @shown, seen.connected, @leaving, seen.bays, now)
    }
  }

  // If the new calls are all still right, they're all shown.
  claim if (every name, truck in (old saved).trucks {
    if is_unheard(name, truck, old @shown) {
      is_right_call(name, truck, old saved, seen.connected, @leaving, seen.bays, now)
    }
  }) {
    @shown.trucks == (old saved).trucks
  }

  saved.withdraw_outdated_calls(@shown, seen.connected, @leaving, seen.bays, now)
  @shown = Frozen.of(saved)
}

// A removal has to know whether the truck's call was ever shown, and the answer mustn't change
// while it's being saved. So no call is announced to a truck for as long as it has one of these.
pub unique type Removal { name: Text } cleanup Published.end_removal(name)

fn Bulletin.begin_removal(edit self, name: Str) -> Removal {
  @leaving.push(name)
  Removal { name }
}

fn Bulletin.end_removal(edit self, name: Str) {
  if @leaving.find(name) is some(at) { @leaving.swap_remove(at) }
}
