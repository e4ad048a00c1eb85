// Withdrawing calls that have been saved but not announced. Throughout, `announced` is the yard
// that devices see, which announcer.stet keeps.
part of yard

fn Truck.has_unannounced_call(self, name: Str, announced: Yard) -> Bool {
  @stage is :called(_, _) and announced.trucks.get(name)?.stage != @stage
}

pub spec fn is_unannounced(name: Text, truck: Truck, announced: Yard) -> Bool {
  truck.stage is :called(_, _)
    and not (announced.trucks.get(name) is some(known) and known.stage == truck.stage)
}

// What a call is checked against once it has been saved, just before it's announced.
pub data Conditions {
  connected: read Set<Text>,
  being_removed: [Text],  // The trucks whose LEAVE or REMOVE is being saved.
  bays: read Map<Text, View>,
  now: Moment,
}

// This is the whole test of whether a call can be announced.
pub spec fn is_still_right(name: Text, truck: Truck, yard: Yard, conditions: Conditions) -> Bool {
  could_come(name, truck, yard, conditions)
    and has_turn(name, truck, yard.trucks, conditions.connected)
}

// The truck could come to its bay on this call, leaving aside whose turn it is.
spec fn could_come(name: Text, truck: Truck, yard: Yard, conditions: Conditions) -> Bool {
  truck.stage is :called(bay, until)
    and conditions.now < until
    and is_clear(conditions.bays, bay)
    and not conditions.being_removed.has(name)
    and (conditions.connected.has(name) or yard.restored_calls.get(name) == truck.stage)
}

// Every truck is as it was, except that one with an unannounced call may be waiting in its old
// place.
pub spec fn withholds_only_unannounced_calls(after: Yard, before: Yard, announced: Yard) -> Bool {
  (every name, _ in before.trucks { after.trucks.has(name) })
    and every name, truck in after.trucks {
      before.trucks.get(name) is some(was)
        and (truck == was
          or (is_unannounced(name, was, announced) and truck == Truck { ..was, stage: :waiting }))
    }
}

pub fn Yard.withdraw_unannounced_calls(edit self, announced: Yard) {
  claim withholds_only_unannounced_calls(self, old self, announced)
  claim every name, truck in @trucks { not is_unannounced(name, truck, announced) }

  for name, edit truck in @trucks {
    if truck.has_unannounced_call(name, announced) { truck.stage = :waiting }
  }
}

// Withdraws just those unannounced calls that have ended, that `advance` wouldn't make now, or
// whose truck's removal is being saved.
pub fn Yard.withdraw_outdated_calls(edit self, announced: Yard, conditions: Conditions) {
  claim withholds_only_unannounced_calls(self, old self, announced)
  claim every name, truck in @trucks {
    if is_unannounced(name, truck, announced) { is_still_right(name, truck, self, conditions) }
  }

  claim if (every name, truck in old @trucks {
    if is_unannounced(name, truck, announced) { is_still_right(name, truck, old self, conditions) }
  }) {
    @trucks == old @trucks
  }

  for name, edit truck in @trucks {
    invariant every key, was in old @trucks {
      @trucks.get(key)
        == if not _rest.has(key)
            and is_unannounced(key, was, announced)
            and not could_come(key, was, old self, conditions) {
              Truck { ..was, stage: :waiting }
            } else {
              was
            }
    }

    if not truck.has_unannounced_call(name, announced) { continue }
    is_eligible = conditions.connected.has(name) or @restored_calls.get(name) == truck.stage
    can_come = is_eligible
      and truck.has_clear_bay(conditions.bays)
      and not truck.is_out_of_time(conditions.now)
      and not conditions.being_removed.has(name)

    if not can_come { truck.stage = :waiting }
  }

  @withdraw_calls_out_of_turn(announced, conditions.connected)
}

fn Yard.withdraw_calls_out_of_turn(edit self, announced: Yard, connected: Set<Text>) {
  claim withholds_only_unannounced_calls(self, old self, announced)
  claim every name, was in old @trucks {
    if has_turn(name, was, old @trucks, connected) { @trucks.get(name) == was }
  }

  claim every name, truck in @trucks {
    if is_unannounced(name, truck, announced) { has_turn(name, truck, @trucks, connected) }
  }

  next = @next_to_call(connected) else return
  next_ticket = @trucks[next].ticket
  for name, edit truck in @trucks {
    is_out_of_turn = truck.ticket > next_ticket or not connected.has(name)
    if truck.has_unannounced_call(name, announced) and is_out_of_turn { truck.stage = :waiting }
  }
}
