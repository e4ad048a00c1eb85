// The commands that put a truck in line, or change its stage there.
part of yard

// Who asked for a pause, or for its end.
pub type Sender = driver | dispatcher

// A truck that's already in line keeps its place, so a driver can safely repeat this.
pub fn Yard.check_in(edit self, name: Str, now: Moment) {
  claim same_apart_from(name, @trucks, old @trucks)
  claim if (old @trucks).has(name) {
    @trucks == old @trucks
  } else {
    @trucks.get(name) is some(truck)
      and truck.checked_in == now
      and truck.stage is :waiting
      and truck.missed_calls == 0
      and truck.ignored_calls == 0
      and every _, earlier in old @trucks { earlier.ticket < truck.ticket }
  }

  if @trucks.has(name) { return }
  @exits.swap_remove(name)
  @last_ticket += 1
  @trucks[name] = Truck { ticket: @last_ticket, checked_in: now }
}

// For a driver who finds someone else in their bay, such as a truck whose call had lapsed. The
// sensors go on holding the bay, and the truck waits in its old place.
pub fn Yard.give_back(edit self, name: Str, bay: Str) fails Refusal {
  claim succeeds == ((old @trucks).get(name) is some(was) and was.holds(bay))
  claim keeps_dispatchers_pauses(@trucks, old @trucks)
  claim if succeeds {
    @trucks.get(name) == Truck { ..(old @trucks)[name], stage: :waiting }
  } else {
    @trucks == old @trucks
  }

  claim same_apart_from(name, @trucks, old @trucks)

  edit truck = @trucks.get(name) else fail Refusal.not_in_line
  if not truck.holds(bay) { fail Refusal.not_your_bay }
  truck.stage = :waiting

  // Otherwise the next round could give the truck the very call that it has given back.
  @restored_calls.swap_remove(name)
}

// Any call ends at once, and the sensors decide when its bay can go to the next truck.
pub fn Yard.pause(edit self, name: Str, sender: Sender) fails Refusal {
  claim match (old @trucks).get(name) {
    none => fails Refusal.not_in_line
    some(was) if was.stage is :loading(_) => fails Refusal.already_loading
    some(was) => succeeds
      and @trucks.get(name) == match sender {
        :dispatcher => Truck { ..was, stage: :paused(:dispatcher) }
        :driver if was.stage is :paused(_) => was
        :driver => Truck { ..was, stage: :paused(:driver) }
      }
  }

  claim if fails { @trucks == old @trucks }
  claim same_apart_from(name, @trucks, old @trucks)
  claim if sender is :driver { keeps_dispatchers_pauses(@trucks, old @trucks) }

  edit truck = @trucks.get(name) else fail Refusal.not_in_line
  match (truck.stage, sender) {
    (:loading(_), _) => fail Refusal.already_loading
    (:paused(_), :driver) => {}
    (_, :driver) => truck.stage = :paused(:driver)
    (_, :dispatcher) => truck.stage = :paused(:dispatcher)
  }

  // A restored call ends too, or a RESUME before the next round would bring it back.
  @restored_calls.swap_remove(name)
}

// A truck that isn't paused stays as it is, so this is safe to repeat.
pub fn Yard.resume(edit self, name: Str, sender: Sender) fails Refusal {
  claim match (old @trucks).get(name) {
    none => fails Refusal.not_in_line
    some(was) if was.stage is :paused(:dispatcher) and sender is :driver =>
      fails Refusal.ask_dispatcher
    some(was) if was.stage is :paused(_) => succeeds
      and @trucks.get(name) == Truck { ..was, stage: :waiting, ignored_calls: 0 }
    some(was) => succeeds and @trucks.get(name) == was
  }

  claim if fails { @trucks == old @trucks }
  claim same_apart_from(name, @trucks, old @trucks)
  claim if sender is :driver { keeps_dispatchers_pauses(@trucks, old @trucks) }

  edit truck = @trucks.get(name) else fail Refusal.not_in_line
  :paused(reason) = truck.stage else return
  if reason is :dispatcher and sender is :driver { fail Refusal.ask_dispatcher }
  truck.stage = :waiting
  truck.ignored_calls = 0
}

spec fn keeps_dispatchers_pauses(after: Map<Text, Truck>, before: Map<Text, Truck>) -> Bool {
  every name, was in before {
    if was.stage is :paused(:dispatcher) { after.get(name) == was }
  }
}
