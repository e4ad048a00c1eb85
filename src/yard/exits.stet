// Taking a truck out of line, and putting it back.
//
// A called truck can get its call back too, but only a round can tell whether that's still right.
// So the call makes this journey:
// 1. `remove` keeps it in `exits`, as the truck's stage, if it had been announced.
// 2. `restore` moves it to `restored_calls`, and the truck comes back waiting.
// 3. The next round makes it the truck's stage again, if it hasn't ended and its bay is free.
//    `fill_bays` does that for a connected truck in its turn, and then `settle_restored_calls` does
//    for one with no signal. Like any call, it's then saved, checked and announced.
// 4. It stays in `restored_calls` all the while. That lets it be announced to a truck with no
//    signal, be made again if that check withdraws it, and go back to `exits` at another removal.
// 5. The first round that leaves the truck at any other stage drops it for good. `give_back` and
//    `pause` end a call between rounds, so they drop it themselves.
part of yard

// Takes a truck out of line, and keeps what `restore` needs to bring it back.
pub fn Yard.remove(edit self, name: Str, announced: Yard) fails Refusal {
  claim succeeds == (old @trucks).has(name)
  claim not @trucks.has(name) and same_apart_from(name, @trucks, old @trucks)
  claim if (old @trucks).get(name) is some(was) {
    @exits.get(name)?.stage == match (old @restored_calls).get(name) {
      some(call) => call
      none => if is_unannounced(name, was, announced) { Stage.waiting } else { was.stage }
    }
  }

  truck = @trucks.get(name) else fail Refusal.not_in_line
  @exits[name] = Truck { ..truck, stage: @stage_to_restore(name, truck, announced) }
  @trucks.retain((other, _) => other != name)

  // The exit has any restored call now, and a new check-in mustn't inherit it.
  @restored_calls.swap_remove(name)
}

// A truck only gets back a call that its driver or the board could have seen. A restored call is
// one of those, even if it's yet to be made or announced again.
fn Yard.stage_to_restore(self, name: Str, truck: Truck, announced: Yard) -> Stage {
  if @restored_calls.get(name) is some(call) { return call }
  if truck.has_unannounced_call(name, announced) { :waiting } else { truck.stage }
}

// Undoes a truck's latest exit. It waits if another truck has its bay by now, and any call is left
// to the next round.
pub fn Yard.restore(edit self, name: Str) fails Refusal {
  claim match (old @exits).get(name) {
    none => fails Refusal.nothing_to_restore
    some(was) => succeeds and match was.stage {
      :called(_, _) => @trucks.get(name) == Truck { ..was, stage: :waiting }
        and @restored_calls.get(name) == was.stage
      :loading(bay) if (any _, other in old @trucks { other.holds(bay) }) => @trucks.get(name)
        == Truck { ..was, stage: :waiting }
      else => @trucks.get(name) == was
    }
  }

  claim if fails { identical(self, old self) }

  // Nobody who's in line loses their ticket, their call or their bay by it.
  claim if (old @trucks).has(name) { fails }
  claim same_apart_from(name, @trucks, old @trucks)

  was = @exits.get(name) else fail Refusal.nothing_to_restore
  stage: Stage = match was.stage {
    :called(_, _) => :waiting
    :loading(bay) if @holder_of(bay) is not none => :waiting
    else => was.stage
  }

  if was.stage is :called(_, _) { @restored_calls[name] = was.stage }
  @exits.swap_remove(name)
  @trucks = with_truck(@trucks, name, Truck { ..was, stage })
}

// Adds a truck where its ticket belongs, since the board lists them in this order.
fn with_truck(trucks: Map<Text, Truck>, name: Str, truck: Truck) -> Map<Text, Truck> {
  claim result.get(name) == truck and same_apart_from(name, result, trucks)

  var line = Map<Text, Truck>()
  for other_name, other in trucks {
    if other.ticket > truck.ticket and not line.has(name) { line[name] = truck }
    line[other_name] = other
  }

  line[name] = truck
  line
}

// ## In the next round

// No connected truck wants the bays that are still free, so a restored truck with no signal can
// have its own. A call that can't be restored now is dropped.
fn Yard.settle_restored_calls(edit self, bays: Map<Text, View>, now: Moment) {
  claim adds_only_restored_calls(@trucks, old self, bays, now)
  claim every name, call in old @restored_calls {
    @trucks.get(name)?.stage != :waiting or not is_open_to(name, call, @trucks, bays, now)
  }

  claim every name, call in @restored_calls { @trucks.get(name)?.stage == call }

  for name, _ in @restored_calls {
    invariant adds_only_restored_calls(@trucks, old self, bays, now)
    invariant every done, call in @restored_calls {
      _rest.has(done)
        or @trucks.get(done)?.stage != :waiting
        or not is_open_to(done, call, @trucks, bays, now)
    }

    if @trucks.get(name)?.stage == :waiting and @call_to_restore(name, bays, now) is some(call) {
      @trucks[name].stage = call
    }
  }

  @restored_calls.retain((name, call) => @trucks.get(name)?.stage == call)
}

spec fn adds_only_restored_calls(
  after: Map<Text, Truck>,
  before: Yard,
  bays: Map<Text, View>,
  now: Moment,
) -> Bool {
  (every name, _ in before.trucks { after.has(name) }) and every name, truck in after {
    before.trucks.get(name) is some(was)
      and (truck == was
        or (was == Truck { ..truck, stage: :waiting }
          and before.restored_calls.get(name) == truck.stage
          and is_open_to(name, truck.stage, before.trucks, bays, now)))
  }
}

spec fn is_open_to(
  name: Text,
  call: Stage,
  trucks: Map<Text, Truck>,
  bays: Map<Text, View>,
  now: Moment,
) -> Bool {
  call is :called(bay, until)
    and now < until
    and is_clear(bays, bay)
    and every other_name, other in trucks { other_name == name or not other.holds(bay) }
}

// Returns the call that a restored truck had, if that hasn't ended and its bay is free.
fn Yard.call_to_restore(self, name: Str, bays: Map<Text, View>, now: Moment) -> Stage? {
  call = try @restored_calls.get(name)
  :called(bay, until) = call else return none
  view = try bays.get(bay)
  if now < until and view.is_clear and @holder_of(bay) is none { call } else { none }
}
