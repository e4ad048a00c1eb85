// A round, which brings the line into step with the sensors, the connections and the clock.
part of yard

// Follows the trucks into and out of their bays, and then calls a truck to each free one. The
// trucks in `in_doubt` may have hung up unnoticed. That can waste a call or count one as ignored,
// but mustn't cost a place.
pub fn Yard.advance(
  edit self,
  connected: Set<Text>,
  in_doubt: Set<Text>,
  bays: Map<Text, View>,
  now: Moment,
  policy: Policy,
) {
  // A truck leaves the line exactly when it had pulled into a bay that's now clear.
  claim every name, was in old @trucks {
    @trucks.has(name) == not (was.stage is :loading(bay) and is_clear(bays, bay))
  }

  // If it's restored, it waits.
  claim every name, _ in old @trucks { @trucks.has(name) or @exits.get(name)?.stage == :waiting }

  // A truck keeps its bay until that's clear, and its call until the time is up too. No pause ends.
  claim every name, truck in @trucks {
    (old @trucks).get(name) is some(was) and match was.stage {
      :waiting => truck.stage is not :loading(_)
      :loading(_) | :paused(_) => truck.stage == was.stage
      :called(bay, until) => if bays.get(bay) is some(view) and (now < until or not view.is_clear) {
        pulls_in = sees_vehicle(view) and connected.has(name) and not in_doubt.has(name)
        truck.stage == if pulls_in { :loading(bay) } else { was.stage }
      } else {
        truck.stage is not :loading(_)
      }
    }
  }

  // Any other call ends, so a truck that had no call to keep can only have a new one. That's to a
  // clear bay, and in its turn. It's for a connected truck and the whole call time, unless it's
  // the very call that a restored truck had, and hasn't ended.
  claim every name, truck in @trucks {
    if truck.stage is :called(bay, until) and not keeps_call((old @trucks)[name], bays, now) {
      is_clear(bays, bay)
        and has_turn(name, truck, @trucks, connected)
        and ((connected.has(name) and until == now + policy.call_time)
          or ((old @restored_calls).get(name) == truck.stage and now < until))
    }
  }

  // A restored truck gets its call back, unless that has ended, or its bay isn't clear or goes to
  // another truck. A call that it doesn't get back is dropped.
  claim every name, call in old @restored_calls {
    if (old @trucks).get(name)?.stage == :waiting {
      @trucks.get(name)?.stage == call or not is_open_to(name, call, @trucks, bays, now)
    }
  }

  claim every name, call in @restored_calls { @trucks.get(name)?.stage == call }

  // A missed call is counted once, when it lapses, and nothing else counts as one.
  claim every name, truck in @trucks {
    (old @trucks).get(name) is some(was)
      and truck.missed_calls == was.missed_calls + if lapses(was, bays, now) { 1 } else { 0 }
  }

  // A call that lapses is ignored exactly when its truck is connected. A truck is paused exactly
  // when such a call brings its count to the limit or more.
  claim every name, truck in @trucks {
    (old @trucks).get(name) is some(was)
      and if lapses(was, bays, now) and connected.has(name) {
        truck.ignored_calls == was.ignored_calls + 1
          and if policy.ignore_limit != 0 and truck.ignored_calls >= policy.ignore_limit {
            truck.stage is :paused(:missed)
          } else {
            truck.stage is not :paused(_)
          }
      } else {
        truck.ignored_calls == was.ignored_calls
          and (truck.stage is :paused(_)) == (was.stage is :paused(_))
      }
  }

  // A truck that has gone away can't keep an empty bay from the others past the end of its call.
  claim every name, truck in @trucks {
    if truck.stage is :called(bay, until) and is_clear(bays, bay) and not connected.has(name) {
      now < until
    }
  }

  claim leaves_no_bay_idle(@trucks, connected, bays)

  @follow_trucks(connected, in_doubt, bays, now, policy.ignore_limit)
  @fill_bays(connected, bays, now, policy.call_time)
  @settle_restored_calls(bays, now)
}

spec fn lapses(truck: Truck, bays: Map<Text, View>, now: Moment) -> Bool {
  truck.stage is :called(bay, until) and until <= now and is_clear(bays, bay)
}

spec fn keeps_call(truck: Truck, bays: Map<Text, View>, now: Moment) -> Bool {
  truck.stage is :called(bay, _) and bays.has(bay) and not lapses(truck, bays, now)
}

spec fn sees_vehicle(view: View) -> Bool {
  view.occupied.size > 0 and view.empty.size == 0 and view.silent.size == 0
}

// No clear bay stands idle while a connected truck waits.
spec fn leaves_no_bay_idle(
  trucks: Map<Text, Truck>,
  connected: Set<Text>,
  bays: Map<Text, View>,
) -> Bool {
  every bay, view in bays {
    if view.is_clear and (every _, truck in trucks { not truck.holds(bay) }) {
      every name, truck in trucks { not (truck.stage is :waiting and connected.has(name)) }
    }
  }
}

// ## Following the trucks

fn Yard.follow_trucks(
  edit self,
  connected: Set<Text>,
  in_doubt: Set<Text>,
  bays: Map<Text, View>,
  now: Moment,
  limit: CallLimit,
) {
  claim every name, was in old @trucks { @trucks.has(name) == not was.has_left(bays) }
  claim every name, _ in old @trucks { @trucks.has(name) or @exits.get(name)?.stage == :waiting }
  claim every name, truck in @trucks {
    (old @trucks).get(name) is some(was)
      and if lapses(was, bays, now) {
        truck.missed_calls == was.missed_calls + 1
          and truck.ignored_calls == was.ignored_calls + (if connected.has(name) { 1 } else { 0 })
          and if connected.has(name) and 0 < limit <= truck.ignored_calls {
            truck.stage is :paused(:missed)
          } else {
            truck.stage is :waiting
          }
      } else {
        can_pull_in = connected.has(name) and not in_doubt.has(name)
        truck == Truck { ..was, stage: was.next_stage(can_pull_in, bays) }
      }
  }

  var staying = Map<Text, Truck>()
  for name, truck in @trucks {
    invariant every key, was in @trucks { _rest.has(key) or was.has_left(bays) or staying.has(key) }
    invariant every key, kept in staying {
      @trucks.get(key) is some(was)
        and not was.has_left(bays)
        and kept == was.followed(connected.has(key), in_doubt.has(key), bays, now, limit)
        and if kept.stage is :called(bay, _) | :loading(bay) { was.holds(bay) }
    }

    if truck.has_left(bays) { continue }
    staying[name] = truck.followed(connected.has(name), in_doubt.has(name), bays, now, limit)
  }

  note_ended_visits(edit @exits, @trucks, bays)
  @trucks = staying
}

fn Truck.followed(
  self,
  is_connected: Bool,
  is_in_doubt: Bool,
  bays: Map<Text, View>,
  now: Moment,
  limit: CallLimit,
) -> Truck {
  if @has_missed_call(bays, now) { return @after_missed_call(is_connected, limit) }

  // The sensors can't say whose vehicle they see, and a driver who may have no signal can't say
  // that it's someone else's.
  can_pull_in = is_connected and not is_in_doubt
  Truck { ..self, stage: @next_stage(can_pull_in, bays) }
}

fn Truck.has_left(self, bays: Map<Text, View>) -> Bool {
  @stage is :loading(bay) and bays.get(bay) is some(view) and view.is_clear
}

// A call outlasts its time if the bay isn't clear, since the truck may be in it.
fn Truck.has_missed_call(self, bays: Map<Text, View>, now: Moment) -> Bool {
  @is_out_of_time(now) and @has_clear_bay(bays)
}

fn Truck.after_missed_call(self, is_connected: Bool, limit: CallLimit) -> Truck {
  missed = Truck { ..self, stage: :waiting, missed_calls: @missed_calls + 1 }
  if not is_connected { return missed }
  ignored_calls = @ignored_calls + 1
  stage: Stage = if 0 < limit <= ignored_calls { :paused(:missed) } else { :waiting }
  Truck { ..missed, stage, ignored_calls }
}

fn Truck.next_stage(self, can_pull_in: Bool, bays: Map<Text, View>) -> Stage {
  :called(bay, _) = @stage else return @stage
  view = bays.get(bay) else return :waiting  // The server was restarted without this bay.
  if can_pull_in and view.has_vehicle() { :loading(bay) } else { @stage }
}

fn note_ended_visits(
  edit exits: Map<Text, Truck>,
  trucks: Map<Text, Truck>,
  bays: Map<Text, View>,
) {
  claim every name: Text {
    if trucks.get(name) is some(truck) and truck.has_left(bays) {
      exits.get(name) == Truck { ..truck, stage: :waiting }
    } else {
      exits.get(name) == (old exits).get(name)
    }
  }

  for name, truck in trucks {
    if truck.has_left(bays) { exits[name] = Truck { ..truck, stage: :waiting } }
  }
}

// ## Making calls

// Calls the connected trucks in their turn, until they or the free bays run out.
fn Yard.fill_bays(
  edit self,
  connected: Set<Text>,
  bays: Map<Text, View>,
  now: Moment,
  call_time: Duration,
) {
  claim every name: Text { @trucks.has(name) == (old @trucks).has(name) }
  claim every name, truck in @trucks {
    (old @trucks).get(name) is some(was)
      and (truck == was
        or (was.stage is :waiting
          and truck.stage is :called(bay, until)
          and (until == now + call_time
            or (@restored_calls.get(name) == truck.stage and now < until))
          and truck.missed_calls == was.missed_calls
          and truck.ignored_calls == was.ignored_calls
          and is_clear(bays, bay)
          and connected.has(name)
          and has_turn(name, truck, @trucks, connected)))
  }

  claim leaves_no_bay_idle(@trucks, connected, bays)

  claim every name, call in @restored_calls {
    if is_open_to(name, call, @trucks, bays, now) {
      @trucks.get(name) == (old @trucks).get(name) or @trucks.get(name)?.stage == call
    }
  }

  for bay, view in bays {
    // A restored call may be to another bay, which leaves this one for the next truck.
    while view.is_clear and @holder_of(bay) is none {
      name = @next_to_call(connected) else return
      @trucks[name].stage = @call_to_restore(name, bays, now) else :called(bay, now + call_time)
    }
  }
}
