// The line of trucks, and the rules for changing it. Nothing here waits or reads a clock.
import server/store
import ./sensors { View }

pub type PauseReason = driver | dispatcher | missed

pub type Stage =
  | waiting
  | called(bay: Text, until: Moment)
  | loading(bay: Text)
  | paused(reason: PauseReason)

pub data Truck {
  ticket: Int,  // The lowest has waited longest. Times can't say that, since they tie or go back.
  checked_in: Moment,
  stage: Stage = :waiting,
  missed_calls: Int = 0,
  ignored_calls: Int = 0,  // Those that lapsed while it was connected, since any pause last ended.
}

// How many ignored calls pause a truck. 0 means that none do.
pub type CallLimit = Int where it >= 0

// What the operator has chosen for calls.
pub data Policy { call_time: Duration, ignore_limit: CallLimit }

pub fn Truck.holds(self, bay: Str) -> Bool {
  match @stage {
    :waiting | :paused(_) => false
    :called(own, _) | :loading(own) => own == bay
  }
}

fn Truck.has_left(self, bays: Map<Text, View>) -> Bool {
  @stage is :loading(bay) and bays.get(bay) is some(view) and view.is_clear
}

fn Truck.has_clear_bay(self, bays: Map<Text, View>) -> Bool {
  @stage is :called(bay, _) and bays.get(bay) is some(view) and view.is_clear
}

fn Truck.is_out_of_time(self, now: Moment) -> Bool { @stage is :called(_, until) and now >= until }

// A call outlasts its time if the bay isn't clear, since the truck may be in it.
fn Truck.has_missed_call(self, bays: Map<Text, View>, now: Moment) -> Bool {
  @is_out_of_time(now) and @has_clear_bay(bays)
}

fn Truck.after_missed_call(self, is_connected: Bool, limit: CallLimit) -> Truck {
  missed = Truck { ..self, stage: :waiting, missed_calls: @missed_calls + 1 }
  if not is_connected { return missed }
  ignored_calls = @ignored_calls + 1
  stage: Stage = if 0 < limit <= ignored_calls { :paused(:missed) } else { :waiting }
  Truck { ..missed, stage, ignored_calls }
}

fn Truck.next_stage(self, can_pull_in: Bool, bays: Map<Text, View>) -> Stage {
  :called(bay, _) = @stage else return @stage
  view = bays.get(bay) else return :waiting  // The server was restarted without this bay.
  if can_pull_in and view.has_vehicle() { :loading(bay) } else { @stage }
}

pub type Yard {
  pub readonly trucks: Map<Text, Truck> = Map(),  // By name, in the order that they checked in.
  last_ticket: Int = 0,
  exits: Map<Text, Truck> = Map(),  // The trucks that are out, as `restore` would bring them back.

  // The calls that restored trucks had. Only a round can tell whether one is still right, so its
  // truck waits until then. It's kept here until a round drops it, or the call ends.
  restored_calls: Map<Text, Stage> = Map(),
}
  // No bay is held by two trucks.
  // allow(slow-guard): the inner loop runs once for each bay, and the roster limits both.
  claim every name, truck in @trucks {
    if truck.stage is :called(bay, _) | :loading(bay) {
      every other_name, other in @trucks { other_name == name or not other.holds(bay) }
    }
  }

  claim every _, truck in @trucks { truck.ticket <= @last_ticket }
  claim every name, truck in @exits { truck.ticket <= @last_ticket and not @trucks.has(name) }

  // Nothing changes a truck's ticket or check-in time while it's in line.
  claim every method {
    every name, was in old @trucks {
      if @trucks.get(name) is some(truck) {
        truck.ticket == was.ticket and truck.checked_in == was.checked_in
      }
    }
  }

  // However a truck goes out, it can be restored with the ticket, time and counts that it last had.
  claim every method {
    every name, was in old @trucks {
      @trucks.has(name)
        or (@exits.get(name) is some(out) and out == Truck { ..was, stage: out.stage })
    }
  }

  // That stays just as it is until the truck is in line again, and no other truck can be restored.
  claim every method {
    every name: Text {
      (old @trucks).has(name) or @trucks.has(name) or @exits.get(name) == (old @exits).get(name)
    }
  }

  // No two trucks come to share a ticket. As a claim on each value, that would make reading slow.
  claim every method {
    if has_unique_tickets(old self) { has_unique_tickets(self) }
  }

  // Nothing sends a paused truck to a bay, or takes it to have pulled in.
  claim every method {
    every name, was in old @trucks {
      if was.stage is :paused(_) and @trucks.get(name) is some(truck) {
        truck.stage is not :called(_, _) | :loading(_)
      }
    }
  }

// This includes the trucks that could be restored.
spec fn has_unique_tickets(yard: Yard) -> Bool {
  share_no_ticket(yard.trucks, yard.trucks)
    and share_no_ticket(yard.trucks, yard.exits)
    and share_no_ticket(yard.exits, yard.exits)
}

spec fn share_no_ticket(trucks: Map<Text, Truck>, others: Map<Text, Truck>) -> Bool {
  every name, truck in trucks {
    every other_name, other in others { other_name == name or other.ticket != truck.ticket }
  }
}

spec fn same_apart_from(name: Str, trucks: Map<Text, Truck>, others: Map<Text, Truck>) -> Bool {
  every key: Text { key == name or trucks.get(key) == others.get(key) }
}

pub Yard is store.Row

pub fn Yard.new() -> Yard {
  claim has_unique_tickets(result) and result.exits.is_empty()

  Yard {}
}

pub type Refusal =
  | not_in_line
  | not_your_bay
  | already_loading
  | ask_dispatcher
  | nothing_to_restore

// Who asked for a pause, or for its end.
pub type Sender = driver | dispatcher

// ## Commands

// A truck that's already in line keeps its place, so a driver can safely repeat this.
pub fn Yard.check_in(edit self, name: Str, now: Moment) {
  claim same_apart_from(name, @trucks, old @trucks)
  claim if (old @trucks).has(name) {
    @trucks == old @trucks
  } else {
    @trucks.get(name) is some(truck)
      and truck.checked_in == now
      and truck.stage is :waiting
      and truck.missed_calls == 0
      and truck.ignored_calls == 0
      and every _, earlier in old @trucks { earlier.ticket < truck.ticket }
  }

  if @trucks.has(name) { return }
  @exits.swap_remove(name)
  @last_ticket += 1
  @trucks[name] = Truck { ticket: @last_ticket, checked_in: now }
}

// A call that isn't in the announced yard can't be restored, unless it was restored before.
pub fn Yard.remove(edit self, name: Str, announced: Yard) fails Refusal {
  claim succeeds == (old @trucks).has(name)
  claim not @trucks.has(name) and same_apart_from(name, @trucks, old @trucks)
  claim if (old @trucks).get(name) is some(was) {
    @exits.get(name)?.stage == match (old @restored_calls).get(name) {
      some(call) => call
      none => if is_unannounced(name, was, announced) { Stage.waiting } else { was.stage }
    }
  }

  truck = @trucks.get(name) else fail Refusal.not_in_line
  stage: Stage = if truck.has_unannounced_call(name, announced) { :waiting } else { truck.stage }
  @exits[name] = Truck { ..truck, stage: @restored_calls.swap_remove(name) else stage }
  @trucks.retain((other, _) => other != name)
}

// Undoes a truck's latest exit. It waits if another truck has its bay by now, and any call is left
// to the next round.
pub fn Yard.restore(edit self, name: Str) fails Refusal {
  claim match (old @exits).get(name) {
    none => fails Refusal.nothing_to_restore
    some(was) => succeeds and match was.stage {
      :called(_, _) => @trucks.get(name) == Truck { ..was, stage: :waiting }
        and @restored_calls.get(name) == was.stage
      :loading(bay) if (any _, other in old @trucks { other.holds(bay) }) => @trucks.get(name)
        == Truck { ..was, stage: :waiting }
      else => @trucks.get(name) == was
    }
  }

  claim if fails { identical(self, old self) }

  // Nobody who's in line loses their ticket, their call or their bay by it.
  claim if (old @trucks).has(name) { fails }
  claim same_apart_from(name, @trucks, old @trucks)

  was = @exits.get(name) else fail Refusal.nothing_to_restore
  stage: Stage = match was.stage {
    :called(_, _) => :waiting
    :loading(bay) if @holder_of(bay) is not none => :waiting
    else => was.stage
  }

  if was.stage is :called(_, _) { @restored_calls[name] = was.stage }
  @exits.swap_remove(name)
  @trucks = with_truck(@trucks, name, Truck { ..was, stage })
}

// Adds a truck where its ticket belongs, since the board lists them in this order.
fn with_truck(trucks: Map<Text, Truck>, name: Str, truck: Truck) -> Map<Text, Truck> {
  claim result.get(name) == truck and same_apart_from(name, result, trucks)

  var line = Map<Text, Truck>()
  for other_name, other in trucks {
    if other.ticket > truck.ticket and not line.has(name) { line[name] = truck }
    line[other_name] = other
  }

  line[name] = truck
  line
}

// For a driver who finds someone else in their bay, such as a truck whose call had lapsed. The
// sensors go on holding the bay, and the truck waits in its old place.
pub fn Yard.give_back(edit self, name: Str, bay: Str) fails Refusal {
  claim succeeds == ((old @trucks).get(name) is some(was) and was.holds(bay))
  claim keeps_dispatchers_pauses(@trucks, old @trucks)
  claim if succeeds {
    @trucks.get(name) == Truck { ..(old @trucks)[name], stage: :waiting }
  } else {
    @trucks == old @trucks
  }

  claim same_apart_from(name, @trucks, old @trucks)

  edit truck = @trucks.get(name) else fail Refusal.not_in_line
  if not truck.holds(bay) { fail Refusal.not_your_bay }
  truck.stage = :waiting
  @restored_calls.swap_remove(name)
}

// Any call ends at once, and the sensors decide when its bay can go to the next truck.
pub fn Yard.pause(edit self, name: Str, sender: Sender) fails Refusal {
  claim match (old @trucks).get(name) {
    none => fails Refusal.not_in_line
    some(was) if was.stage is :loading(_) => fails Refusal.already_loading
    some(was) => succeeds
      and @trucks.get(name) == match sender {
        :dispatcher => Truck { ..was, stage: :paused(:dispatcher) }
        :driver if was.stage is :paused(_) => was
        :driver => Truck { ..was, stage: :paused(:driver) }
      }
  }

  claim if fails { @trucks == old @trucks }
  claim same_apart_from(name, @trucks, old @trucks)
  claim if sender is :driver { keeps_dispatchers_pauses(@trucks, old @trucks) }

  edit truck = @trucks.get(name) else fail Refusal.not_in_line
  match (truck.stage, sender) {
    (:loading(_), _) => fail Refusal.already_loading
    (:paused(_), :driver) => {}
    (_, :driver) => truck.stage = :paused(:driver)
    (_, :dispatcher) => truck.stage = :paused(:dispatcher)
  }

  @restored_calls.swap_remove(name)
}

// A truck that isn't paused stays as it is, so this is safe to repeat.
pub fn Yard.resume(edit self, name: Str, sender: Sender) fails Refusal {
  claim match (old @trucks).get(name) {
    none => fails Refusal.not_in_line
    some(was) if was.stage is :paused(:dispatcher) and sender is :driver =>
      fails Refusal.ask_dispatcher
    some(was) if was.stage is :paused(_) => succeeds
      and @trucks.get(name) == Truck { ..was, stage: :waiting, ignored_calls: 0 }
    some(was) => succeeds and @trucks.get(name) == was
  }

  claim if fails { @trucks == old @trucks }
  claim same_apart_from(name, @trucks, old @trucks)
  claim if sender is :driver { keeps_dispatchers_pauses(@trucks, old @trucks) }

  edit truck = @trucks.get(name) else fail Refusal.not_in_line
  :paused(reason) = truck.stage else return
  if reason is :dispatcher and sender is :driver { fail Refusal.ask_dispatcher }
  truck.stage = :waiting
  truck.ignored_calls = 0
}

spec fn keeps_dispatchers_pauses(after: Map<Text, Truck>, before: Map<Text, Truck>) -> Bool {
  every name, was in before {
    if was.stage is :paused(:dispatcher) { after.get(name) == was }
  }
}

// ## Calls

// Follows the trucks into and out of their bays, and then calls a truck to each free one. The
// trucks in `in_doubt` may have hung up unnoticed. That can waste a call or count one as ignored,
// but mustn't cost a place.
pub fn Yard.advance(
  edit self,
  connected: Set<Text>,
  in_doubt: Set<Text>,
  bays: Map<Text, View>,
  now: Moment,
  policy: Policy,
) {
  // A truck leaves the line exactly when it had pulled into a bay that's now clear.
  claim every name, was in old @trucks {
    @trucks.has(name) == not (was.stage is :loading(bay) and is_clear(bays, bay))
  }

  // If it's restored, it waits.
  claim every name, _ in old @trucks { @trucks.has(name) or @exits.get(name)?.stage == :waiting }

  // A truck keeps its bay until that's clear, and its call until the time is up too. No pause ends.
  claim every name, truck in @trucks {
    (old @trucks).get(name) is some(was) and match was.stage {
      :waiting => truck.stage is not :loading(_)
      :loading(_) | :paused(_) => truck.stage == was.stage
      :called(bay, until) => if bays.get(bay) is some(view) and (now < until or not view.is_clear) {
        pulls_in = sees_vehicle(view) and connected.has(name) and not in_doubt.has(name)
        truck.stage == if pulls_in { :loading(bay) } else { was.stage }
      } else {
        truck.stage is not :loading(_)
      }
    }
  }

  // Any other call ends, so a truck that had no call to keep can only have a new one. That's to a
  // clear bay, and in its turn. It's for a connected truck and the whole call time, unless it's
  // the very call that a restored truck had, and hasn't ended.
  claim every name, truck in @trucks {
    if truck.stage is :called(bay, until) and not keeps_call((old @trucks)[name], bays, now) {
      is_clear(bays, bay)
        and has_turn(name, truck, @trucks, connected)
        and ((connected.has(name) and until == now + policy.call_time)
          or ((old @restored_calls).get(name) == truck.stage and now < until))
    }
  }

  // A restored truck gets its call back, unless that has ended, or its bay isn't clear or goes to
  // another truck. A call that it doesn't get back is dropped.
  claim every name, call in old @restored_calls {
    if (old @trucks).get(name)?.stage == :waiting {
      @trucks.get(name)?.stage == call or not is_open_to(name, call, @trucks, bays, now)
    }
  }

  claim every name, call in @restored_calls { @trucks.get(name)?.stage == call }

  // A missed call is counted once, when it lapses, and nothing else counts as one.
  claim every name, truck in @trucks {
    (old @trucks).get(name) is some(was)
      and truck.missed_calls == was.missed_calls + if lapses(was, bays, now) { 1 } else { 0 }
  }

  // A call that lapses is ignored exactly when its truck is connected. A truck is paused exactly
  // when such a call brings its count to the limit or more.
  claim every name, truck in @trucks {
    (old @trucks).get(name) is some(was)
      and if lapses(was, bays, now) and connected.has(name) {
        truck.ignored_calls == was.ignored_calls + 1
          and if policy.ignore_limit != 0 and truck.ignored_calls >= policy.ignore_limit {
            truck.stage is :paused(:missed)
          } else {
            truck.stage is not :paused(_)
          }
      } else {
        truck.ignored_calls == was.ignored_calls
          and (truck.stage is :paused(_)) == (was.stage is :paused(_))
      }
  }

  // A truck that has gone away can't keep an empty bay from the others past the end of its call.
  claim every name, truck in @trucks {
    if truck.stage is :called(bay, until) and is_clear(bays, bay) and not connected.has(name) {
      now < until
    }
  }

  claim leaves_no_bay_idle(@trucks, connected, bays)

  @follow_trucks(connected, in_doubt, bays, now, policy.ignore_limit)
  @fill_bays(connected, bays, now, policy.call_time)
  @settle_restored_calls(bays, now)
}

spec fn is_clear(bays: Map<Text, View>, bay: Str) -> Bool {
  bays.get(bay) is some(view) and view.is_clear
}

spec fn lapses(truck: Truck, bays: Map<Text, View>, now: Moment) -> Bool {
  truck.stage is :called(bay, until) and until <= now and is_clear(bays, bay)
}

spec fn keeps_call(truck: Truck, bays: Map<Text, View>, now: Moment) -> Bool {
  truck.stage is :called(bay, _) and bays.has(bay) and not lapses(truck, bays, now)
}

spec fn sees_vehicle(view: View) -> Bool {
  view.occupied.size > 0 and view.empty.size == 0 and view.silent.size == 0
}

// No clear bay stands idle while a connected truck waits.
spec fn leaves_no_bay_idle(
  trucks: Map<Text, Truck>,
  connected: Set<Text>,
  bays: Map<Text, View>,
) -> Bool {
  every bay, view in bays {
    if view.is_clear and (every _, truck in trucks { not truck.holds(bay) }) {
      every name, truck in trucks { not (truck.stage is :waiting and connected.has(name)) }
    }
  }
}

// No connected truck is left waiting ahead of this one. One with no signal comes after them all.
spec fn has_turn(name: Text, truck: Truck, trucks: Map<Text, Truck>, connected: Set<Text>) -> Bool {
  every other_name, other in trucks {
    if other.stage is :waiting and connected.has(other_name) {
      connected.has(name) and truck.ticket <= other.ticket
    }
  }
}

fn Yard.follow_trucks(
  edit self,
  connected: Set<Text>,
  in_doubt: Set<Text>,
  bays: Map<Text, View>,
  now: Moment,
  limit: CallLimit,
) {
  claim every name, was in old @trucks { @trucks.has(name) == not was.has_left(bays) }
  claim every name, _ in old @trucks { @trucks.has(name) or @exits.get(name)?.stage == :waiting }
  claim every name, truck in @trucks {
    (old @trucks).get(name) is some(was)
      and if lapses(was, bays, now) {
        truck.missed_calls == was.missed_calls + 1
          and truck.ignored_calls == was.ignored_calls + (if connected.has(name) { 1 } else { 0 })
          and if connected.has(name) and 0 < limit <= truck.ignored_calls {
            truck.stage is :paused(:missed)
          } else {
            truck.stage is :waiting
          }
      } else {
        can_pull_in = connected.has(name) and not in_doubt.has(name)
        truck == Truck { ..was, stage: was.next_stage(can_pull_in, bays) }
      }
  }

  var staying = Map<Text, Truck>()
  for name, truck in @trucks {
    invariant every key, was in @trucks { _rest.has(key) or was.has_left(bays) or staying.has(key) }
    invariant every key, kept in staying {
      @trucks.get(key) is some(was)
        and not was.has_left(bays)
        and kept == was.followed(connected.has(key), in_doubt.has(key), bays, now, limit)
        and if kept.stage is :called(bay, _) | :loading(bay) { was.holds(bay) }
    }

    if truck.has_left(bays) { continue }
    staying[name] = truck.followed(connected.has(name), in_doubt.has(name), bays, now, limit)
  }

  note_ended_visits(edit @exits, @trucks, bays)
  @trucks = staying
}

fn Truck.followed(
  self,
  is_connected: Bool,
  is_in_doubt: Bool,
  bays: Map<Text, View>,
  now: Moment,
  limit: CallLimit,
) -> Truck {
  if @has_missed_call(bays, now) { return @after_missed_call(is_connected, limit) }

  // The sensors can't say whose vehicle they see, and a driver who may have no signal can't say
  // that it's someone else's.
  can_pull_in = is_connected and not is_in_doubt
  Truck { ..self, stage: @next_stage(can_pull_in, bays) }
}

fn note_ended_visits(
  edit exits: Map<Text, Truck>,
  trucks: Map<Text, Truck>,
  bays: Map<Text, View>,
) {
  claim every name: Text {
    if trucks.get(name) is some(truck) and truck.has_left(bays) {
      exits.get(name) == Truck { ..truck, stage: :waiting }
    } else {
      exits.get(name) == (old exits).get(name)
    }
  }

  for name, truck in trucks {
    if truck.has_left(bays) { exits[name] = Truck { ..truck, stage: :waiting } }
  }
}

// Calls the connected trucks in their turn, until they or the free bays run out.
fn Yard.fill_bays(
  edit self,
  connected: Set<Text>,
  bays: Map<Text, View>,
  now: Moment,
  call_time: Duration,
) {
  claim every name: Text { @trucks.has(name) == (old @trucks).has(name) }
  claim every name, truck in @trucks {
    (old @trucks).get(name) is some(was)
      and (truck == was
        or (was.stage is :waiting
          and truck.stage is :called(bay, until)
          and (until == now + call_time
            or (@restored_calls.get(name) == truck.stage and now < until))
          and truck.missed_calls == was.missed_calls
          and truck.ignored_calls == was.ignored_calls
          and is_clear(bays, bay)
          and connected.has(name)
          and has_turn(name, truck, @trucks, connected)))
  }

  claim leaves_no_bay_idle(@trucks, connected, bays)

  claim every name, call in @restored_calls {
    if is_open_to(name, call, @trucks, bays, now) {
      @trucks.get(name) == (old @trucks).get(name) or @trucks.get(name)?.stage == call
    }
  }

  for bay, view in bays {
    // A restored call may be to another bay, which leaves this one for the next truck.
    while view.is_clear and @holder_of(bay) is none {
      name = @next_to_call(connected) else return
      @trucks[name].stage = @call_to_restore(name, bays, now) else :called(bay, now + call_time)
    }
  }
}

// No connected truck wants the bays that are still free, so a restored truck with no signal can
// have its own. A call that can't be restored now is dropped.
fn Yard.settle_restored_calls(edit self, bays: Map<Text, View>, now: Moment) {
  claim adds_only_restored_calls(@trucks, old self, bays, now)
  claim every name, call in old @restored_calls {
    @trucks.get(name)?.stage != :waiting or not is_open_to(name, call, @trucks, bays, now)
  }

  claim every name, call in @restored_calls { @trucks.get(name)?.stage == call }

  for name, _ in @restored_calls {
    invariant adds_only_restored_calls(@trucks, old self, bays, now)
    invariant every done, call in @restored_calls {
      _rest.has(done)
        or @trucks.get(done)?.stage != :waiting
        or not is_open_to(done, call, @trucks, bays, now)
    }

    if @trucks.get(name)?.stage == :waiting and @call_to_restore(name, bays, now) is some(call) {
      @trucks[name].stage = call
    }
  }

  @restored_calls.retain((name, call) => @trucks.get(name)?.stage == call)
}

spec fn adds_only_restored_calls(
  after: Map<Text, Truck>,
  before: Yard,
  bays: Map<Text, View>,
  now: Moment,
) -> Bool {
  (every name, _ in before.trucks { after.has(name) }) and every name, truck in after {
    before.trucks.get(name) is some(was)
      and (truck == was
        or (was == Truck { ..truck, stage: :waiting }
          and before.restored_calls.get(name) == truck.stage
          and is_open_to(name, truck.stage, before.trucks, bays, now)))
  }
}

spec fn is_open_to(
  name: Text,
  call: Stage,
  trucks: Map<Text, Truck>,
  bays: Map<Text, View>,
  now: Moment,
) -> Bool {
  call is :called(bay, until)
    and now < until
    and is_clear(bays, bay)
    and every other_name, other in trucks { other_name == name or not other.holds(bay) }
}

// Returns the call that a restored truck had, if that hasn't ended and its bay is free.
fn Yard.call_to_restore(self, name: Str, bays: Map<Text, View>, now: Moment) -> Stage? {
  call = try @restored_calls.get(name)
  :called(bay, until) = call else return none
  view = try bays.get(bay)
  if now < until and view.is_clear and @holder_of(bay) is none { call } else { none }
}

fn Yard.next_to_call(self, connected: Set<Text>) -> Text? {
  claim match result {
    some(name) => @trucks.get(name) is some(truck)
      and truck.stage is :waiting
      and connected.has(name)
      and has_turn(name, truck, @trucks, connected)
    none => every name, truck in @trucks { not (truck.stage is :waiting and connected.has(name)) }
  }

  var next: Text? = none
  for name, truck in @trucks {
    if truck.stage is not :waiting or not connected.has(name) { continue }
    if next is some(best) and @trucks[best].ticket <= truck.ticket { continue }
    next = name
  }

  next
}

// ## Unannounced calls

// `announced` is the yard that devices see.
fn Truck.has_unannounced_call(self, name: Str, announced: Yard) -> Bool {
  @stage is :called(_, _) and announced.trucks.get(name)?.stage != @stage
}

pub spec fn is_unannounced(name: Text, truck: Truck, announced: Yard) -> Bool {
  truck.stage is :called(_, _)
    and not (announced.trucks.get(name) is some(known) and known.stage == truck.stage)
}

// What a call is checked against once it has been saved, just before it's announced.
pub data Conditions {
  connected: read Set<Text>,
  being_removed: [Text],  // The trucks whose LEAVE or REMOVE is being saved.
  bays: read Map<Text, View>,
  now: Moment,
}

// This is the whole test of whether a call can be announced.
pub spec fn is_still_right(name: Text, truck: Truck, yard: Yard, conditions: Conditions) -> Bool {
  could_come(name, truck, yard, conditions)
    and has_turn(name, truck, yard.trucks, conditions.connected)
}

// The truck could come to its bay on this call, leaving aside whose turn it is.
spec fn could_come(name: Text, truck: Truck, yard: Yard, conditions: Conditions) -> Bool {
  truck.stage is :called(bay, until)
    and conditions.now < until
    and is_clear(conditions.bays, bay)
    and not conditions.being_removed.has(name)
    and (conditions.connected.has(name) or yard.restored_calls.get(name) == truck.stage)
}

// Every truck is as it was, except that one with an unannounced call may be waiting in its old
// place.
pub spec fn withholds_only_unannounced_calls(after: Yard, before: Yard, announced: Yard) -> Bool {
  (every name, _ in before.trucks { after.trucks.has(name) })
    and every name, truck in after.trucks {
      before.trucks.get(name) is some(was)
        and (truck == was
          or (is_unannounced(name, was, announced) and truck == Truck { ..was, stage: :waiting }))
    }
}

pub fn Yard.withdraw_unannounced_calls(edit self, announced: Yard) {
  claim withholds_only_unannounced_calls(self, old self, announced)
  claim every name, truck in @trucks { not is_unannounced(name, truck, announced) }

  for name, edit truck in @trucks {
    if truck.has_unannounced_call(name, announced) { truck.stage = :waiting }
  }
}

// Withdraws just those unannounced calls that have ended, that `advance` wouldn't make now, or
// whose truck's removal is being saved.
pub fn Yard.withdraw_outdated_calls(edit self, announced: Yard, conditions: Conditions) {
  claim withholds_only_unannounced_calls(self, old self, announced)
  claim every name, truck in @trucks {
    if is_unannounced(name, truck, announced) { is_still_right(name, truck, self, conditions) }
  }

  claim if (every name, truck in old @trucks {
    if is_unannounced(name, truck, announced) { is_still_right(name, truck, old self, conditions) }
  }) {
    @trucks == old @trucks
  }

  for name, edit truck in @trucks {
    invariant every key, was in old @trucks {
      @trucks.get(key)
        == if not _rest.has(key)
            and is_unannounced(key, was, announced)
            and not could_come(key, was, old self, conditions) {
              Truck { ..was, stage: :waiting }
            } else {
              was
            }
    }

    if not truck.has_unannounced_call(name, announced) { continue }
    is_eligible = conditions.connected.has(name) or @restored_calls.get(name) == truck.stage
    can_come = is_eligible
      and truck.has_clear_bay(conditions.bays)
      and not truck.is_out_of_time(conditions.now)
      and not conditions.being_removed.has(name)

    if not can_come { truck.stage = :waiting }
  }

  @withdraw_calls_out_of_turn(announced, conditions.connected)
}

fn Yard.withdraw_calls_out_of_turn(edit self, announced: Yard, connected: Set<Text>) {
  claim withholds_only_unannounced_calls(self, old self, announced)
  claim every name, was in old @trucks {
    if has_turn(name, was, old @trucks, connected) { @trucks.get(name) == was }
  }

  claim every name, truck in @trucks {
    if is_unannounced(name, truck, announced) { has_turn(name, truck, @trucks, connected) }
  }

  next = @next_to_call(connected) else return
  next_ticket = @trucks[next].ticket
  for name, edit truck in @trucks {
    is_out_of_turn = truck.ticket > next_ticket or not connected.has(name)
    if truck.has_unannounced_call(name, announced) and is_out_of_turn { truck.stage = :waiting }
  }
}

// ## Questions

pub fn Yard.holder_of(self, bay: Str) -> Text? {
  claim match result {
    some(name) => @trucks.get(name) is some(truck) and truck.holds(bay)
    none => every _, truck in @trucks { not truck.holds(bay) }
  }

  for name, truck in @trucks {
    if truck.holds(bay) { return name }
  }

  none
}

// A waiting or paused truck's place, counting from 1. Of the trucks ahead, those that have lost
// their signal count, and those that are paused don't.
pub fn Yard.place_of(self, truck: Truck) -> Int {
  claim result - 1
    == @trucks.values().count(other => other.stage is :waiting and other.ticket < truck.ticket)

  1 + @trucks.count((_, other) => other.stage is :waiting and other.ticket < truck.ticket)
}
