// The line of trucks, and the rules for changing it. Nothing here waits or reads a clock.
import server/store
import ./sensors { View }

pub type Stage = waiting | called(bay: Text, until: Moment) | loading(bay: Text)

pub data Truck {
  ticket: Int,  // The lowest has waited longest. Times can't say that, since they tie or go back.
  checked_in: Moment,
  stage: Stage = :waiting,
  missed_calls: Int = 0,
}

pub fn Truck.holds(self, bay: Str) -> Bool {
  match @stage {
    :waiting => false
    :called(own, _) | :loading(own) => own == bay
  }
}

fn Truck.has_left(self, bays: Map<Text, View>) -> Bool {
  @stage is :loading(bay) and bays.get(bay) is some(view) and view.is_clear
}

fn Truck.follow_call(edit self, bays: Map<Text, View>, now: Moment) {
  :called(bay, until) = @stage else return
  view = bays.get(bay) else {
    @stage = :waiting  // The server was restarted without this bay.
    return
  }

  if view.has_vehicle() {
    @stage = :loading(bay)
  } else if now >= until and view.is_clear {  // If it isn't clear, the truck may be in it.
    @stage = :waiting
    @missed_calls += 1
  }
}

pub type Yard {
  pub readonly trucks: Map<Text, Truck> = Map(),  // By name, in the order that they checked in.
  last_ticket: Int = 0,
}

pub Yard is store.Row

pub fn Yard.new() -> Yard { Yard {} }

pub type Refusal = not_in_line | not_your_bay

// ## Commands

// A truck that's already in line keeps its place, so a driver can safely repeat this.
pub fn Yard.check_in(edit self, name: Str, now: Moment) {
  if @trucks.has(name) { return }
  @last_ticket += 1
  @trucks[name] = Truck { ticket: @last_ticket, checked_in: now }
}

pub fn Yard.remove(edit self, name: Str) fails Refusal {
  if not @trucks.has(name) { fail Refusal.not_in_line }
  @trucks.retain((other, _) => other != name)
}

// For a driver who finds someone else in their bay, such as a truck whose call had lapsed. The
// sensors go on holding the bay, and the truck waits in its old place.
pub fn Yard.give_back(edit self, name: Str, bay: Str) fails Refusal {
  edit truck = @trucks.get(name) else fail Refusal.not_in_line
  if not truck.holds(bay) { fail Refusal.not_your_bay }
  truck.stage = :waiting
}

// ## Calls

// Follows the trucks into and out of their bays, and then calls a truck to each free one.
pub fn Yard.advance(
  edit self,
  connected: Set<Text>,
  bays: Map<Text, View>,
  now: Moment,
  call_time: Duration,
) {
  @trucks.retain((_, truck) => not truck.has_left(bays))
  for name in @trucks.keys() { @trucks[name].follow_call(bays, now) }

  for bay, view in bays {
    if not view.is_clear or @holder_of(bay) is not none { continue }
    name = @next_to_call(connected) else return
    @trucks[name].stage = :called(bay, now + call_time)
  }
}

fn Yard.next_to_call(self, connected: Set<Text>) -> Text? {
  var next: Text? = none
  for name, truck in @trucks {
    if truck.stage is not :waiting or not connected.has(name) { continue }
    if next is some(best) and @trucks[best].ticket <= truck.ticket { continue }
    next = name
  }

  next
}

// ## Questions

pub fn Yard.holder_of(self, bay: Str) -> Text? {
  for name, truck in @trucks {
    if truck.holds(bay) { return name }
  }

  none
}

// A waiting truck's place, counting from 1. Trucks that have lost their signal count too.
pub fn Yard.place_of(self, truck: Truck) -> Int {
  1 + @trucks.count((_, other) => other.stage is :waiting and other.ticket < truck.ticket)
}
