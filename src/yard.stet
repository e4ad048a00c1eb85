// The line of trucks, and the rules for changing it. Nothing here waits or reads a clock.
import server/store

pub data Truck {
  ticket: Int,  // The lowest has waited longest. Times can't say that, since they tie or go back.
  checked_in: Moment,
}

pub type Yard {
  pub readonly trucks: Map<Text, Truck> = Map(),  // By name, in the order that they checked in.
  last_ticket: Int = 0,
}

pub Yard is store.Row

pub fn Yard.new() -> Yard { Yard {} }

pub type Refusal = not_in_line

// A truck that's already in line keeps its place, so a driver can safely repeat this.
pub fn Yard.check_in(edit self, name: Str, now: Moment) {
  if @trucks.has(name) { return }
  @last_ticket += 1
  @trucks[name] = Truck { ticket: @last_ticket, checked_in: now }
}

pub fn Yard.remove(edit self, name: Str) fails Refusal {
  if not @trucks.has(name) { fail Refusal.not_in_line }
  @trucks.retain((other, _) => other != name)
}

// A waiting truck's place, counting from 1. Trucks that have lost their signal count too.
pub fn Yard.place_of(self, truck: Truck) -> Int {
  1 + @trucks.count((_, other) => other.ticket < truck.ticket)
}
