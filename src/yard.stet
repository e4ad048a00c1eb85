// The line of trucks, and the rules for changing it. Nothing here waits or reads a clock.
//
// This file has what's saved and what's always true of it. The parts have the changes: a device's
// commands, going out of line and being restored, a round, and the check before an announcement.
import server/store
import ./sensors { View }

part yard/commands, yard/exits, yard/rounds, yard/unannounced

pub type PauseReason = driver | dispatcher | missed

pub type Stage =
  | waiting
  | called(bay: Text, until: Moment)
  | loading(bay: Text)
  | paused(reason: PauseReason)

pub data Truck {
  ticket: Int,  // The lowest has waited longest. Times can't say that, since they tie or go back.
  checked_in: Moment,
  stage: Stage = :waiting,
  missed_calls: Int = 0,
  ignored_calls: Int = 0,  // Those that lapsed while it was connected, since any pause last ended.
}

// How many ignored calls pause a truck. 0 means that none do.
pub type CallLimit = Int where it >= 0

// What the operator has chosen for calls.
pub data Policy { call_time: Duration, ignore_limit: CallLimit }

pub fn Truck.holds(self, bay: Str) -> Bool {
  match @stage {
    :waiting | :paused(_) => false
    :called(own, _) | :loading(own) => own == bay
  }
}

fn Truck.has_clear_bay(self, bays: Map<Text, View>) -> Bool {
  @stage is :called(bay, _) and bays.get(bay) is some(view) and view.is_clear
}

fn Truck.is_out_of_time(self, now: Moment) -> Bool { @stage is :called(_, until) and now >= until }

pub type Yard {
  pub readonly trucks: Map<Text, Truck> = Map(),  // By name, in the order that they checked in.
  last_ticket: Int = 0,
  exits: Map<Text, Truck> = Map(),  // The trucks that are out, as `restore` would bring them back.

  // The calls that restored trucks had. The top of yard/exits.stet follows one from start to end.
  restored_calls: Map<Text, Stage> = Map(),
}
  // No bay is held by two trucks.
  // allow(slow-guard): the inner loop runs once for each bay, and the roster limits both.
  claim every name, truck in @trucks {
    if truck.stage is :called(bay, _) | :loading(bay) {
      every other_name, other in @trucks { other_name == name or not other.holds(bay) }
    }
  }

  claim every _, truck in @trucks { truck.ticket <= @last_ticket }
  claim every name, truck in @exits { truck.ticket <= @last_ticket and not @trucks.has(name) }

  // Nothing changes a truck's ticket or check-in time while it's in line.
  claim every method {
    every name, was in old @trucks {
      if @trucks.get(name) is some(truck) {
        truck.ticket == was.ticket and truck.checked_in == was.checked_in
      }
    }
  }

  // However a truck goes out, it can be restored with the ticket, time and counts that it last had.
  claim every method {
    every name, was in old @trucks {
      @trucks.has(name)
        or (@exits.get(name) is some(out) and out == Truck { ..was, stage: out.stage })
    }
  }

  // That stays just as it is until the truck is in line again, and no other truck can be restored.
  claim every method {
    every name: Text {
      (old @trucks).has(name) or @trucks.has(name) or @exits.get(name) == (old @exits).get(name)
    }
  }

  // No two trucks come to share a ticket. As a claim on each value, that would make reading slow.
  claim every method {
    if has_unique_tickets(old self) { has_unique_tickets(self) }
  }

  // Nothing sends a paused truck to a bay, or takes it to have pulled in.
  claim every method {
    every name, was in old @trucks {
      if was.stage is :paused(_) and @trucks.get(name) is some(truck) {
        truck.stage is not :called(_, _) | :loading(_)
      }
    }
  }

// This includes the trucks that could be restored.
spec fn has_unique_tickets(yard: Yard) -> Bool {
  share_no_ticket(yard.trucks, yard.trucks)
    and share_no_ticket(yard.trucks, yard.exits)
    and share_no_ticket(yard.exits, yard.exits)
}

spec fn share_no_ticket(trucks: Map<Text, Truck>, others: Map<Text, Truck>) -> Bool {
  every name, truck in trucks {
    every other_name, other in others { other_name == name or other.ticket != truck.ticket }
  }
}

pub Yard is store.Row

pub fn Yard.new() -> Yard {
  claim has_unique_tickets(result) and result.exits.is_empty()

  Yard {}
}

pub type Refusal =
  | not_in_line
  | not_your_bay
  | already_loading
  | ask_dispatcher
  | nothing_to_restore

// ## Questions

pub fn Yard.holder_of(self, bay: Str) -> Text? {
  claim match result {
    some(name) => @trucks.get(name) is some(truck) and truck.holds(bay)
    none => every _, truck in @trucks { not truck.holds(bay) }
  }

  for name, truck in @trucks {
    if truck.holds(bay) { return name }
  }

  none
}

// A waiting or paused truck's place, counting from 1. Of the trucks ahead, those that have lost
// their signal count, and those that are paused don't.
pub fn Yard.place_of(self, truck: Truck) -> Int {
  claim result - 1
    == @trucks.values().count(other => other.stage is :waiting and other.ticket < truck.ticket)

  1 + @trucks.count((_, other) => other.stage is :waiting and other.ticket < truck.ticket)
}

fn Yard.next_to_call(self, connected: Set<Text>) -> Text? {
  claim match result {
    some(name) => @trucks.get(name) is some(truck)
      and truck.stage is :waiting
      and connected.has(name)
      and has_turn(name, truck, @trucks, connected)
    none => every name, truck in @trucks { not (truck.stage is :waiting and connected.has(name)) }
  }

  var next: Text? = none
  for name, truck in @trucks {
    if truck.stage is not :waiting or not connected.has(name) { continue }
    if next is some(best) and @trucks[best].ticket <= truck.ticket { continue }
    next = name
  }

  next
}

// ## Terms that the parts' claims share

spec fn same_apart_from(name: Str, trucks: Map<Text, Truck>, others: Map<Text, Truck>) -> Bool {
  every key: Text { key == name or trucks.get(key) == others.get(key) }
}

spec fn is_clear(bays: Map<Text, View>, bay: Str) -> Bool {
  bays.get(bay) is some(view) and view.is_clear
}

// No connected truck is left waiting ahead of this one. One with no signal comes after them all.
spec fn has_turn(name: Text, truck: Truck, trucks: Map<Text, Truck>, connected: Set<Text>) -> Bool {
  every other_name, other in trucks {
    if other.stage is :waiting and connected.has(other_name) {
      connected.has(name) and truck.ticket <= other.ticket
    }
  }
}
