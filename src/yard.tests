// Compares the yard and the sensors with a slow model, which keeps every report that was ever made
// and shares no code with them.
import random
import ./sensors { Bay, Report }

// Both are in seconds.
const call_seconds = 4
const stale_seconds = 3

const truck_names = ["taco", "pho", "gyro", "bao"]
const bay_names = ["north", "south"]
const sensor_names: [Text] = ["a", "b"]

data Sighting { bay: Text, sensor: Text, is_occupied: Bool, second: Int }

data Entry {
  name: Text,
  ticket: Int,
  since: Int,
  bay: Text? = none,
  called_at: Int = 0,
  has_pulled_in: Bool = false,
  misses: Int = 0,
  ignores: Int = 0,
  paused_for: Text? = none,
  was_called_to: Text? = none,  // From when it's restored until the next round.
  is_call_unannounced: Bool = false,
}

data Model {
  line: List<Entry> = [],
  exits: List<Entry> = [],  // Every exit that there has been, oldest first.
  check_ins: Int = 0,
  history: List<Sighting> = [],
  second: Int = 0,
}

fn Model.fresh(self, bay: Str) -> List<Sighting> {
  @history.filter(seen => seen.bay == bay and @second < seen.second + stale_seconds)
}

fn Model.is_empty(self, bay: Str) -> Bool {
  fresh = @fresh(bay)
  start = fresh.find_last_where(seen => seen.is_occupied).map(at => at + 1) else 0
  sensor_names.all(sensor => fresh[start..].any(seen => seen.sensor == sensor))
}

fn Model.is_occupied(self, bay: Str) -> Bool {
  fresh = @fresh(bay)
  sensor_names.all(sensor => fresh.last_where(seen => seen.sensor == sensor)?.is_occupied == true)
}

fn Model.pause(edit self, name: Str, who: Str) {
  for edit entry in @line {
    if entry.name != name or entry.has_pulled_in { continue }
    entry.bay = none
    entry.was_called_to = none
    if entry.paused_for is none or who == "dispatcher" { entry.paused_for = who }
  }
}

fn Model.resume(edit self, name: Str, who: Str) {
  for edit entry in @line {
    if entry.name != name or entry.paused_for is none { continue }
    if who != "dispatcher" and entry.paused_for == "dispatcher" { continue }
    entry.paused_for = none
    entry.ignores = 0
  }
}

fn Model.remove(edit self, name: Str) {
  at = @line.find_where(entry => entry.name == name) else return
  entry = @line.remove(at)
  @exits.push(if entry.is_call_unannounced { Entry { ..entry, bay: none } } else { entry })
}

// Returns false if there's nothing to restore.
fn Model.restore(edit self, name: Str) -> Bool {
  if @line.any(other => other.name == name) { return false }
  var entry = @exits.last_where(other => other.name == name) else return false
  if entry.bay is not none and not entry.has_pulled_in { entry.was_called_to = entry.bay }
  if not entry.has_pulled_in or @line.any(other => other.bay == entry.bay) {
    entry.bay = none
    entry.has_pulled_in = false
  }

  @line.push(entry)
  @line.sort_by(other => other.ticket)
  true
}

fn Model.advance(edit self, connected: Set<Text>, in_doubt: Set<Text>, ignore_limit: Int) {
  var line = List<Entry>()
  for entry in @line {
    bay = entry.bay else {
      line.push(entry)
      continue
    }

    if entry.has_pulled_in and @is_empty(bay) {
      @exits.push(Entry { ..entry, bay: none, has_pulled_in: false })
      continue
    }

    line.push(
      if @is_empty(bay) and @second >= entry.called_at + call_seconds {
        var lapsed = Entry { ..entry, bay: none, misses: entry.misses + 1 }
        if connected.has(entry.name) {
          lapsed.ignores += 1
          if ignore_limit != 0 and lapsed.ignores >= ignore_limit { lapsed.paused_for = "missed" }
        }

        lapsed
      } else {
        pulls_in = @is_occupied(bay) and connected.has(entry.name) and not in_doubt.has(entry.name)
        Entry { ..entry, has_pulled_in: entry.has_pulled_in or pulls_in }
      }
    )
  }

  var free = bay_names.filter(bay => @is_empty(bay) and not line.any(entry => entry.bay == bay))
  for has_signal in [true, false] {
    for edit entry in line {
      if entry.bay is not none or entry.paused_for is not none { continue }
      if connected.has(entry.name) != has_signal { continue }
      has_time = @second < entry.called_at + call_seconds
      if has_time and free.find_where(bay => entry.was_called_to == bay) is some(at) {
        entry.bay = free.remove(at)
      } else if has_signal and not free.is_empty() {
        entry.bay = free.remove(0)
        entry.called_at = @second
        entry.is_call_unannounced = true
      }
    }
  }

  for edit entry in line { entry.was_called_to = none }
  @line = line
}

fn Model.announce(edit self) {
  for edit entry in @line { entry.is_call_unannounced = false }
}

fn moment(second: Int) -> Moment { Moment.epoch() + 1s * second }

fn expect_same(yard: Yard, model: Model) {
  expect yard.trucks.keys() == model.line.map(entry => entry.name)
  var place = 0
  for entry in model.line {
    truck = yard.trucks[entry.name]
    expect truck.checked_in == moment(entry.since) and truck.missed_calls == entry.misses
    expect truck.ticket == entry.ticket and truck.ignored_calls == entry.ignores
    match entry.bay {
      none if entry.paused_for is some(word) => {
        expect truck.stage is :paused(reason) and reason.name == word
        expect yard.place_of(truck) == place + 1
      }
      none => {
        place += 1
        expect truck.stage is :waiting and yard.place_of(truck) == place
      }
      some(bay) if entry.has_pulled_in => expect truck.stage == :loading(bay)
      some(bay) => expect truck.stage == :called(bay, moment(entry.called_at + call_seconds))
    }
  }
}

test "a long morning goes as the model says" (seed: u64) {
  var rng = random.new(seed), model = Model {}, yard = Yard(), connected = Set<Text>()
  var bays = Map<Text, Bay>(), announced = Yard()
  for bay in bay_names { bays[bay] = Bay(sensor_names) }

  for _ in 0..450 {
    (name, bay) = (truck_names[rng.below(4)], bay_names[rng.below(2)])
    sender = Sender.all[rng.below(2)]
    now = MonotonicTime.distant_past() + 1s * model.second
    match rng.below(26) {
      0..=2 => {
        yard.check_in(name, moment(model.second))
        if not model.line.any(entry => entry.name == name) {
          model.check_ins += 1
          model.line.push(Entry { name, ticket: model.check_ins, since: model.second })
        }
      }
      3 => {
        yard.remove(name, announced) catch _ {}
        model.remove(name)
      }
      4 => {
        yard.give_back(name, bay) catch _ {}
        for edit entry in model.line {
          if entry.name != name or entry.bay != bay { continue }
          entry.bay = none
          entry.has_pulled_in = false
        }
      }
      5 | 6 => connected.add(name)
      7 => connected.swap_remove(name)
      8..=10 => model.second += 1
      11 => {
        yard.pause(name, sender) catch _ {}
        model.pause(name, sender.name)
      }
      12 | 13 => {
        yard.resume(name, sender) catch _ {}
        model.resume(name, sender.name)
      }
      14..=16 => {
        // A removal is often undone at once, while the truck's bay is still as it was.
        if rng.below(2) == 0 {
          yard.remove(name, announced) catch _ {}
          model.remove(name)
        }

        if model.restore(name) {
          yard.restore(name)
        } else {
          expect yard.restore(name) fails :nothing_to_restore
        }
      }
      else => {
        (sensor, is_occupied) = (sensor_names[rng.below(2)], rng.below(3) == 0)
        sight: sensors.Sight = if is_occupied { :occupied } else { :empty }
        bays[bay].record(sensor, Report { sight, at: now })
        model.history.push(Sighting { bay, sensor, is_occupied, second: model.second })
      }
    }

    // The server only looks now and then, so several things may happen in between.
    if rng.below(2) == 0 {
      later = MonotonicTime.distant_past() + 1s * model.second
      views = Map.of_pairs(bays.map((key, value) => (key, value.view(later, 1s * stale_seconds))))
      in_doubt = connected.filter(_ => rng.below(4) == 0)
      ignore_limit = rng.below(4)  // A restart can change it.
      policy = Policy { call_time: 1s * call_seconds, ignore_limit }

      // A round's calls are announced at once, or else just before the next round.
      announced = yard
      model.announce()
      yard.advance(connected, in_doubt, views, moment(model.second), policy)
      model.advance(connected, in_doubt, ignore_limit)
      if rng.below(2) == 0 {
        announced = yard
        model.announce()
      }
    }

    expect_same(yard, model)
  }
}

test "a truck that checks in after the clock is set back doesn't jump the line" {
  var yard = Yard()
  yard.check_in("taco", moment(3600))
  yard.check_in("pho", moment(0))
  clear = View { occupied: [], empty: ["a"], silent: [], is_clear: true }
  policy = Policy { call_time: 5m, ignore_limit: 2 }
  yard.advance(Set.of(["taco", "pho"]), Set(), Map.of_pairs([("north", clear)]), moment(1), policy)
  expect yard.holder_of("north") == "taco"
}
