// What each device is shown. A connection sends only what differs from what it sent before, so
// there's no backlog to keep for a device that's slow or away.
import ./live { Snapshot }
import ./roster { Device }
import ./saved { database }
import ./sensors { View }
import ./yard { Stage, Yard }

// A board has a row for each subject, such as "TRUCK taco".
type Board = Map<Text, Text>

pub type Screen = blank | status(Text) | board(Board)

pub fn current(device: Device) -> Screen {
  match device.role {
    :truck => :status(driver_status(database.state().yard, device.name))
    :sensor => :blank
    :dispatcher => :board(dispatcher_board(database.state().yard, live.snapshot()))
  }
}

// Returns the lines that bring a device up to date.
pub fn updates(shown: Screen, latest: Screen) -> Text {
  match latest {
    :blank => ""
    :status(line) => if latest == shown { "" } else { "{line}\n" }
    :board(board) => board_updates(if shown is :board(earlier) { earlier } else { Map() }, board)
  }
}

fn board_updates(shown: Board, latest: Board) -> Text {
  var lines = ""
  for subject, _ in shown {
    if not latest.has(subject) { lines.add("GONE {subject}\n") }
  }

  for subject, row in latest {
    if shown.get(subject) != row { lines.add("{subject} {row}\n") }
  }

  lines
}

// A driver is shown one line.
fn driver_status(yard: Yard, name: Str) -> Text {
  truck = yard.trucks.get(name) else return "OUT"
  match truck.stage {
    :waiting => "WAITING {truck.checked_in} {yard.place_of(truck)}"
    :called(bay, until) => "CALLED {truck.checked_in} {bay} {until}"
    :loading(bay) => "LOADING {truck.checked_in} {bay}"
  }
}

fn dispatcher_board(yard: Yard, seen: Snapshot) -> Board {
  var board: Board = Map()
  for name, truck in yard.trucks {
    signal = if seen.connected.has(name) { "online" } else { "offline" }
    board["TRUCK {name}"] =
      "{truck.ticket} {truck.checked_in} {signal} {truck.missed_calls} {stage_words(truck.stage)}"
  }

  for bay, view in seen.bays {
    board["BAY {bay}"] = bay_row(yard, bay, view)
    if not view.silent.is_empty() { board["ALERT {bay} silent"] = view.silent.join(" ") }
    if view.has_disagreement() {
      board["ALERT {bay} disagree"] =
        "occupied={view.occupied.join(",")} empty={view.empty.join(",")}"
    }
  }

  board
}

fn stage_words(stage: Stage) -> Text {
  match stage {
    :waiting => "waiting"
    :called(bay, until) => "called {bay} {until}"
    :loading(bay) => "loading {bay}"
  }
}

fn bay_row(yard: Yard, bay: Str, view: View) -> Text {
  if yard.holder_of(bay) is some(name) { return "{yard.trucks[name].stage.name} {name}" }
  if view.is_clear { "free" } else if view.has_vehicle() { "occupied" } else { "held" }
}
