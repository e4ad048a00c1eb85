// What each device is shown. A connection sends only what differs from what it sent before, so
// there's no backlog to keep for a device that's slow or away.
import ./live { Snapshot }
import ./announcer { Announcer }
import ./roster { Device }
import ./sensors { View }
import ./yard { Stage, Yard }

// What a row of the dispatcher's board is about.
type Subject = truck(Text) | bay(Text) | silence(bay: Text) | disagreement(bay: Text)

type Board = Map<Subject, Text>

pub type Screen = blank | status(Text) | board(Board)

pub fn current(device: Device) -> Screen {
  // Only a dispatcher is shown the board, a driver is shown their own status, and a sensor nothing.
  claim match result {
    :board(board) =>
      device.role is :dispatcher and last dispatcher_board(_, _) returned made and made == board
    :status(line) => device.role is :truck
      and last driver_status(_, name) returned made
      and name == device.name
      and made == line
    :blank => device.role is :sensor
  }

  // A driver is shown only the calls that have been announced.
  claim before driver_status(yard, _) {
    last Announcer.announced_yard returned announced and identical(yard, announced.value)
  }

  // A dispatcher's board is made from a new snapshot.
  claim before dispatcher_board(_, seen) {
    last live.snapshot returned latest and identical(seen, latest)
  }

  match device.role {
    :truck => :status(driver_status(Announcer.announced_yard(), device.name))
    :sensor => :blank
    :dispatcher => :board(dispatcher_board(Announcer.announced_yard(), live.snapshot()))
  }
}

// Returns the lines that bring a device up to date.
pub fn updates(last_sent: Screen, latest: Screen) -> Text {
  claim match latest {
    :blank => result == ""
    :status(line) => result == if last_sent == latest { "" } else { "{line}\n" }
    :board(board) => every subject, row in board {
      (last_sent is :board(earlier) and earlier.get(subject) == row)
        or result.contains("{subject.words()} {row}\n")
    }
  }

  claim if (last_sent, latest) is (:board(earlier), :board(board)) {
    every subject, _ in earlier {
      board.has(subject) or result.contains("GONE {subject.words()}\n")
    }
  }

  match latest {
    :blank => ""
    :status(line) => if latest == last_sent { "" } else { "{line}\n" }
    :board(board) =>
      board_updates(if last_sent is :board(earlier) { earlier } else { Map() }, board)
  }
}

fn board_updates(last_sent: Board, latest: Board) -> Text {
  // The dispatcher is sent each row that's new or has changed, and is told of each that has ended.
  claim every subject, row in latest {
    last_sent.get(subject) == row or result.contains("{subject.words()} {row}\n")
  }

  claim every subject, _ in last_sent {
    latest.has(subject) or result.contains("GONE {subject.words()}\n")
  }

  var lines = ""
  for subject, _ in last_sent {
    if not latest.has(subject) { lines.add("GONE {subject.words()}\n") }
  }

  for subject, row in latest {
    if last_sent.get(subject) != row { lines.add("{subject.words()} {row}\n") }
  }

  lines
}

fn Subject.words(self) -> Text {
  match self {
    :truck(name) => "TRUCK {name}"
    :bay(name) => "BAY {name}"
    :silence(bay) => "ALERT {bay} silent"
    :disagreement(bay) => "ALERT {bay} disagree"
  }
}

// A driver is shown one line.
fn driver_status(yard: Yard, name: Str) -> Text {
  // A driver is sent to a bay exactly when the truck has a call, and is told which and until when.
  claim result.starts_with("CALLED") == (yard.trucks.get(name)?.stage is some(:called(_, _)))
  claim if yard.trucks.get(name) is some(own) and own.stage is :called(bay, until) {
    result == "CALLED {own.checked_in} {bay} {until}"
  }

  // A driver is told that they're paused exactly when they are, and why.
  claim result.starts_with("PAUSED") == (yard.trucks.get(name)?.stage is some(:paused(_)))
  claim if yard.trucks.get(name) is some(own) and own.stage is :paused(reason) {
    result == "PAUSED {own.checked_in} {yard.place_of(own)} {reason.name}"
  }

  truck = yard.trucks.get(name) else return "OUT"
  match truck.stage {
    :waiting => "WAITING {truck.checked_in} {yard.place_of(truck)}"
    :called(bay, until) => "CALLED {truck.checked_in} {bay} {until}"
    :loading(bay) => "LOADING {truck.checked_in} {bay}"
    :paused(reason) => "PAUSED {truck.checked_in} {yard.place_of(truck)} {reason.name}"
  }
}

// All that a driver can learn of the other trucks is how many are waiting ahead.
pub proof fn line_is_hidden_from_drivers(yard: Yard, other_yard: Yard, name: Text) {
  require yard.trucks.get(name) == other_yard.trucks.get(name)
  require if yard.trucks.get(name) is some(own) and own.stage is :waiting | :paused(_) {
    yard.place_of(own) == other_yard.place_of(own)
  }

  claim driver_status(yard, name) == driver_status(other_yard, name)
}

fn dispatcher_board(yard: Yard, seen: Snapshot) -> Board {
  claim every bay, view in seen.bays { shows_alerts(result, bay, view) }
  claim every bay, view in seen.bays { result.get(:bay(bay)) == bay_row(yard, bay, view) }

  var board: Board = Map()
  for name, truck in yard.trucks {
    invariant every subject, _ in board { subject is :truck(_) }

    signal = if seen.connected.has(name) { "online" } else { "offline" }
    board[:truck(name)] =
      "{truck.ticket} {truck.checked_in} {signal} {truck.missed_calls} {stage_words(truck.stage)}"
  }

  for bay, view in seen.bays {
    invariant every name, its_view in seen.bays {
      if _rest.has(name) {
        not board.has(:silence(name)) and not board.has(:disagreement(name))
      } else {
        shows_alerts(board, name, its_view)
      }
    }

    board[:bay(bay)] = bay_row(yard, bay, view)
    if not view.silent.is_empty() { board[:silence(bay)] = view.silent.join(" ") }
    if view.has_disagreement() {
      board[:disagreement(bay)] = "occupied={view.occupied.join(",")} empty={view.empty.join(",")}"
    }
  }

  board
}

// One alert names the silent sensors, exactly when there are some. The other names both sides
// exactly when two sensors disagree, whatever the rest are doing.
spec fn shows_alerts(board: Board, bay: Text, view: View) -> Bool {
  board.has(:silence(bay)) == (view.silent.size > 0)
    and board.has(:disagreement(bay)) == (view.occupied.size > 0 and view.empty.size > 0)
    and (if board.get(:silence(bay)) is some(row) { row == view.silent.join(" ") })
    and (if board.get(:disagreement(bay)) is some(row) {
      row == "occupied={view.occupied.join(",")} empty={view.empty.join(",")}"
    })
}

fn stage_words(stage: Stage) -> Text {
  match stage {
    :waiting => "waiting"
    :called(bay, until) => "called {bay} {until}"
    :loading(bay) => "loading {bay}"
    :paused(reason) => "paused {reason.name}"
  }
}

fn bay_row(yard: Yard, bay: Str, view: View) -> Text {
  claim (result == "free")
    == (view.is_clear and every _, truck in yard.trucks { not truck.holds(bay) })

  claim (result == "occupied")
    == (view.has_vehicle()
      and not view.is_clear
      and every _, truck in yard.trucks { not truck.holds(bay) })

  if yard.holder_of(bay) is some(name) { return "{yard.trucks[name].stage.name} {name}" }
  if view.is_clear { "free" } else if view.has_vehicle() { "occupied" } else { "held" }
}
