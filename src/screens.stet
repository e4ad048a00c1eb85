// What each device is shown. A connection sends only what differs from what it sent before, so
// there's no backlog to keep for a device that's slow or away.
import ./roster { Device }
import ./saved { database }
import ./yard { Yard }

pub type Screen = blank | status(Text)

pub fn current(device: Device) -> Screen {
  match device.role {
    :truck => :status(driver_status(database.state().yard, device.name))
    :sensor | :dispatcher => :blank
  }
}

// Returns the lines that bring a device up to date.
pub fn updates(shown: Screen, latest: Screen) -> Text {
  match latest {
    :blank => ""
    :status(line) => if latest == shown { "" } else { "{line}\n" }
  }
}

// A driver is shown one line.
fn driver_status(yard: Yard, name: Str) -> Text {
  truck = yard.trucks.get(name) else return "OUT"
  "WAITING {truck.checked_in} {yard.place_of(truck)}"
}
