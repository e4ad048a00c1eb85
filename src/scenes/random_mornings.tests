// Every kind of device acts at random, and all that they're told has to fit together.
import random
import server/scenarios { close, set_disk_fault, wait, write_bytes }
import ./helpers { ask, brief_sync, join_line, north, post, sign_in, south, token_of, with_server }

with scenarios

const morning_trucks = ["taco", "pho", "gyro"]
const morning_sensors = ["north/a", "north/b", "north/c", "south/a"]

// What the devices have said and heard, which is all that this test knows of the server.
data Morning {
  reports: List<(Text, Text)> = [],   // Each sensor's name and what it said, oldest first.
  statuses: Map<Text, Text> = Map(),  // The last that each connected driver was sent.
  board: Map<Text, Text> = Map(),     // The dispatcher's rows, by their subjects.
}

// A pause can outlast the 10 s that a connection has for its HELLO, and then a driver tries again.
fn sign_in_patiently(name: Str) -> Text {
  loop {
    start = Clock.monotonic()
    reply = ask(name, "HELLO {token_of(name)}")
    if reply.starts_with("OK") { return reply }
    expect reply == "BYE quiet\n" and Clock.monotonic() - start >= 10s
  }
}

fn Morning.is_clear(self, bay: Str) -> Bool {
  reports = @reports.filter(((name, _)) => name.starts_with(bay))
  start = reports.find_last_where(((_, sight)) => sight == "OCCUPIED").map(at => at + 1) else 0
  morning_sensors.all(name => not name.starts_with(bay) or reports[start..].any(it => it.0 == name))
}

// Pass none for the sensors that have said nothing.
fn Morning.sensors_saying(self, bay: Str, sight: Text?) -> List<Str> {
  morning_sensors.filter(name => {
    name.starts_with(bay) and @reports.last_where(it => it.0 == name)?.1 == sight
  })
}

fn Morning.expect_alerts(self, bay: Str) {
  expect (@board.get("ALERT {bay} silent") else "") == @sensors_saying(bay, none).join(" ")
  (occupied, empty) = (@sensors_saying(bay, "OCCUPIED"), @sensors_saying(bay, "EMPTY"))
  if occupied.is_empty() or empty.is_empty() {
    expect not @board.has("ALERT {bay} disagree")
  } else {
    expect @board.get("ALERT {bay} disagree")
      == "occupied={occupied.join(",")} empty={empty.join(",")}"
  }
}

fn Morning.update_board(edit self, text: Str) {
  for line in text.lines() {
    if line.strip_prefix("GONE ") is some(subject) {
      expect @board.swap_remove(subject) is not none
    } else if line.starts_with("ERR") {
      expect line is "ERR not-in-line" | "ERR already-loading" | "ERR nothing-to-restore"
    } else if not line.starts_with("OK") {
      words = line.words().list()
      size = if words[0] == "ALERT" { 3 } else { 2 }
      @board[words[..size].join(" ")] = words[size..].join(" ")
    }
  }
}

// Sends a driver's line without waiting for it to be saved. Returns the bays that the driver has
// since been called to.
fn Morning.drive(edit self, name: Str, line: Str) -> List<Text> {
  @hear(name, write_bytes(name, "{line}\n", 50ms).bytes().utf8_lossy())
}

fn Morning.hear(edit self, name: Str, text: Str) -> List<Text> {
  var bays = List<Text>()
  for heard in text.lines() {
    if heard.starts_with("OK") or heard.starts_with("ERR") { continue }
    if heard.words().list() is ["CALLED", _, bay, _] { bays.push(bay) }
    @statuses[name] = heard
  }

  bays
}

// Does one thing at random, and returns the bays that a driver was called to meanwhile.
fn Morning.act(edit self, edit rng: random.Rng) -> List<Text> {
  truck = morning_trucks[rng.below(3)]
  match rng.below(17) {
    0 => set_disk_fault(if rng.below(3) == 0 { :ok } else { :slow(3s) }, optional: true)
    1..=7 if not @statuses.has(truck) => _ = @hear(truck, sign_in_patiently(truck))
    1 => {
      close(truck)
      @statuses.swap_remove(truck)
    }
    2..=4 => return @drive(truck, "CHECKIN")
    5 => return @drive(truck, ["LEAVE", "BLOCKED north", "BLOCKED south"][rng.below(3)])
    6 | 7 => return @drive(truck, ["PAUSE", "RESUME", "RESUME"][rng.below(3)])
    8 => @update_board(ask("dana", "{["PAUSE", "RESUME", "RESUME"][rng.below(3)]} {truck}"))
    9 | 10 => {
      if rng.below(2) == 0 { @update_board(ask("dana", "REMOVE {truck}")) }
      @update_board(ask("dana", "RESTORE {truck}"))
    }
    else => {
      (sensor, sight) =
        (morning_sensors[rng.below(4)], ["OCCUPIED", "EMPTY", "EMPTY"][rng.below(3)])
      expect ask(sensor, sight) == "OK\n"
      @reports.push((sensor, sight))
    }
  }

  []
}

// Once the disk has caught up, the drivers and the dispatcher all have the same picture, and in it
// no clear bay is idle while a truck that's connected and not paused waits.
fn Morning.expect_settled(self) {
  var newcomer = Morning {}
  newcomer.update_board(ask("second screen", "HELLO {token_of("dana")}"))
  expect newcomer.board == @board

  for name, status in @statuses {
    row = @board.get("TRUCK {name}") else {
      expect status == "OUT"
      continue
    }

    [_, checked_in, "online", _, stage, ..] = row.words().list() else panic("{name} is offline")
    expect status.starts_with("{stage.upper_ascii()} {checked_in} ")
    if stage == "paused" { expect status.words().last() == row.words().last() }
    for bay in ["north", "south"] {
      holder = @board["BAY {bay}"].words().get(1)
      expect status.contains(bay) == (holder == name)
      if stage == "waiting" and @is_clear(bay) { expect holder is not none }
    }
  }
}

test "on a random morning with a slow disk, every call and alert fits the reports" (seed: u64) {
  with_server(settings: ["--stale-after", "10m"], sensors: morning_sensors, () => {
    var rng = random.new(seed), morning = Morning {}
    for name in morning_sensors { _ = sign_in(name) }
    morning.update_board(sign_in("dana"))
    for step in 0..100 {
      before = copy morning
      var called_to = List<Text>()
      if step < 90 { called_to = morning.act(edit rng) } else { set_disk_fault(:ok) }
      wait(1s)
      for name in morning.statuses.keys() { called_to.append(morning.drive(name, "PING")) }
      morning.update_board(ask("dana", "PING"))

      // A call may have been on its way when this step's report was made.
      for bay in called_to { expect before.is_clear(bay) or morning.is_clear(bay) }
      for bay in ["north", "south"] { morning.expect_alerts(bay) }
    }

    morning.expect_settled()
  })
}

// Here things happen faster than they're saved, and each flurry ends with the bays empty.
test "after any flurry, the board has no free bay while it has a truck online and waiting" (
  seed: u64,
) {
  with_server(settings: ["--stale-after", "10m"], () => {
    var rng = random.new(seed)
    trucks = morning_trucks[..1 + rng.below(3)]
    sensors = (north[..] + south)[..2 + 2 * rng.below(2)]
    for name in trucks { _ = join_line(name) }
    for name in sensors + ["dana"] { _ = sign_in(name) }
    for name in sensors { post(name, "EMPTY") }
    set_disk_fault(:slow([1ms, 100ms, brief_sync][rng.below(3)]), optional: true)
    for _ in 0..8 {
      for _ in 0..1 + rng.below(2) {
        truck = trucks[rng.below(trucks.size)]
        match rng.below(4) {
          0 | 1 => post("dana", "REMOVE {truck}\nRESTORE {truck}")
          2 => post(truck, ["CHECKIN", "PAUSE\nRESUME", "BLOCKED north"][rng.below(3)])
          else => {
            close(truck)
            wait(1ms * rng.below(400))
            post(truck, "HELLO {token_of(truck)}")
          }
        }

        // Someone walks past a sensor.
        wait(1ms * rng.below(1000))
        post(sensors[rng.below(sensors.size)], "OCCUPIED")
        wait(1ms * rng.below(400))
        for name in sensors { post(name, "EMPTY") }
      }

      for name in trucks { post(name, "PING") }
      wait(5s)
      close("dana")
      board = sign_in("dana")
      is_waiting = board.lines().any(row => row.contains(" online ") and row.ends_with(" waiting"))
      expect not (is_waiting and board.contains(" free\n"))
    }
  })
}
