// These tests run the real main on a simulated network, disk and clock.
import io
import random
import time
import server/scenarios {
  checkpoint, close, move_clock, run_command, send_sigterm, set_disk_fault, start, wait,
  write_bytes, write_file,
}
import ./scenes/helpers {
  ask, begin_slow_call, board_row, brief_sync, call_taco, devices_file, dispatch, heard_by,
  join_line, load_taco, north, north_call, post, receive, report, send, send_text, sign_in, south,
  start_again, sync_time, token_of, untimed, wait_for_disk, with_server,
}

with scenarios

// ## Connections

test "a shutdown doesn't wait for an idle device" {
  with_server(() => {
    _ = sign_in("taco")
    since = checkpoint()
    send_sigterm()
    expect since.exit_codes() == [0]
    expect checkpoint().at - since.at < 1000
    expect receive("taco") == "BYE shutdown\n"
  })
}

test "the server won't start with a mistake in the devices file" {
  scenarios.run(main, autostart: false, () => {
    for (file, problem) in [
      ("taco 4 {token_of("a")}\n", "role isn't 1, 2 or 3"),
      ("taco 1 {token_of("a")}\ntaco 3 {token_of("b")}\n", "has two roles"),
      ("north 2 {token_of("a")}\n", "isn't a name for a"),
      ("north/ 2 {token_of("a")}\n", "isn't a name for a"),
      ("north/a 1 {token_of("a")}\n", "isn't a name for a"),
      (List.filled_by(1001, i => "t{i} 1 {token_of("{i}")}\n").join(""), "over 1000 trucks"),
      (List.filled_by(1001, i => "b/{i} 2 {token_of("{i}")}\n").join(""), "over 1000 sensors"),
    ] {
      write_file("devices", file)
      result = run_command("--listen 127.0.0.1:8090 --devices devices")
      expect result.exit_code == 2
      expect result.stderr.contains(problem)
    }
  })
}

test "the server starts with the shortest times and the longest names, and no others" {
  scenarios.run(main, autostart: false, () => {
    name = "a".repeat(32)
    sensor = "{name}/{name}"
    write_file("devices", "{name} 1 {token_of(name)}\n{sensor} 2 {token_of(sensor)}\n")
    options = "--listen 127.0.0.1:8090 --devices devices"
    start("{options} --call-time 1s --stale-after 1s".words().map(word => "{word}"))
    expect sign_in(name) == "OK truck {name}\nOUT\n"
    expect sign_in(sensor) == "OK sensor {sensor}\n"
    send_sigterm()

    for option in ["--call-time", "--stale-after"] {
      result = run_command("{options} {option} 999ms")
      expect result.exit_code == 2 and result.stderr.contains(option)
    }

    for truck in ["{name}a", "Taco"] {
      write_file("devices", "{truck} 1 {token_of(truck)}\n")
      result = run_command(options)
      expect result.exit_code == 2 and result.stderr.contains("isn't a name for a")
    }
  })
}

test "the exit code says whether the data is in use, the port is taken or the data is damaged" {
  with_server(sensors: north, () => {
    _ = join_line("taco")
    expect run_command("--listen 127.0.0.1:8091 --devices devices").exit_code == 3
    expect run_command("--listen 127.0.0.1:8090 --devices devices --data other").exit_code == 1
    expect send("taco", "PING") == "OK\n"
    since = checkpoint()
    send_sigterm()
    expect since.exit_codes() == [0]

    for name in io.list_names("data") { write_file("data/{name}", "garbage\n") }
    expect run_command("--listen 127.0.0.1:8090 --devices devices").exit_code == 4
  })
}

// ## The line

test "a check-in that can't be saved isn't confirmed" {
  with_server(() => {
    _ = sign_in("taco")
    set_disk_fault(:full)
    expect send("taco", "CHECKIN") == "ERR try-later\n"
    set_disk_fault(:ok)
    expect untimed(send("taco", "CHECKIN")) == "OK\nWAITING TIME 1\n"
  })
}

// ## Calls

test "calls wait for a full disk, and then go on" {
  with_server(() => {
    _ = join_line("taco")
    set_disk_fault(:full)
    report(north, "EMPTY")
    expect heard_by("taco") == ""
    set_disk_fault(:ok)
    expect untimed(heard_by("taco")) == north_call
  })
}

// ## Loading

test "a restart without a bay withdraws the call to it" {
  with_server(() => {
    checked_in = call_taco()
    send_sigterm()
    write_file("devices", devices_file(south))
    start([])
    close("taco")
    wait(1s)
    expect sign_in("taco") == "OK truck taco\nWAITING {checked_in} 1\n"
  })
}

// ## Ignored calls

test "the server won't start with an ignore limit that isn't a whole number" {
  scenarios.run(main, autostart: false, files: [("devices", devices_file(north))], () => {
    for limit in ["-1", "1.5", "two", "2s", ""] {
      result = run_command("--listen 127.0.0.1:8090 --devices devices --ignore-limit={limit}")
      expect result.exit_code == 2
      expect result.stderr.contains("--ignore-limit")
    }
  })
}

// ## A slow disk

test "a call is made once a slow disk has saved it" {
  with_server(() => {
    checked_in = begin_slow_call(each(:idle_disk, :busy_disk))
    wait_for_disk()
    expect untimed(receive("taco")) == north_call
    expect sign_in("dana").contains("TRUCK taco 1 {checked_in} online 0 called north ")
  })
}

test "nobody is sent to a bay that a vehicle entered while the call was being saved" {
  with_server(() => {
    checked_in = begin_slow_call(each(:idle_disk, :busy_disk))
    report(north[..each(1, 2)], "OCCUPIED")
    wait_for_disk()
    for name in ["taco", "pho"] { expect receive(name) == "" }
    expect sign_in("dana").contains("TRUCK taco 1 {checked_in} online 0 waiting\n")

    // That vehicle wasn't taco, so its leaving doesn't end taco's turn.
    set_disk_fault(:ok)
    report(north, "EMPTY")
    expect untimed(heard_by("taco")) == north_call
  })
}

test "nobody is sent to a bay whose reports went stale while the call was being saved" {
  with_server(settings: ["--stale-after", "4s"], () => {
    _ = begin_slow_call(each(:idle_disk, :busy_disk))
    wait_for_disk()
    expect receive("taco") == ""
  })
}

test "a call that ends while it's being saved isn't announced, and doesn't count as missed" {
  with_server(settings: ["--call-time", "4s"], () => {
    checked_in = begin_slow_call(:idle_disk)
    set_disk_fault(:ok)
    wait(sync_time)
    expect untimed(receive("taco")) == north_call
    expect sign_in("dana").contains("TRUCK taco 1 {checked_in} online 0 called north ")
  })
}

test "a truck that hangs up while its call is being saved is passed over, and keeps its place" {
  with_server(() => {
    checked_in = begin_slow_call(each(:idle_disk, :busy_disk))
    close("taco")
    wait_for_disk()
    expect untimed(receive("pho")) == north_call
    expect sign_in("dana").contains("TRUCK taco 1 {checked_in} offline 0 waiting\n")
  })
}

test "a truck that reconnects while a later truck's call is being saved gets the bay" {
  with_server(() => {
    checked_in = join_line("taco")
    close("taco")
    _ = join_line("pho")
    set_disk_fault(:slow(sync_time))
    report(north, "EMPTY")
    wait(1s)
    expect sign_in("taco") == "OK truck taco\nWAITING {checked_in} 1\n"
    wait_for_disk()
    expect untimed(receive("taco")) == north_call
    expect untimed(receive("pho")) == "WAITING TIME 1\n"
  })
}

test "a call that was heard stands, whatever happens while another is being saved" {
  with_server(() => {
    _ = call_taco()
    set_disk_fault(:slow(sync_time))
    report(south, "EMPTY")
    wait(1s)
    close("taco")
    report(["north/a", "south/a"], "OCCUPIED")
    wait_for_disk()
    expect untimed(sign_in("taco")) == "OK truck taco\n{north_call}"
    expect receive("pho") == ""
  })
}

test "a call that can't be taken back on a full disk still isn't heard" {
  with_server(() => {
    _ = begin_slow_call(:idle_disk)
    report(north, "OCCUPIED")
    set_disk_fault(:full)
    wait_for_disk()
    expect receive("taco") == ""
    set_disk_fault(:ok)
    expect heard_by("taco") == ""
    report(north, "EMPTY")
    expect untimed(heard_by("taco")) == north_call
  })
}

test "a driver who reconnects and checks in at once hears their call, though the disk is busy" {
  with_server(() => {
    _ = call_taco()
    close("taco")
    _ = sign_in("gyro")
    set_disk_fault(:slow(sync_time))
    expect send("gyro", "CHECKIN") == ""
    expect untimed(send("taco", "HELLO {token_of("taco")}\nCHECKIN"))
      == "OK truck taco\n{north_call}"
  })
}

test "a pause or its end that can't be saved isn't confirmed, and doesn't count" {
  with_server(() => {
    checked_in = call_taco()
    _ = sign_in("dana")
    (name, truck, reason) = each(("taco", "", "driver"), ("dana", " taco", "dispatcher"))
    for (command, status) in [
      ("PAUSE", "PAUSED {checked_in} 1 {reason}\n"),
      ("RESUME", "WAITING {checked_in} 1\n"),
    ] {
      set_disk_fault(:full)
      expect send(name, "{command}{truck}") == "ERR try-later\n"
      set_disk_fault(:ok)
      for device in ["taco", "dana"] { expect heard_by(device) == "" }

      heard = send(name, "{command}{truck}") + heard_by("taco")
      expect heard.starts_with("OK\n") and heard.ends_with(status)
      _ = heard_by("dana")
    }
  })
}

// ## Shutting down

test "a shutdown doesn't give a bay to the truck that it's slowest to hang up on" {
  with_server(sensors: ["north/a"], () => {
    for name in ["taco", "pho"] { _ = join_line(name) }
    _ = sign_in("north/a")
    _ = send_text("pho", "PI")  // The shutdown waits for the rest of this line.
    _ = write_bytes("north/a", "EMPTY\n", 1ms)
    send_sigterm()
    start_again()
    expect not sign_in("pho").contains("CALLED")
  })
}

test "a call that nobody heard doesn't outlast a shutdown" {
  with_server(() => {
    checked_in = begin_slow_call(:idle_disk)
    report(north, "OCCUPIED")
    send_sigterm()
    start_again()
    expect sign_in("taco") == "OK truck taco\nWAITING {checked_in} 1\n"
  })
}

test "whenever a shutdown begins, just the calls that were heard stand after it" (seed: u64) {
  with_server(sensors: ["north/a"], () => {
    var rng = random.new(seed)
    for name in ["taco", "pho"] { _ = join_line(name) }
    _ = sign_in("north/a")
    for name in ["taco", "pho"] {
      if rng.below(2) == 0 { _ = send_text(name, "PI") }
    }

    set_disk_fault(:slow([1ms, 300ms, 2s][rng.below(3)]), optional: true)
    for sight in ["EMPTY", "OCCUPIED"][..1 + rng.below(2)] {
      _ = write_bytes("north/a", "{sight}\n", 1ms)
      wait(10ms * rng.below([30, 300][rng.below(2)]))
    }

    send_sigterm()
    was_called = receive("taco").contains("CALLED")
    start_again()
    expect sign_in("taco").contains("WAITING") == not was_called
    expect sign_in("pho").contains("WAITING")
  })
}

// ## Changing the devices file

test "a truck that's loading at a bay that's gone from the file stays there until it leaves" {
  with_server(sensors: north, () => {
    checked_in = load_taco()
    send_sigterm()
    write_file("devices", devices_file(["south/a"]))
    start_again()
    report(["south/a"], "EMPTY")
    expect sign_in("taco") == "OK truck taco\nLOADING {checked_in} north\n"
    expect untimed(sign_in("pho") + heard_by("pho")).ends_with("CALLED TIME south TIME\n")
    board = sign_in("dana")
    expect board.contains("TRUCK taco 1 {checked_in} online 0 loading north\n")
    expect not board.contains("BAY north")

    expect send("taco", "PAUSE") == "ERR already-loading\n"
    expect send("taco", "LEAVE") == "OK\nOUT\n"
  })
}

// Restarts the server with another line for taco, or none.
fn restart_with_taco_as(role: Int?) {
  send_sigterm()
  line = if role is some(number) { "taco {number} {token_of("taco")}\n" } else { "" }
  write_file("devices", devices_file(north).replace("taco 1 {token_of("taco")}\n", line))
  start_again()
}

test "a truck whose name goes to a dispatcher is offline, and keeps its place" {
  with_server(sensors: north, () => {
    checked_in = join_line("taco")
    _ = join_line("pho")
    restart_with_taco_as(3)
    expect sign_in("taco").starts_with("OK dispatcher taco\n")
    _ = sign_in("pho")
    report(north, "EMPTY")
    call = heard_by("pho")
    expect untimed(call) == north_call
    expect sign_in("dana").contains("TRUCK taco 1 {checked_in} offline 0 waiting\n")

    restart_with_taco_as(1)
    expect sign_in("taco") == "OK truck taco\nWAITING {checked_in} 1\n"
    expect sign_in("pho") == "OK truck pho\n{call}"
  })
}

test "whatever its stage, a truck with a dispatcher's name fares like one that's gone from the file" {
  with_server(settings: ["--call-time", "20s", "--ignore-limit", "1"], sensors: north, () => {
    stage = each("waiting", "paused", "called", "loading")
    match stage {
      "called" => _ = call_taco()
      "loading" => _ = load_taco()
      else => for name in ["taco", "pho"] { _ = join_line(name) }
    }

    if stage == "paused" { _ = send("taco", "PAUSE") }
    role: Int? = each(none, 3)
    restart_with_taco_as(role)
    if role is not none { _ = sign_in("taco") }
    report(north, "OCCUPIED")
    wait(1s)
    expect board_row("taco").starts_with("offline 0 {stage}")

    report(north, "EMPTY")
    wait(20s)
    match stage {
      "called" => expect board_row("taco") == "offline 1 waiting"
      "loading" => expect not sign_in("dana").contains("TRUCK taco")
      else => expect board_row("taco").starts_with("offline 0 {stage}")
    }
  })
}

test "a truck that's gone from the file can be restored, and is passed over" {
  with_server(sensors: north, () => {
    (taco, pho) = (join_line("taco"), join_line("pho"))
    _ = sign_in("dana")
    _ = dispatch("REMOVE taco")
    restart_with_taco_as(none)
    close("dana")
    expect sign_in("taco") == "BYE bad-token\n"
    for name in ["pho", "dana"] { _ = sign_in(name) }
    expect dispatch("RESTORE taco") == "TRUCK taco 1 {taco} offline 0 waiting\n"
    expect receive("pho") == "WAITING {pho} 2\n"

    report(north, "EMPTY")
    expect heard_by("pho").starts_with("CALLED {pho} north ")
  })
}

// ## Older data

// Runs a scene on a copy of a data folder, with the clock set to shortly after it was saved.
fn with_older_data(folder: [(Str, [u8])], date: Str, scenario: fn()) {
  scenarios.run(main, autostart: false, () => {
    for (name, contents) in folder { write_file("data/{name}", contents) }
    write_file("devices", devices_file(["north/a", "south/a"]))
    move_clock((time.parse(date) else panic("not a time")) - Clock.now())
    start(["--listen", "127.0.0.1:8090", "--devices", "devices"])
    scenario()
  })
}

// The last build that had no pauses wrote this data folder, and was then killed.
const line_before_pauses = embed "../test/line-before-pauses/"

test "a line that was saved before there were pauses opens as it was" {
  with_older_data(line_before_pauses, "2027-01-06T11:18:00Z", () => {
    expect sign_in("dana").starts_with("""
      OK dispatcher dana
      TRUCK taco 1 2027-01-06T11:17:29.200Z offline 0 loading north
      TRUCK pho 2 2027-01-06T11:17:29.600Z offline 3 called south 2027-01-06T11:17:39.369Z
      TRUCK gyro 3 2027-01-06T11:17:30.000Z offline 0 waiting
      BAY north loading taco
      """)

    // None of the three calls that pho had missed counts as ignored.
    _ = sign_in("pho")
    report(["south/a"], "EMPTY")
    expect untimed(heard_by("pho")) == "CALLED TIME south TIME\n"
    expect untimed(heard_by("dana")).contains("TRUCK pho 2 TIME online 4 called south TIME\n")
  })
}

// The last build that had no RESTORE wrote this one, after gyro had been removed.
const line_before_restore = embed "../test/line-before-restore/"

test "a line that was saved before there was RESTORE opens as it was" {
  with_older_data(line_before_restore, "2027-01-06T13:55:00Z", () => {
    expect sign_in("dana").starts_with("""
      OK dispatcher dana
      TRUCK taco 1 2027-01-06T13:54:23.487Z offline 0 loading north
      TRUCK pho 2 2027-01-06T13:54:23.887Z offline 0 called south 2027-01-06T13:59:26.044Z
      TRUCK bao 4 2027-01-06T13:54:24.688Z offline 0 paused dispatcher
      BAY north loading taco
      """)

    expect send("dana", "RESTORE gyro") == "ERR nothing-to-restore\n"
  })
}

// ## A random morning

const morning_trucks = ["taco", "pho", "gyro"]
const morning_sensors = ["north/a", "north/b", "north/c", "south/a"]

// What the devices have said and heard, which is all that this test knows of the server.
data Morning {
  reports: List<(Text, Text)> = [],   // Each sensor's name and what it said, oldest first.
  statuses: Map<Text, Text> = Map(),  // The last that each connected driver was sent.
  board: Map<Text, Text> = Map(),     // The dispatcher's rows, by their subjects.
}

// A pause can outlast the 10 s that a connection has for its HELLO, and then a driver tries again.
fn sign_in_patiently(name: Str) -> Text {
  loop {
    start = Clock.monotonic()
    reply = ask(name, "HELLO {token_of(name)}")
    if reply.starts_with("OK") { return reply }
    expect reply == "BYE quiet\n" and Clock.monotonic() - start >= 10s
  }
}

fn Morning.is_clear(self, bay: Str) -> Bool {
  reports = @reports.filter(((name, _)) => name.starts_with(bay))
  start = reports.find_last_where(((_, sight)) => sight == "OCCUPIED").map(at => at + 1) else 0
  morning_sensors.all(name => not name.starts_with(bay) or reports[start..].any(it => it.0 == name))
}

// Pass none for the sensors that have said nothing.
fn Morning.sensors_saying(self, bay: Str, sight: Text?) -> List<Str> {
  morning_sensors.filter(name => {
    name.starts_with(bay) and @reports.last_where(it => it.0 == name)?.1 == sight
  })
}

fn Morning.expect_alerts(self, bay: Str) {
  expect (@board.get("ALERT {bay} silent") else "") == @sensors_saying(bay, none).join(" ")
  (occupied, empty) = (@sensors_saying(bay, "OCCUPIED"), @sensors_saying(bay, "EMPTY"))
  if occupied.is_empty() or empty.is_empty() {
    expect not @board.has("ALERT {bay} disagree")
  } else {
    expect @board.get("ALERT {bay} disagree")
      == "occupied={occupied.join(",")} empty={empty.join(",")}"
  }
}

fn Morning.update_board(edit self, text: Str) {
  for line in text.lines() {
    if line.strip_prefix("GONE ") is some(subject) {
      expect @board.swap_remove(subject) is not none
    } else if line.starts_with("ERR") {
      expect line is "ERR not-in-line" | "ERR already-loading" | "ERR nothing-to-restore"
    } else if not line.starts_with("OK") {
      words = line.words().list()
      size = if words[0] == "ALERT" { 3 } else { 2 }
      @board[words[..size].join(" ")] = words[size..].join(" ")
    }
  }
}

// Sends a driver's line without waiting for it to be saved. Returns the bays that the driver has
// since been called to.
fn Morning.drive(edit self, name: Str, line: Str) -> List<Text> {
  @hear(name, write_bytes(name, "{line}\n", 50ms).bytes().utf8_lossy())
}

fn Morning.hear(edit self, name: Str, text: Str) -> List<Text> {
  var bays = List<Text>()
  for heard in text.lines() {
    if heard.starts_with("OK") or heard.starts_with("ERR") { continue }
    if heard.words().list() is ["CALLED", _, bay, _] { bays.push(bay) }
    @statuses[name] = heard
  }

  bays
}

// Does one thing at random, and returns the bays that a driver was called to meanwhile.
fn Morning.act(edit self, edit rng: random.Rng) -> List<Text> {
  truck = morning_trucks[rng.below(3)]
  match rng.below(17) {
    0 => set_disk_fault(if rng.below(3) == 0 { :ok } else { :slow(3s) }, optional: true)
    1..=7 if not @statuses.has(truck) => _ = @hear(truck, sign_in_patiently(truck))
    1 => {
      close(truck)
      @statuses.swap_remove(truck)
    }
    2..=4 => return @drive(truck, "CHECKIN")
    5 => return @drive(truck, ["LEAVE", "BLOCKED north", "BLOCKED south"][rng.below(3)])
    6 | 7 => return @drive(truck, ["PAUSE", "RESUME", "RESUME"][rng.below(3)])
    8 => @update_board(ask("dana", "{["PAUSE", "RESUME", "RESUME"][rng.below(3)]} {truck}"))
    9 | 10 => {
      if rng.below(2) == 0 { @update_board(ask("dana", "REMOVE {truck}")) }
      @update_board(ask("dana", "RESTORE {truck}"))
    }
    else => {
      (sensor, sight) =
        (morning_sensors[rng.below(4)], ["OCCUPIED", "EMPTY", "EMPTY"][rng.below(3)])
      expect ask(sensor, sight) == "OK\n"
      @reports.push((sensor, sight))
    }
  }

  []
}

// Once the disk has caught up, the drivers and the dispatcher all have the same picture, and in it
// no clear bay is idle while a truck that's connected and not paused waits.
fn Morning.expect_settled(self) {
  var newcomer = Morning {}
  newcomer.update_board(ask("second screen", "HELLO {token_of("dana")}"))
  expect newcomer.board == @board

  for name, status in @statuses {
    row = @board.get("TRUCK {name}") else {
      expect status == "OUT"
      continue
    }

    [_, checked_in, "online", _, stage, ..] = row.words().list() else panic("{name} is offline")
    expect status.starts_with("{stage.upper_ascii()} {checked_in} ")
    if stage == "paused" { expect status.words().last() == row.words().last() }
    for bay in ["north", "south"] {
      holder = @board["BAY {bay}"].words().get(1)
      expect status.contains(bay) == (holder == name)
      if stage == "waiting" and @is_clear(bay) { expect holder is not none }
    }
  }
}

test "on a random morning with a slow disk, every call and alert fits the reports" (seed: u64) {
  with_server(settings: ["--stale-after", "10m"], sensors: morning_sensors, () => {
    var rng = random.new(seed), morning = Morning {}
    for name in morning_sensors { _ = sign_in(name) }
    morning.update_board(sign_in("dana"))
    for step in 0..100 {
      before = copy morning
      var called_to = List<Text>()
      if step < 90 { called_to = morning.act(edit rng) } else { set_disk_fault(:ok) }
      wait(1s)
      for name in morning.statuses.keys() { called_to.append(morning.drive(name, "PING")) }
      morning.update_board(ask("dana", "PING"))

      // A call may have been on its way when this step's report was made.
      for bay in called_to { expect before.is_clear(bay) or morning.is_clear(bay) }
      for bay in ["north", "south"] { morning.expect_alerts(bay) }
    }

    morning.expect_settled()
  })
}

// Here things happen faster than they're saved, and each flurry ends with the bays empty.
test "after any flurry, the board has no free bay while it has a truck online and waiting" (
  seed: u64,
) {
  with_server(settings: ["--stale-after", "10m"], () => {
    var rng = random.new(seed)
    trucks = morning_trucks[..1 + rng.below(3)]
    sensors = (north[..] + south)[..2 + 2 * rng.below(2)]
    for name in trucks { _ = join_line(name) }
    for name in sensors + ["dana"] { _ = sign_in(name) }
    for name in sensors { post(name, "EMPTY") }
    set_disk_fault(:slow([1ms, 100ms, brief_sync][rng.below(3)]), optional: true)
    for _ in 0..8 {
      for _ in 0..1 + rng.below(2) {
        truck = trucks[rng.below(trucks.size)]
        match rng.below(4) {
          0 | 1 => post("dana", "REMOVE {truck}\nRESTORE {truck}")
          2 => post(truck, ["CHECKIN", "PAUSE\nRESUME", "BLOCKED north"][rng.below(3)])
          else => {
            close(truck)
            wait(1ms * rng.below(400))
            post(truck, "HELLO {token_of(truck)}")
          }
        }

        // Someone walks past a sensor.
        wait(1ms * rng.below(1000))
        post(sensors[rng.below(sensors.size)], "OCCUPIED")
        wait(1ms * rng.below(400))
        for name in sensors { post(name, "EMPTY") }
      }

      for name in trucks { post(name, "PING") }
      wait(5s)
      close("dana")
      board = sign_in("dana")
      is_waiting = board.lines().any(row => row.contains(" online ") and row.ends_with(" waiting"))
      expect not (is_waiting and board.contains(" free\n"))
    }
  })
}
