// The helpers that more than one file of scenes uses. A scene runs the real main on a simulated
// network, disk and clock.
import time
import server/scenarios { close, set_disk_fault, start, wait, write_bytes, write_bytes_until }
import ../main

// ## The server

pub const north = ["north/a", "north/b"]
pub const south = ["south/a", "south/b"]

pub fn token_of(name: Str) -> Text { "secret-token-of-{name}" }

pub fn devices_file(sensors: [Str]) -> Text {
  var file = "dana 3 {token_of("dana")}\ndora 3 {token_of("dora")}\n"
  for name in ["taco", "pho", "gyro"] { file.add("{name} 1 {token_of(name)}\n") }
  for name in sensors { file.add("{name} 2 {token_of(name)}\n") }
  file
}

// The server has three trucks, dispatchers called dana and dora, and usually two bays with two
// sensors each.
pub fn with_server(
  settings: [Str] = [],
  sensors: [Str] = ["north/a", "north/b", "south/a", "south/b"],
  scenario: fn(),
) {
  scenarios.run(
    main.main,
    settings: ["--listen", "127.0.0.1:8090", "--devices", "devices"] + settings,
    files: [("devices", devices_file(sensors))],
    scenario,
  )
}

// Starts a server that has stopped, on a disk that works. Taco and pho have to sign in again.
pub fn start_again() {
  set_disk_fault(:ok)
  start([])
  for name in ["taco", "pho"] { close(name) }
}

// ## Sending a line

// Each of these takes the name of a connection, which opens at its first use and stays open. Choose
// by how long the test has to wait:
// - `send` is the usual one. It returns what arrives within a second, so that's "" on a slow disk.
// - `send_text` is the same without the newline, for part of a line or an odd ending.
// - `ask` waits for the reply, however slow the disk is.
// - `ask_promptly` waits for an OK, for a test that counts milliseconds from it.
// - `post` doesn't wait, for lines that race with something else.
// - `dispatch` is for a command of dana's that has to succeed. It returns the board's news.

pub fn send(connection: Str, line: Str) -> Text { send_text(connection, "{line}\n") }

pub fn send_text(connection: Str, text: Str) -> Text {
  write_bytes(connection, text, 1s).bytes().utf8_lossy()
}

// The store may pause the whole server for several slow syncs, so this allows for that.
pub fn ask(connection: Str, line: Str) -> Text {
  reply = write_bytes_until(connection, "{line}\n", 30s, so_far => {
    so_far.bytes().contains("OK") or so_far.bytes().contains("ERR")
  })

  reply.bytes().utf8_lossy()
}

// This returns as the OK arrives, where the others return 100 ms later.
pub fn ask_promptly(connection: Str, line: Str) {
  post(connection, line)
  while not write_bytes(connection, "", 0s).bytes().contains("OK\n") { wait(5ms) }
}

// This drops any news that had already arrived.
pub fn post(connection: Str, lines: Str) { _ = write_bytes(connection, "{lines}\n", 0s) }

// Dana has to be signed in. This drops any news that she had already been sent.
pub fn dispatch(line: Str) -> Text {
  _ = receive("dana")
  heard = send("dana", line) + heard_by("dana")
  expect heard.starts_with("OK\n")
  heard.trim_prefix("OK\n")
}

// ## Listening

// Returns what has arrived, or else the first burst that arrives within a second.
pub fn receive(connection: Str) -> Text { send_text(connection, "") }

// Returns all that arrives within the next second, even if it comes in several bursts.
pub fn heard_by(connection: Str) -> Text {
  wait(1s)
  receive(connection)
}

// Returns a driver's next status, which may be a call's length away.
pub fn next_status(name: Str) -> Text {
  write_bytes_until(name, "", 10s, so_far => so_far.bytes().ends_with("\n")).bytes().utf8_lossy()
}

// Reconnects a driver, and returns the status that they're sent.
pub fn status_of(name: Str) -> Text {
  close(name)
  sign_in(name).trim_prefix("OK truck {name}\n")
}

// Returns the signal, the missed calls and the stage that the board has for a truck.
pub fn board_row(name: Str) -> Text {
  board = ask("dana", "HELLO {token_of("dana")}")
  close("dana")
  row = untimed(board).lines().first_where(line => line.starts_with("TRUCK {name} "))
    else panic("{name} isn't on the board")
  row.words().list()[4..].join(" ")
}

// ## What devices are sent

pub const north_call = "CALLED TIME north TIME\n"

// The end of a dispatcher's board, before any sensor has reported.
pub const silent_bays = """
  BAY north held
  ALERT north silent north/a north/b
  BAY south held
  ALERT south silent south/a south/b

  """

// Replaces each time in the text with TIME.
pub fn untimed(text: Str) -> Text {
  text.lines()
    .map(line => {
      words: List<Text> = line.words().map(word => if is_time(word) { "TIME" } else { word })
      "{words.join(" ")}\n"
    })
    .join("")
}

fn is_time(word: Str) -> Bool { time.parse(word) is not none }

// ## What devices do

// Signs a device in, on a connection that has the device's name.
pub fn sign_in(name: Str) -> Text { send(name, "HELLO {token_of(name)}") }

// Signs a truck in and puts it in line. Returns its check-in time.
pub fn join_line(name: Str) -> Text {
  _ = sign_in(name)
  ["OK", "WAITING", checked_in, ..] =
    send(name, "CHECKIN").words().list() else panic("{name} wasn't put in line")
  checked_in
}

// Each of these sensors connects, reports and hangs up.
pub fn report(sensors: [Str], sight: Str) {
  for name in sensors {
    expect send_text(name, "HELLO {token_of(name)}\n{sight}\n") == "OK sensor {name}\nOK\n"
    close(name)
  }
}

// North's sensors, which are signed in, both report at the same moment.
pub fn report_at_once(sight: Str) {
  for name in north { post(name, sight) }
}

// Lets north/a's report go stale, while north/b goes on reporting this sight.
pub fn silence_north_a(sight: Str) {
  for _ in 0..3 {
    wait(10s)
    report(["north/b"], sight)
  }
}

// ## Openings

// Leaves taco called to north and pho waiting, with nothing unread. Returns taco's check-in time.
pub fn call_taco() -> Text {
  checked_in = join_line("taco")
  _ = join_line("pho")
  report(north, "EMPTY")
  for name in ["taco", "pho"] { _ = heard_by(name) }
  checked_in
}

// The same, but taco has pulled in.
pub fn load_taco() -> Text {
  checked_in = call_taco()
  report(north, "OCCUPIED")
  expect heard_by("taco") == "LOADING {checked_in} north\n"
  checked_in
}

// Leaves taco called to north, and pho and gyro waiting in that order, with nothing unread. Returns
// their check-in times.
pub fn line_up_three() -> (Text, Text, Text) {
  times = (join_line("taco"), join_line("pho"), join_line("gyro"))
  report(north, "EMPTY")
  wait(500ms)
  expect untimed(receive("taco")) == north_call
  expect untimed(receive("pho")) == "WAITING TIME 1\n"
  expect untimed(receive("gyro")) == "WAITING TIME 2\n"
  times
}

// ## A slow disk

pub const sync_time = 5s
pub const brief_sync = 300ms

pub fn wait_for_disk() { wait(sync_time * 4) }

// On a busy disk, a save has to wait for another one first.
pub type DiskLoad = idle_disk | busy_disk

// Leaves taco and pho in line, and a call for taco to north on its way to a slow disk.
pub fn begin_slow_call(load: DiskLoad) -> Text {
  checked_in = join_line("taco")
  _ = join_line("pho")
  _ = sign_in("gyro")
  set_disk_fault(:slow(sync_time))
  if load is :busy_disk { expect send("gyro", "CHECKIN") == "" }
  report(north, "EMPTY")
  expect heard_by("taco") == ""
  checked_in
}
