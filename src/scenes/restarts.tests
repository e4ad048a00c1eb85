// Starting again with another devices file, or on the data of an older build.
import time
import server/scenarios { close, move_clock, send_sigterm, start, wait, write_file }
import ../main
import ./helpers {
  board_row, call_taco, devices_file, dispatch, heard_by, join_line, load_taco, north, north_call,
  receive, report, send, sign_in, south, start_again, token_of, untimed, with_server,
}

with scenarios

// ## Changing the devices file

test "a restart without a bay withdraws the call to it" {
  with_server(() => {
    checked_in = call_taco()
    send_sigterm()
    write_file("devices", devices_file(south))
    start([])
    close("taco")
    wait(1s)
    expect sign_in("taco") == "OK truck taco\nWAITING {checked_in} 1\n"
  })
}

test "a truck that's loading at a bay that's gone from the file stays there until it leaves" {
  with_server(sensors: north, () => {
    checked_in = load_taco()
    send_sigterm()
    write_file("devices", devices_file(["south/a"]))
    start_again()
    report(["south/a"], "EMPTY")
    expect sign_in("taco") == "OK truck taco\nLOADING {checked_in} north\n"
    expect untimed(sign_in("pho") + heard_by("pho")).ends_with("CALLED TIME south TIME\n")
    board = sign_in("dana")
    expect board.contains("TRUCK taco 1 {checked_in} online 0 loading north\n")
    expect not board.contains("BAY north")

    expect send("taco", "PAUSE") == "ERR already-loading\n"
    expect send("taco", "LEAVE") == "OK\nOUT\n"
  })
}

// Restarts the server with another line for taco, or none.
fn restart_with_taco_as(role: Int?) {
  send_sigterm()
  line = if role is some(number) { "taco {number} {token_of("taco")}\n" } else { "" }
  write_file("devices", devices_file(north).replace("taco 1 {token_of("taco")}\n", line))
  start_again()
}

test "a truck whose name goes to a dispatcher is offline, and keeps its place" {
  with_server(sensors: north, () => {
    checked_in = join_line("taco")
    _ = join_line("pho")
    restart_with_taco_as(3)
    expect sign_in("taco").starts_with("OK dispatcher taco\n")
    _ = sign_in("pho")
    report(north, "EMPTY")
    call = heard_by("pho")
    expect untimed(call) == north_call
    expect sign_in("dana").contains("TRUCK taco 1 {checked_in} offline 0 waiting\n")

    restart_with_taco_as(1)
    expect sign_in("taco") == "OK truck taco\nWAITING {checked_in} 1\n"
    expect sign_in("pho") == "OK truck pho\n{call}"
  })
}

test "whatever its stage, a truck with a dispatcher's name fares like one that's gone from the file" {
  with_server(settings: ["--call-time", "20s", "--ignore-limit", "1"], sensors: north, () => {
    stage = each("waiting", "paused", "called", "loading")
    match stage {
      "called" => _ = call_taco()
      "loading" => _ = load_taco()
      else => for name in ["taco", "pho"] { _ = join_line(name) }
    }

    if stage == "paused" { _ = send("taco", "PAUSE") }
    role: Int? = each(none, 3)
    restart_with_taco_as(role)
    if role is not none { _ = sign_in("taco") }
    report(north, "OCCUPIED")
    wait(1s)
    expect board_row("taco").starts_with("offline 0 {stage}")

    report(north, "EMPTY")
    wait(20s)
    match stage {
      "called" => expect board_row("taco") == "offline 1 waiting"
      "loading" => expect not sign_in("dana").contains("TRUCK taco")
      else => expect board_row("taco").starts_with("offline 0 {stage}")
    }
  })
}

test "a truck that's gone from the file can be restored, and is passed over" {
  with_server(sensors: north, () => {
    (taco, pho) = (join_line("taco"), join_line("pho"))
    _ = sign_in("dana")
    _ = dispatch("REMOVE taco")
    restart_with_taco_as(none)
    close("dana")
    expect sign_in("taco") == "BYE bad-token\n"
    for name in ["pho", "dana"] { _ = sign_in(name) }
    expect dispatch("RESTORE taco") == "TRUCK taco 1 {taco} offline 0 waiting\n"
    expect receive("pho") == "WAITING {pho} 2\n"

    report(north, "EMPTY")
    expect heard_by("pho").starts_with("CALLED {pho} north ")
  })
}

// ## Older data

// Runs a scene on a copy of a data folder, with the clock set to shortly after it was saved.
fn with_older_data(folder: [(Str, [u8])], date: Str, scenario: fn()) {
  scenarios.run(main.main, autostart: false, () => {
    for (name, contents) in folder { write_file("data/{name}", contents) }
    write_file("devices", devices_file(["north/a", "south/a"]))
    move_clock((time.parse(date) else panic("not a time")) - Clock.now())
    start(["--listen", "127.0.0.1:8090", "--devices", "devices"])
    scenario()
  })
}

// The last build that had no pauses wrote this data folder, and was then killed.
const line_before_pauses = embed "../../test/line-before-pauses/"

test "a line that was saved before there were pauses opens as it was" {
  with_older_data(line_before_pauses, "2027-01-06T11:18:00Z", () => {
    expect sign_in("dana").starts_with("""
      OK dispatcher dana
      TRUCK taco 1 2027-01-06T11:17:29.200Z offline 0 loading north
      TRUCK pho 2 2027-01-06T11:17:29.600Z offline 3 called south 2027-01-06T11:17:39.369Z
      TRUCK gyro 3 2027-01-06T11:17:30.000Z offline 0 waiting
      BAY north loading taco
      """)

    // None of the three calls that pho had missed counts as ignored.
    _ = sign_in("pho")
    report(["south/a"], "EMPTY")
    expect untimed(heard_by("pho")) == "CALLED TIME south TIME\n"
    expect untimed(heard_by("dana")).contains("TRUCK pho 2 TIME online 4 called south TIME\n")
  })
}

// The last build that had no RESTORE wrote this one, after gyro had been removed.
const line_before_restore = embed "../../test/line-before-restore/"

test "a line that was saved before there was RESTORE opens as it was" {
  with_older_data(line_before_restore, "2027-01-06T13:55:00Z", () => {
    expect sign_in("dana").starts_with("""
      OK dispatcher dana
      TRUCK taco 1 2027-01-06T13:54:23.487Z offline 0 loading north
      TRUCK pho 2 2027-01-06T13:54:23.887Z offline 0 called south 2027-01-06T13:59:26.044Z
      TRUCK bao 4 2027-01-06T13:54:24.688Z offline 0 paused dispatcher
      BAY north loading taco
      """)

    expect send("dana", "RESTORE gyro") == "ERR nothing-to-restore\n"
  })
}
