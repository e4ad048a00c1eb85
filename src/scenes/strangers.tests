// A vehicle in a bay that may not be the truck that was called to it.
import random
import server/scenarios { close, kill, set_disk_fault, wait, write_bytes }
import ./helpers {
  ask, brief_sync, call_taco, heard_by, join_line, load_taco, next_status, north, north_call, post,
  receive, report, report_at_once, send, sign_in, silence_north_a, start_again, status_of,
  sync_time, token_of, untimed, wait_for_disk, with_server,
}

with scenarios

// ## A driver with no signal

test "a van that comes and goes doesn't cost a driver with no signal their call" {
  with_server(() => {
    checked_in = call_taco()
    close("taco")
    call = sign_in("taco")
    close("taco")
    report(north, "OCCUPIED")
    wait(1s)
    board = sign_in("dana")
    expect board.contains("TRUCK taco 1 {checked_in} offline 0 called north ")
    expect board.contains("BAY north called taco\n")

    report(north, "EMPTY")
    expect heard_by("pho") == ""
    expect sign_in("taco") == call
  })
}

test "a driver who reconnects while a vehicle is in their bay is loading, and can give it back" {
  with_server(() => {
    checked_in = call_taco()
    close("taco")
    report(north, "OCCUPIED")
    wait(1s)
    expect untimed(sign_in("taco") + heard_by("taco"))
      == "OK truck taco\n{north_call}LOADING TIME north\n"
    expect send("taco", "BLOCKED north") == "OK\nWAITING {checked_in} 1\n"

    report(north, "EMPTY")
    expect heard_by("taco").starts_with("CALLED {checked_in} north ")
    expect untimed(heard_by("pho")) == "WAITING TIME 2\nWAITING TIME 1\n"
  })
}

// Leaves a vehicle in north, past the end of the call to taco, who has hung up. Returns taco's
// check-in time.
fn outstay_call() -> Text {
  checked_in = call_taco()
  close("taco")
  report(north, "OCCUPIED")
  wait(5s)
  board = sign_in("dana")
  expect board.contains("TRUCK taco 1 {checked_in} offline 0 called north ")
  expect board.contains("BAY north called taco\n")
  checked_in
}

test "a call to a driver with no signal lapses only once the vehicle in the bay has gone" {
  with_server(settings: ["--call-time", "3s"], () => {
    checked_in = outstay_call()
    report(north, "EMPTY")
    expect untimed(heard_by("pho")) == north_call
    expect heard_by("dana").contains("TRUCK taco 1 {checked_in} offline 1 waiting\n")
  })
}

test "a driver who reconnects after their call's end is loading if the vehicle is still there" {
  with_server(settings: ["--call-time", "3s"], () => {
    checked_in = outstay_call()
    expect (sign_in("taco") + heard_by("taco")).ends_with("LOADING {checked_in} north\n")
  })
}

test "a van is taken for a truck only until its device has been quiet for a minute" {
  with_server(settings: ["--stale-after", "5m"], () => {
    _ = call_taco()
    expect send("taco", "PING") == "OK\n"
    (quiet_for, stage) = each((58s, "loading"), (60s, "called"))
    wait(quiet_for)
    report(north, "OCCUPIED")
    wait(1s)
    expect sign_in("dana").contains("BAY north {stage} taco\n")
  })
}

// ## A silent sensor

test "a passer-by doesn't cost a truck its call while the other sensor is silent" {
  with_server(() => {
    _ = call_taco()
    silence_north_a("EMPTY")
    for sight in ["OCCUPIED", "EMPTY"] {
      report(["north/b"], sight)
      wait(1s)
    }

    expect sign_in("dana").contains("BAY north called taco\nALERT north silent north/a\n")
    report(north, "EMPTY")
    for name in ["taco", "pho"] { expect heard_by(name) == "" }
  })
}

test "a truck is loading once a silent sensor returns and sees it too" {
  with_server(settings: ["--call-time", each("5m", "10s")], () => {
    checked_in = call_taco()
    report(["north/b"], "OCCUPIED")
    silence_north_a("OCCUPIED")
    expect heard_by("taco") == ""
    report(["north/a"], "OCCUPIED")
    expect heard_by("taco") == "LOADING {checked_in} north\n"

    report(north, "EMPTY")
    expect heard_by("taco") == "OUT\n"
    expect untimed(heard_by("pho")) == north_call
  })
}

test "a bay that no truck has is shown as held, and not occupied, while a sensor is silent" {
  with_server(() => {
    _ = call_taco()
    for name in ["pho", "taco"] { _ = send(name, "LEAVE") }
    silence_north_a("EMPTY")
    report(["north/b"], "OCCUPIED")
    expect sign_in("dana").contains("BAY north held\n")
    report(["north/a"], "OCCUPIED")
    expect heard_by("dana") == "GONE ALERT north silent\nBAY north occupied\n"
  })
}

// ## A truck that's already loading

fn expect_visit_to_end() {
  report(north, "EMPTY")
  expect untimed(heard_by("pho")) == north_call
  expect heard_by("dana").contains("GONE TRUCK taco\n")
}

test "a truck that's loading stays so when it loses signal and a sensor goes silent" {
  with_server(() => {
    _ = load_taco()
    close("taco")
    silence_north_a("OCCUPIED")
    expect sign_in("dana").contains("BAY north loading taco\nALERT north silent north/a\n")
    expect_visit_to_end()
  })
}

test "a truck that's loading stays so after a crash, though it doesn't reconnect" {
  with_server(() => {
    _ = load_taco()
    kill()
    start_again()
    _ = sign_in("pho")
    report(north, "OCCUPIED")
    wait(1s)
    expect sign_in("dana").contains("BAY north loading taco\n")
    expect_visit_to_end()
  })
}

// ## A hang-up behind other lines

test "a van doesn't cost a driver their place who hung up while their command was being saved" {
  with_server(() => {
    checked_in = call_taco()
    _ = sign_in("gyro")
    set_disk_fault(:slow(sync_time))
    expect send("gyro", "CHECKIN") == ""
    expect send("taco", "CHECKIN") == ""
    close("taco")
    report(north, "OCCUPIED")
    set_disk_fault(:ok)
    wait_for_disk()
    report(north, "EMPTY")
    expect heard_by("pho") == ""
    expect sign_in("taco").starts_with("OK truck taco\nCALLED {checked_in} north ")
  })
}

test "a driver who stays connected is loading once their command has been saved" {
  with_server(() => {
    checked_in = call_taco()
    _ = sign_in("gyro")
    set_disk_fault(:slow(sync_time))
    for name in ["gyro", "taco"] { expect send(name, "CHECKIN") == "" }
    report(north, "OCCUPIED")
    wait_for_disk()
    expect receive("taco") == "OK\nLOADING {checked_in} north\n"
  })
}

// Taco's lines wait for gyro's save, which ends at about the time that a round is due.
test "a van doesn't cost a driver their call who sent several lines and then hung up" {
  with_server(sensors: north, () => {
    for name in ["taco", "gyro"] { _ = join_line(name) }
    _ = send("gyro", "PAUSE")
    for name in ["dana", "north/a", "north/b"] { _ = sign_in(name) }
    lines = each("CHECKIN\nCHECKIN\nCHECKIN", "CHECKIN\nPING\nPING")
    set_disk_fault(:slow(brief_sync))
    report_at_once("EMPTY")
    call = next_status("taco")  // This returns 100 ms after the call was heard.
    wait(1ms * each(80..110))
    simulate(only: [], () => {
      post("gyro", "RESUME")
      wait(30ms)
      post("taco", lines)
      wait(30ms)
      close("taco")
      wait(60ms)
      for sight in ["OCCUPIED", "EMPTY"] {
        report_at_once(sight)
        wait(1.5s)
      }
    })

    expect sign_in("taco") == "OK truck taco\n{call}" and untimed(call) == north_call
    expect not receive("dana").contains("loading")
  })
}

test "a driver who sends several lines and stays connected is loading once they're answered" {
  with_server(sensors: north, () => {
    checked_in = call_taco()
    set_disk_fault(:slow(brief_sync))
    post("taco", "CHECKIN\nPING\nPING")
    for name in north { post(name, "HELLO {token_of(name)}\nOCCUPIED") }
    expect heard_by("taco") == "OK\nOK\nOK\nLOADING {checked_in} north\n"
    report_at_once("EMPTY")
    expect heard_by("taco") == "OUT\n"
  })
}

test "whatever is being saved, a call outlasts a van that comes after a hang-up" (seed: u64) {
  with_server(settings: ["--stale-after", "10m"], () => {
    var rng = random.new(seed)
    _ = call_taco()
    for name in ["gyro", "north/a", "north/b"] { _ = sign_in(name) }
    close("taco")
    call = sign_in("taco")

    set_disk_fault(:slow([1ms, 700ms, 3s][rng.below(3)]), optional: true)
    for _ in 0..rng.below(6) {
      (name, line) = [
        ("gyro", "CHECKIN"),
        ("gyro", "LEAVE"),
        ("taco", "CHECKIN"),
        ("taco", "BLOCKED south"),
        ("taco", "PING"),
      ][rng.below(5)]
      _ = write_bytes(name, "{line}\n", 50ms)
    }

    close("taco")
    for sight in ["OCCUPIED", "EMPTY"] {
      wait(10ms * rng.below(600))
      for name in north { expect ask(name, sight) == "OK\n" }
    }

    set_disk_fault(:ok)
    wait_for_disk()
    expect sign_in("taco") == call
  })
}

test "whatever a driver sent, and however it's scheduled, a later van leaves their call" (
  seed: u64,
) {
  with_server(sensors: north, () => {
    var rng = random.new(seed), lines = ""
    _ = call_taco()
    for name in ["gyro", "north/a", "north/b"] { _ = sign_in(name) }
    call = status_of("taco")
    if rng.below(2) == 0 {
      close("taco")
      lines.add("HELLO {token_of("taco")}\n")
    }

    for _ in 0..rng.below(5) {
      line = ["PING", "CHECKIN", "RESUME", "BLOCKED south"][rng.below(4)]
      lines.add("{line}\n".repeat(1 + rng.below(if line == "PING" { 300 } else { 3 })))
    }

    lines.add(["", "PI"][rng.below(2)])
    set_disk_fault(:slow([1ms, brief_sync, 2s][rng.below(3)]), optional: true)
    (is_disk_busy, delays) = (rng.below(2) == 0, List.filled_by(3, _ => 1ms * rng.below(250)))
    simulate(only: [], () => {
      wait(delays[0])
      if is_disk_busy { post("gyro", "CHECKIN") }
      _ = write_bytes("taco", lines, 0s)
      wait(delays[1])
      close("taco")
      wait(delays[2])
      report_at_once("OCCUPIED")
      wait(5s)
    })

    report_at_once("EMPTY")
    wait(5s)
    expect sign_in("taco") == "OK truck taco\n{call}"
  })
}
