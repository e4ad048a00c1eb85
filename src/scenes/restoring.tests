// Putting a truck back in line. restored_calls.tests has what becomes of its call.
import tasks
import server/scenarios { close, kill, move_clock, power_loss, start }
import ./helpers {
  call_taco, dispatch, heard_by, join_line, line_up_three, load_taco, north, north_call, receive,
  report, send, sign_in, untimed, with_server,
}

with scenarios

test "a dispatcher can put a removed truck back in its place, and nobody else can" {
  with_server(sensors: north, () => {
    (_, pho, gyro) = line_up_three()
    board = sign_in("dana")
    expect dispatch("REMOVE pho") == "GONE TRUCK pho\n"
    expect receive("pho") == "OUT\n"
    expect receive("gyro") == "WAITING {gyro} 1\n"

    expect dispatch("RESTORE pho") == "TRUCK pho 2 {pho} online 0 waiting\n"
    expect receive("pho") == "WAITING {pho} 1\n"
    expect receive("gyro") == "WAITING {gyro} 2\n"
    for name in ["pho", "nobody"] {
      expect send("dana", "RESTORE {name}") == "ERR nothing-to-restore\n"
    }

    close("dana")
    expect sign_in("dana") == board
    expect send("gyro", "RESTORE pho") == "BYE bad-command\n"
  })
}

test "a truck that left while paused is restored so, after a crash and with no signal" {
  with_server(sensors: north, () => {
    (_, pho, _) = line_up_three()
    _ = sign_in("dana")
    _ = dispatch("PAUSE pho")
    expect send("pho", "LEAVE").ends_with("OK\nOUT\n")
    close("pho")

    if each(false, true) { power_loss() } else { kill() }
    start([])
    for name in ["taco", "gyro", "dana"] { close(name) }
    for name in ["taco", "gyro", "dana"] { _ = sign_in(name) }
    expect dispatch("RESTORE pho") == "TRUCK pho 2 {pho} offline 0 paused dispatcher\n"
    expect sign_in("pho") == "OK truck pho\nPAUSED {pho} 1 dispatcher\n"
    expect send("pho", "RESUME") == "ERR ask-dispatcher\n"
  })
}

test "a truck that was removed while loading goes on with its visit" {
  with_server(sensors: north, () => {
    (taco, _, _) = line_up_three()
    report(north, "OCCUPIED")
    expect heard_by("taco") == "LOADING {taco} north\n"
    _ = sign_in("dana")
    expect dispatch("REMOVE taco") == "GONE TRUCK taco\nBAY north occupied\n"
    expect dispatch("RESTORE taco")
      == "TRUCK taco 1 {taco} online 0 loading north\nBAY north loading taco\n"
    expect receive("taco") == "OUT\nLOADING {taco} north\n"

    report(north, "EMPTY")
    expect heard_by("taco") == "OUT\n"
    expect untimed(heard_by("pho")) == north_call
  })
}

test "a truck whose visit has ended comes back waiting" {
  with_server(sensors: north, () => {
    (taco, pho, _) = line_up_three()
    for name in ["pho", "gyro"] { _ = send(name, "PAUSE") }
    for (sight, status) in [("OCCUPIED", "LOADING TIME north\n"), ("EMPTY", "OUT\n")] {
      report(north, sight)
      expect untimed(heard_by("taco")) == status
    }

    report(north, "OCCUPIED")
    expect send("pho", "RESUME") == "OK\nWAITING {pho} 1\n"
    _ = sign_in("dana")
    expect dispatch("RESTORE taco") == "TRUCK taco 1 {taco} online 0 waiting\n"
    expect receive("taco") == "WAITING {taco} 1\n"
    expect receive("pho") == "WAITING {pho} 2\n"
    report(north, "EMPTY")
    expect untimed(heard_by("taco")) == north_call
  })
}

test "a driver who checks in again gives up their old place for good" {
  with_server(sensors: north, () => {
    (_, first, _) = line_up_three()
    _ = send("pho", "LEAVE")
    ["OK", "WAITING", second, "2"] = send("pho", "CHECKIN").words().list() else panic("not last")
    expect second != first
    row = "TRUCK pho 4 {second} online 0 waiting\n"
    expect sign_in("dana").contains(row)
    expect send("dana", "RESTORE pho") == "ERR nothing-to-restore\n"
    _ = dispatch("REMOVE pho")
    expect dispatch("RESTORE pho") == row
    expect receive("pho") == "OUT\nWAITING {second} 2\n"
  })
}

test "a restored truck waits if its bay has gone to another" {
  with_server(sensors: north, () => {
    checked_in = if each(false, true) { load_taco() } else { call_taco() }
    _ = send("taco", "LEAVE")
    report(north, "EMPTY")
    expect untimed(heard_by("pho")) == north_call
    if each(false, true) {
      report(north, "OCCUPIED")
      expect untimed(heard_by("pho")) == "LOADING TIME north\n"
    }

    _ = sign_in("dana")
    expect dispatch("RESTORE taco") == "TRUCK taco 1 {checked_in} online 0 waiting\n"
    expect receive("taco") == "WAITING {checked_in} 1\n"
    expect receive("pho") == ""
  })
}

test "a visit that's restored after its bay has cleared ends at once, and that can be undone too" {
  with_server(sensors: north, () => {
    checked_in = load_taco()
    for name in ["pho", "taco"] { _ = send(name, "LEAVE") }
    report(north, "EMPTY")
    _ = sign_in("dana")
    _ = dispatch("RESTORE taco")
    expect receive("taco") == "LOADING {checked_in} north\nOUT\n"
    _ = dispatch("RESTORE taco")
    expect untimed(receive("taco")) == "WAITING TIME 1\n{north_call}"
  })
}

test "a truck can be restored a year later" {
  with_server(() => {
    checked_in = join_line("taco")
    _ = send("taco", "LEAVE")
    move_clock(24h * 365)
    _ = sign_in("dana")
    expect dispatch("RESTORE taco") == "TRUCK taco 1 {checked_in} online 0 waiting\n"
  })
}

test "a truck that's restored as it and another check in has one place, and a ticket of its own" {
  with_server(() => {
    checked_in = join_line("taco")
    _ = send("taco", "LEAVE")
    for name in ["pho", "dana"] { _ = sign_in(name) }
    lines = [("dana", "RESTORE taco"), ("taco", "CHECKIN"), ("pho", "CHECKIN")]
    replies = simulate(only: [], () => tasks.map(lines, ((name, line)) => send(name, line)))

    close("dana")
    rows = sign_in("dana").lines().filter(row => row.starts_with("TRUCK "))
    tickets = rows.map(row => row.words().list()[2]).join(" ")
    if replies[0].contains("ERR nothing-to-restore\n") {
      expect tickets == "2 3"
    } else {
      expect tickets == "1 2" and rows[0] == "TRUCK taco 1 {checked_in} online 0 waiting"
    }
  })
}
