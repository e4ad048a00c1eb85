// Pausing and resuming a truck, by a command or for ignoring its calls.
import tasks
import server/scenarios { close, kill, power_loss, set_disk_fault, start, wait }
import ./helpers {
  begin_slow_call, board_row, call_taco, heard_by, join_line, line_up_three, load_taco, next_status,
  north, north_call, receive, report, send, sign_in, start_again, sync_time, untimed, wait_for_disk,
  with_server,
}

with scenarios

// ## PAUSE and RESUME

test "a driver who pauses passes their call on, and resumes in their old place" {
  with_server(sensors: north, () => {
    (taco, pho, gyro) = line_up_three()
    expect send("taco", "PAUSE") == "OK\nPAUSED {taco} 1 driver\n"
    expect heard_by("pho").starts_with("CALLED {pho} north ")
    expect heard_by("gyro") == "WAITING {gyro} 1\n"
    expect sign_in("dana").contains("TRUCK taco 1 {taco} online 0 paused driver\n")

    for line in ["CHECKIN", "PAUSE"] { expect send("taco", line) == "OK\n" }
    expect send("taco", "BLOCKED north") == "ERR not-your-bay\n"
    expect heard_by("dana") == ""

    expect send("taco", "RESUME") == "OK\nWAITING {taco} 1\n"
    expect heard_by("gyro") == "WAITING {gyro} 2\n"
    expect heard_by("pho") == ""

    report(north, "OCCUPIED")
    expect heard_by("pho") == "LOADING {pho} north\n"
    report(north, "EMPTY")
    expect heard_by("pho") == "OUT\n"
    expect heard_by("taco").starts_with("CALLED {taco} north ")
  })
}

test "a paused truck isn't called to a free bay, or taken for a vehicle in its old one" {
  with_server(() => {
    checked_in = call_taco()
    _ = send("pho", "LEAVE")
    expect send("taco", "PAUSE") == "OK\nPAUSED {checked_in} 1 driver\n"
    for (sight, bay) in [("OCCUPIED", "occupied"), ("EMPTY", "free")] {
      report(north, sight)
      expect heard_by("taco") == ""
      expect sign_in("dana").contains("BAY north {bay}\n")
      close("dana")
    }

    expect untimed(send("taco", "RESUME") + heard_by("taco")) == "OK\nWAITING TIME 1\n{north_call}"
  })
}

test "a driver can't pause a truck that's loading or isn't in line" {
  with_server(() => {
    _ = load_taco()
    expect send("taco", "PAUSE") == "ERR already-loading\n"
    expect send("taco", "RESUME") == "OK\n"
    _ = sign_in("gyro")
    for line in ["PAUSE", "RESUME"] { expect send("gyro", line) == "ERR not-in-line\n" }
  })
}

test "only a dispatcher can end a dispatcher's pause" {
  with_server(sensors: north, () => {
    (_, _, gyro) = line_up_three()
    expect send("gyro", "PAUSE") == "OK\nPAUSED {gyro} 2 driver\n"
    _ = sign_in("dana")
    expect send("dana", "PAUSE gyro") == "OK\nTRUCK gyro 3 {gyro} online 0 paused dispatcher\n"
    expect receive("gyro") == "PAUSED {gyro} 2 dispatcher\n"
    expect send("gyro", "PAUSE") == "OK\n"
    expect send("gyro", "RESUME") == "ERR ask-dispatcher\n"
    expect heard_by("dana") == ""

    expect send("dana", "RESUME gyro") == "OK\nTRUCK gyro 3 {gyro} online 0 waiting\n"
    expect receive("gyro") == "WAITING {gyro} 2\n"
    expect send("dana", "RESUME taco") == "OK\n"
    for line in ["PAUSE nobody", "RESUME nobody"] {
      expect send("dana", line) == "ERR not-in-line\n"
    }

    expect send("pho", "PAUSE taco") == "BYE bad-command\n"
    expect heard_by("taco") == ""
  })
}

test "a bay stays free while every truck is paused, and one that checks in again isn't" {
  with_server(sensors: north, () => {
    (taco, pho, gyro) = line_up_three()
    report(north, "OCCUPIED")
    expect heard_by("taco") == "LOADING {taco} north\n"
    _ = sign_in("dana")
    expect send("taco", "PAUSE") == "ERR already-loading\n"
    expect send("dana", "PAUSE taco") == "ERR already-loading\n"

    for name in ["pho", "gyro"] { expect send("dana", "PAUSE {name}").starts_with("OK\n") }
    expect receive("pho") == "PAUSED {pho} 1 dispatcher\n"
    expect receive("gyro") == "WAITING {gyro} 1\nPAUSED {gyro} 1 dispatcher\n"
    report(north, "EMPTY")
    expect heard_by("taco") == "OUT\n"
    expect heard_by("dana").ends_with("BAY north free\n")

    expect send("pho", "LEAVE") == "OK\nOUT\n"
    expect untimed(send("pho", "CHECKIN") + heard_by("pho")) == "OK\nWAITING TIME 1\n{north_call}"
    expect untimed(heard_by("dana")).contains("TRUCK pho 4 TIME online 0 called north TIME\n")
    expect heard_by("gyro") == ""

    expect send("dana", "REMOVE gyro") == "OK\nGONE TRUCK gyro\n"
    expect receive("gyro") == "OUT\n"
    expect untimed(send("gyro", "CHECKIN")) == "OK\nWAITING TIME 1\n"
  })
}

test "a dispatcher can pause a truck with no signal, whose bay waits for its sensors" {
  with_server(sensors: north, () => {
    (taco, pho, _) = line_up_three()
    close("taco")
    report(north, "OCCUPIED")
    wait(1s)
    _ = sign_in("dana")
    expect send("dana", "PAUSE taco")
      == "OK\nTRUCK taco 1 {taco} offline 0 paused dispatcher\nBAY north occupied\n"
    expect heard_by("pho") == ""
    expect sign_in("taco") == "OK truck taco\nPAUSED {taco} 1 dispatcher\n"
    expect heard_by("taco") == ""

    report(north, "EMPTY")
    expect heard_by("pho").starts_with("CALLED {pho} north ")
    expect heard_by("taco") == ""
  })
}

test "a dispatcher can end a driver's pause, though the truck has no signal" {
  with_server(() => {
    checked_in = join_line("taco")
    _ = send("taco", "PAUSE")
    close("taco")
    _ = sign_in("dana")
    expect send("dana", "RESUME taco") == "OK\nTRUCK taco 1 {checked_in} offline 0 waiting\n"
  })
}

test "pauses and their reasons survive a crash" {
  with_server(sensors: north, () => {
    (taco, pho, gyro) = line_up_three()
    _ = send("pho", "PAUSE")
    expect receive("gyro") == "WAITING {gyro} 1\n"
    _ = sign_in("dana")
    _ = send("dana", "PAUSE taco")
    call = heard_by("gyro")
    expect call.starts_with("CALLED {gyro} north ")

    if each(false, true) { power_loss() } else { kill() }
    start_again()
    for name in ["gyro", "dana"] { close(name) }
    expect sign_in("taco") == "OK truck taco\nPAUSED {taco} 1 dispatcher\n"
    expect sign_in("pho") == "OK truck pho\nPAUSED {pho} 1 driver\n"
    expect sign_in("gyro") == "OK truck gyro\n{call}"
    board = sign_in("dana")
    expect board.contains("TRUCK taco 1 {taco} online 0 paused dispatcher\n")
    expect board.contains("TRUCK pho 2 {pho} online 0 paused driver\n")
    expect send("taco", "RESUME") == "ERR ask-dispatcher\n"
    expect send("pho", "RESUME") == "OK\nWAITING {pho} 1\n"
  })
}

test "a dispatcher's pause stands, whatever the driver sends at the same time" {
  with_server(() => {
    checked_in = call_taco()
    _ = sign_in("dana")
    lines = [("taco", "PAUSE\nRESUME\nPAUSE\nRESUME"), ("dana", "PAUSE taco")]
    _ = simulate(only: [], () => tasks.map(lines, ((name, line)) => send(name, line)))
    wait(1s)
    close("taco")
    expect sign_in("taco") == "OK truck taco\nPAUSED {checked_in} 1 dispatcher\n"
  })
}

test "whatever fails, a confirmed pause is kept" {
  with_server(() => {
    checked_in = call_taco()
    close("taco")
    call = sign_in("taco")
    reply = simulate(() => send("taco", "PAUSE"))

    power_loss()
    start_again()
    status = sign_in("taco")
    expect status == "OK truck taco\nPAUSED {checked_in} 1 driver\n"
      or (status == call and not reply.starts_with("OK"))
  })
}

// ## Ignored calls

test "a truck that ignores two calls is paused, and its count starts again when it resumes" {
  with_server(settings: ["--call-time", "2s"], sensors: north, () => {
    (taco, _, _) = line_up_three()
    expect untimed(next_status("taco")) == north_call
    expect next_status("taco") == "PAUSED {taco} 1 missed\n"
    expect untimed(next_status("pho")) == north_call
    expect send("taco", "PAUSE") == "OK\n"
    expect board_row("taco") == "online 2 paused missed"

    expect send("taco", "RESUME") == "OK\nWAITING {taco} 1\n"
    _ = send("pho", "LEAVE")
    for _ in 0..2 { expect untimed(next_status("taco")) == north_call }
    expect board_row("taco") == "online 3 called north TIME"
    expect next_status("taco") == "PAUSED {taco} 1 missed\n"
  })
}

test "with an ignore limit of 0, a truck is called however often it ignores that" {
  with_server(settings: ["--call-time", "2s", "--ignore-limit", "0"], sensors: north, () => {
    _ = line_up_three()
    for _ in 0..3 { expect untimed(next_status("taco")) == north_call }
    expect board_row("taco") == "online 3 called north TIME"
  })
}

test "a call that lapses with no signal isn't ignored" {
  with_server(settings: ["--call-time", "2s", "--ignore-limit", "1"], sensors: north, () => {
    (_, pho, _) = line_up_three()
    close("taco")
    expect untimed(next_status("pho")) == north_call
    expect board_row("taco") == "offline 1 waiting"
    expect next_status("pho") == "PAUSED {pho} 2 missed\n"
    expect untimed(receive("gyro")) == north_call
  })
}

test "only the end of a pause or a new check-in forgives an ignored call" {
  with_server(settings: ["--call-time", "5s"], sensors: north, () => {
    _ = join_line("taco")
    report(north, "EMPTY")
    for _ in 0..2 { expect untimed(next_status("taco")) == north_call }
    (lines, row) = each(
      ("RESUME", "online 2 paused missed"),
      ("CHECKIN", "online 2 paused missed"),
      ("BLOCKED north", "online 2 paused missed"),
      ("PAUSE\nRESUME", "online 2 called north TIME"),
      ("LEAVE\nCHECKIN", "online 1 called north TIME"),
    )
    _ = send("taco", lines)
    wait(6s)
    expect board_row("taco") == row
  })
}

test "a count of ignored calls survives a crash, and a lower limit applies from the next one" {
  with_server(settings: ["--call-time", "5s", "--ignore-limit", "0"], sensors: north, () => {
    checked_in = join_line("taco")
    report(north, "EMPTY")
    for _ in 0..3 { expect untimed(next_status("taco")) == north_call }

    power_loss()
    start(["--listen", "127.0.0.1:8090", "--devices", "devices", "--ignore-limit", each("1", "3")])
    close("taco")
    expect sign_in("taco").starts_with("OK truck taco\nCALLED {checked_in} north ")
    report(north, "EMPTY")
    expect next_status("taco") == "PAUSED {checked_in} 1 missed\n"
    expect board_row("taco") == "online 3 paused missed"

    power_loss()
    start([])
    close("taco")
    expect sign_in("taco") == "OK truck taco\nPAUSED {checked_in} 1 missed\n"
  })
}

// ## On a slow disk

test "a truck that's paused while its call is being saved passes the bay on, and misses nothing" {
  with_server(() => {
    checked_in = begin_slow_call(each(:idle_disk, :busy_disk))
    expect send("taco", "PAUSE") == ""
    wait_for_disk()
    wait(sync_time)
    expect receive("taco") == "OK\nPAUSED {checked_in} 1 driver\n"
    expect untimed(receive("pho")).ends_with(north_call)
    expect board_row("taco") == "online 0 paused driver"
  })
}

test "a truck whose RESUME is saved first gets the bay, and the later truck hears no call" {
  with_server(() => {
    for name in ["taco", "pho"] { _ = join_line(name) }
    _ = send("taco", "PAUSE")
    _ = heard_by("pho")
    set_disk_fault(:slow(sync_time))
    expect send("taco", "RESUME") == ""
    report(north, "EMPTY")
    wait_for_disk()
    expect untimed(receive("taco")) == "OK\nWAITING TIME 1\n{north_call}"
    expect untimed(receive("pho")) == "WAITING TIME 2\nWAITING TIME 1\n"
  })
}

test "a call that lapses while its driver's command is being saved is ignored" {
  with_server(settings: ["--call-time", "5s", "--ignore-limit", "1"], () => {
    checked_in = join_line("taco")
    _ = sign_in("gyro")
    report(north, "EMPTY")
    expect untimed(next_status("taco")) == north_call
    set_disk_fault(:slow(sync_time * 2))
    for name in ["gyro", "taco"] { expect send(name, "CHECKIN") == "" }
    set_disk_fault(:ok)
    wait_for_disk()
    expect receive("taco").ends_with("PAUSED {checked_in} 1 missed\n")
    expect board_row("taco") == "online 1 paused missed"
  })
}
