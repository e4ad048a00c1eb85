// Whether a restored truck gets its call back.
import random
import tasks
import server/scenarios { close, kill, power_loss, set_disk_fault, start, wait }
import ./helpers {
  ask, ask_promptly, board_row, brief_sync, call_taco, dispatch, heard_by, join_line, line_up_three,
  next_status, north, north_call, post, receive, report, report_at_once, send, sign_in,
  silence_north_a, south, start_again, status_of, sync_time, token_of, untimed, wait_for_disk,
  with_server,
}

with scenarios

// Has dana remove taco, who was called to north, from a line that's otherwise empty. Returns taco's
// check-in time and its call.
fn remove_called_taco() -> (Text, Text) {
  (checked_in, _, _) = line_up_three()
  for name in ["pho", "gyro"] { _ = send(name, "LEAVE") }
  call = status_of("taco")
  _ = sign_in("dana")
  expect dispatch("REMOVE taco") == "GONE TRUCK taco\nBAY north free\n"
  expect receive("taco") == "OUT\n"
  (checked_in, call)
}

// ## On a disk that keeps up

test "a restored truck gets its call back, which then stands like any other" {
  with_server(sensors: north, () => {
    (checked_in, call) = remove_called_taco()
    expect dispatch("RESTORE taco").ends_with("BAY north called taco\n")
    expect receive("taco") == "WAITING {checked_in} 1\n{call}"

    power_loss()
    start_again()
    expect sign_in("taco") + heard_by("taco") == "OK truck taco\n{call}"
  })
}

test "a truck with no signal gets its call back, if no connected truck is waiting" {
  with_server(sensors: north, () => {
    (_, call) = remove_called_taco()
    close("taco")
    expect dispatch("RESTORE taco").ends_with("BAY north called taco\n")
    expect untimed(send("pho", "CHECKIN") + heard_by("pho")) == "OK\nWAITING TIME 1\n"
    expect sign_in("taco") == "OK truck taco\n{call}"
  })
}

test "a call that ended while its truck was out isn't missed, and the truck keeps its counts" {
  with_server(settings: ["--call-time", "2s"], sensors: north, () => {
    _ = sign_in("dana")
    (taco, _, _) = line_up_three()
    for name in ["pho", "gyro"] { _ = send(name, "LEAVE") }
    second_call = next_status("taco")
    expect untimed(second_call) == north_call
    _ = send("dana", "REMOVE taco")
    wait(3s)
    expect receive("taco") == "OUT\n"

    _ = send("dana", "RESTORE taco")
    heard = heard_by("taco")
    expect untimed(heard) == "WAITING TIME 1\n{north_call}" and not heard.ends_with(second_call)
    expect untimed(receive("dana")).contains("TRUCK taco 1 TIME online 1 called north TIME\n")
    expect next_status("taco") == "PAUSED {taco} 1 missed\n"
    expect heard_by("dana").contains("TRUCK taco 1 {taco} online 2 paused missed\n")
  })
}

test "a restored truck isn't sent to a bay that's no longer clear, or taken for a vehicle there" {
  with_server(sensors: north, () => {
    (checked_in, call) = remove_called_taco()
    match each(0..3) {
      0 => silence_north_a("EMPTY")
      count => report(north[..count], "OCCUPIED")
    }

    expect dispatch("RESTORE taco") == "TRUCK taco 1 {checked_in} online 0 waiting\n"
    expect receive("taco") == "WAITING {checked_in} 1\n"
    report(north, "EMPTY")
    new_call = heard_by("taco")
    expect untimed(new_call) == north_call and new_call != call
  })
}

test "a restored call is to its own bay, though another comes first by name" {
  with_server(() => {
    checked_in = join_line("taco")
    report(south, "EMPTY")
    call = heard_by("taco")
    _ = send("taco", "LEAVE")
    report(north, "EMPTY")
    _ = sign_in("dana")
    _ = dispatch("RESTORE taco")
    expect receive("taco") == "WAITING {checked_in} 1\n{call}"
  })
}

test "a restored call outlasts a second removal that's undone, but not a pause" {
  with_server(sensors: north, () => {
    (_, call) = remove_called_taco()
    (lines, is_kept) = each(("REMOVE taco\nRESTORE taco", true), ("PAUSE taco\nRESUME taco", false))
    _ = dispatch("RESTORE taco\n{lines}")
    status = status_of("taco")
    expect untimed(status) == north_call and (status == call) == is_kept
  })
}

test "a restored call that's given back is over" {
  with_server(sensors: north, () => {
    (_, call) = remove_called_taco()
    _ = dispatch("RESTORE taco")
    expect status_of("taco") == call
    heard = send("taco", "BLOCKED north") + heard_by("taco")
    expect untimed(heard) == "OK\nWAITING TIME 1\n{north_call}" and not heard.ends_with(call)
  })
}

test "when a call is restored as another truck checks in, just one of them is called" {
  with_server(sensors: north, () => {
    (_, call) = remove_called_taco()
    delay = each(0ms, 100ms, 300ms)
    _ = simulate(
      only: [],
      () => tasks.all(
        () => send("pho", "CHECKIN"),
        () => {
          wait(delay)
          send("dana", "RESTORE taco")
        },
      ),
    )

    wait(1s)
    expect receive("taco").contains(call) != status_of("pho").starts_with("CALLED")
  })
}

test "whatever fails, a confirmed RESTORE is kept, and any other can be repeated" {
  with_server(sensors: north, () => {
    (checked_in, call) = remove_called_taco()
    reply = simulate(() => send("dana", "RESTORE taco") + heard_by("taco"))

    power_loss()
    start_again()
    close("dana")
    if sign_in("taco").ends_with("OUT\n") {
      expect not reply.contains("OK\n") and not reply.contains(checked_in)
      _ = sign_in("dana")
      _ = dispatch("RESTORE taco")
    }

    status = status_of("taco")
    expect status == call or (status == "WAITING {checked_in} 1\n" and not reply.contains(call))
  })
}

// ## On a slow or full disk

test "a RESTORE that can't be saved isn't confirmed, and doesn't count" {
  with_server(sensors: north, () => {
    (_, call) = remove_called_taco()
    set_disk_fault(:full)
    expect send("dana", "RESTORE taco") == "ERR try-later\n"
    set_disk_fault(:ok)
    for name in ["taco", "dana"] { expect heard_by(name) == "" }
    _ = dispatch("RESTORE taco")
    expect receive("taco").ends_with(call)
  })
}

// One save is for the RESTORE, and the next is for the call.
test "a restored call isn't heard if a vehicle enters its bay during either of its saves" {
  with_server(settings: ["--stale-after", "5m"], sensors: north, () => {
    (checked_in, _) = remove_called_taco()
    set_disk_fault(:slow(sync_time))
    expect send("dana", "RESTORE taco") == ""
    wait(each(0s, sync_time))
    report(north, "OCCUPIED")
    wait_for_disk()
    expect receive("taco") == "WAITING {checked_in} 1\n"
  })
}

test "a passer-by during the save of a restored call doesn't leave its bay idle" {
  with_server(sensors: north, () => {
    checked_in = join_line("taco")
    for name in ["dana", "north/a", "north/b"] { _ = sign_in(name) }
    set_disk_fault(:slow(brief_sync))
    report_at_once("EMPTY")
    expect untimed(next_status("taco")) == north_call
    ask_promptly("dana", "REMOVE taco")
    wait(600ms)
    ask_promptly("dana", "RESTORE taco")
    wait(50ms * each(0..=8))
    post("north/a", "OCCUPIED")
    wait(300ms)
    report_at_once("EMPTY")
    wait(1.5s)

    post("pho", "HELLO {token_of("pho")}\nCHECKIN")
    wait(2s)
    expect untimed(receive("taco")).ends_with(north_call)
    expect untimed(receive("pho")).ends_with("WAITING TIME 1\n")
    board = receive("dana")
    expect board.contains("TRUCK taco 1 {checked_in} online 0 called north ")
    expect board.lines().last_where(row => row.starts_with("BAY")) == "BAY north called taco"
  })
}

// The rounds are timed so that each of these delays ends while taco's call is being saved.
test "a truck that's removed before its call is announced isn't restored to that call" {
  with_server(settings: ["--call-time", "10s"], sensors: north, () => {
    for name in ["taco", "dana", "north/a", "north/b"] { _ = sign_in(name) }
    set_disk_fault(:slow(brief_sync))
    ask_promptly("taco", "CHECKIN")
    wait(500ms)
    report_at_once("EMPTY")
    wait(each(200ms, 250ms, 300ms, 350ms))
    close("taco")
    var board = ask("dana", "REMOVE taco")
    wait(2s)
    board.add(ask("dana", "RESTORE taco"))
    wait(1.5s)
    board.add(receive("dana"))
    expect untimed(board).ends_with("TRUCK taco 1 TIME offline 0 waiting\n")
    expect not board.contains("called")

    post("pho", "HELLO {token_of("pho")}\nCHECKIN")
    wait(2s)
    expect untimed(receive("pho")).ends_with(north_call)
  })
}

test "a truck that heard its call and hung up gets it back, on a slow disk too" {
  with_server(sensors: north, () => {
    checked_in = join_line("taco")
    _ = sign_in("dana")
    set_disk_fault(:slow(brief_sync))
    report(north, "EMPTY")
    ["CALLED", _, "north", until] = next_status("taco").words().list() else panic("no call")
    close("taco")
    _ = dispatch("REMOVE taco")
    wait(1s)
    expect dispatch("RESTORE taco")
      .contains("TRUCK taco 1 {checked_in} offline 0 called north {until}\n")
  })
}

// Dora only watches. Taco is restored with no signal, so any call that it then has is its old one.
test "whenever and however a truck goes out, it gets back just a call that was shown" (seed: u64) {
  with_server(sensors: north, () => {
    var rng = random.new(seed)
    _ = join_line("taco")
    for name in ["dana", "dora", "north/a", "north/b"] { _ = sign_in(name) }
    set_disk_fault(:slow([100ms, brief_sync, 1.2s][rng.below(3)]))
    (sender, line) = [("dana", "REMOVE taco"), ("taco", "LEAVE")][rng.below(2)]
    (mishap, delay) = (["none", "hang-up", "passer-by"][rng.below(3)], 1ms * rng.below(900))
    simulate(only: [], () => {
      report_at_once("EMPTY")
      wait(delay)
      if mishap == "passer-by" { post("north/a", "OCCUPIED") }
      if mishap == "hang-up" and sender != "taco" { close("taco") }
      ask_promptly(sender, line)
    })

    set_disk_fault(:ok)
    has_crash = rng.below(2) == 0
    if has_crash { kill() } else { wait(3s) }
    was_shown = receive("dora").contains("called")
    if has_crash { start([]) }
    if mishap != "hang-up" or sender == "taco" { close("taco") }
    for name in ["dana", "north/a", "north/b"] { close(name) }
    report(north, "EMPTY")
    _ = sign_in("dana")
    _ = dispatch("RESTORE taco")
    close("dana")
    expect board_row("taco")
      == if was_shown { "offline 0 called north TIME" } else { "offline 0 waiting" }
  })
}

test "a restored truck with no signal gives way to one that connects during either save" {
  with_server(settings: ["--stale-after", "5m"], sensors: north, () => {
    _ = call_taco()
    for name in ["taco", "pho"] { close(name) }
    _ = sign_in("dana")
    _ = dispatch("REMOVE taco")
    set_disk_fault(:slow(sync_time))
    expect send("dana", "RESTORE taco") == ""
    wait(each(0s, sync_time))
    _ = sign_in("pho")
    wait_for_disk()
    expect untimed(receive("pho")).ends_with(north_call)
    board = untimed(receive("dana"))
    expect board.contains("TRUCK taco 1 TIME offline 0 waiting\n")
    expect not board.contains("called taco")
  })
}

test "a restored call gives way to a truck that has waited longer" {
  with_server(settings: ["--stale-after", "5m"], sensors: north, () => {
    _ = join_line("taco")
    close("taco")
    checked_in = join_line("pho")
    report(north, "EMPTY")
    expect untimed(heard_by("pho")) == north_call
    _ = send("pho", "LEAVE")
    _ = sign_in("dana")
    set_disk_fault(:slow(sync_time))
    expect send("dana", "RESTORE pho") == ""
    wait(each(0s, sync_time))
    _ = sign_in("taco")
    wait_for_disk()
    expect untimed(receive("taco")) == north_call
    expect receive("pho") == "WAITING {checked_in} 2\nWAITING {checked_in} 1\n"
  })
}
