// Checking in and leaving, and what a dispatcher sees and does about the line.
import tasks
import server/scenarios { checkpoint, close, power_loss, start, wait }
import ./helpers { join_line, north, receive, send, sign_in, silent_bays, untimed, with_server }

with scenarios

// ## The line

test "trucks line up in order, and move up when one leaves" {
  with_server(() => {
    _ = join_line("taco")
    _ = sign_in("pho")
    expect untimed(send("pho", "CHECKIN")) == "OK\nWAITING TIME 2\n"
    expect send("taco", "LEAVE") == "OK\nOUT\n"
    expect untimed(receive("pho")) == "WAITING TIME 1\n"
    expect send("taco", "LEAVE") == "ERR not-in-line\n"
    expect untimed(send("taco", "CHECKIN")) == "OK\nWAITING TIME 2\n"
  })
}

test "a truck keeps its place and time when it reconnects or checks in again" {
  with_server(() => {
    checked_in = join_line("taco")
    close("taco")
    _ = join_line("pho")
    wait(30s)
    expect sign_in("taco") == "OK truck taco\nWAITING {checked_in} 1\n"
    expect send("taco", "CHECKIN") == "OK\n"
  })
}

test "trucks that check in at once each get a place of their own" {
  with_server(() => {
    names = ["taco", "pho", "gyro"]
    for name in names { _ = sign_in(name) }
    replies = simulate(only: [], () => tasks.map(names, name => untimed(send(name, "CHECKIN"))))
    expect replies.sorted() == List.filled_by(3, i => "OK\nWAITING TIME {i + 1}\n")
  })
}

test "whatever fails, a confirmed check-in is kept" {
  with_server(() => {
    checked_in = join_line("taco")
    _ = sign_in("pho")
    reply = simulate(() => send("pho", "CHECKIN"))

    power_loss()
    start([])
    for name in ["taco", "pho"] { close(name) }
    expect sign_in("taco") == "OK truck taco\nWAITING {checked_in} 1\n"
    status = untimed(sign_in("pho"))
    expect status == "OK truck pho\nWAITING TIME 2\n"
      or (status == "OK truck pho\nOUT\n" and not reply.starts_with("OK"))
  })
}

// ## The dispatcher

test "a dispatcher sees the line, and then each change to it" {
  with_server(() => {
    first = join_line("taco")
    expect sign_in("dana")
      == "OK dispatcher dana\nTRUCK taco 1 {first} online 0 waiting\n{silent_bays}"
    second = join_line("pho")
    expect receive("dana") == "TRUCK pho 2 {second} online 0 waiting\n"
    close("taco")
    expect receive("dana") == "TRUCK taco 1 {first} offline 0 waiting\n"
    _ = send("pho", "LEAVE")
    expect receive("dana") == "GONE TRUCK pho\n"
  })
}

test "a dispatcher can remove a truck, whose driver is told" {
  with_server(() => {
    _ = join_line("taco")
    _ = sign_in("dana")
    expect send("dana", "REMOVE taco") == "OK\nGONE TRUCK taco\n"
    expect receive("taco") == "OUT\n"
    expect send("dana", "REMOVE taco") == "ERR not-in-line\n"
  })
}

test "the log has each REMOVE and RESTORE that succeeded, and nothing else about a truck" {
  with_server(sensors: north, () => {
    since = checkpoint()
    _ = join_line("taco")
    _ = sign_in("dana")
    for (line, reply) in [
      ("REMOVE taco", "OK"),
      ("REMOVE taco", "ERR not-in-line"),
      ("RESTORE taco", "OK"),
      ("RESTORE taco", "ERR nothing-to-restore"),
    ] {
      expect send("dana", line).starts_with("{reply}\n")
    }

    expect send("taco", "LEAVE").ends_with("OK\nOUT\n")
    expect since.log_lines().filter(line => line.contains("taco"))
      == [`"dana" removed taco`, `"dana" restored taco`]
  })
}
