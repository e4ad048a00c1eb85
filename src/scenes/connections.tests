// Signing in, what a device may send, and what happens when its connection is replaced.
import random
import server/scenarios { close, set_disk_fault, wait, write_bytes }
import ./helpers {
  board_row, brief_sync, join_line, north, post, receive, send, send_text, sign_in, silent_bays,
  sync_time, token_of, with_server,
}

with scenarios

// ## Signing in and sending lines

test "a token says who the device is" {
  with_server(() => {
    expect sign_in("taco") == "OK truck taco\nOUT\n"
    expect sign_in("north/a") == "OK sensor north/a\n"
    expect sign_in("dana") == "OK dispatcher dana\n{silent_bays}"
    expect send_text("taco", "PING\r\nPING\n") == "OK\nOK\n"
  })
}

test "a stranger is turned away, and its later lines aren't run" {
  with_server(() => {
    for (line, reason) in [
      ("HELLO wrong", "bad-token"),
      ("HELLO taco", "bad-token"),
      ("HELLO", "bad-command"),
      ("PING", "bad-command"),
      ("HELLO {"x".repeat(300)}", "bad-command"),
    ] {
      reply = write_bytes(line, "{line}\nHELLO {token_of("taco")}\n", 1s)
      expect reply.bytes() == "BYE {reason}\n"
      expect reply.is_closed()
    }
  })
}

test "a line that's over 256 bytes or in lower case closes the connection, and isn't run" {
  with_server(sensors: north, () => {
    checked_in = join_line("taco")
    expect send("taco", "PING".pad_end(256)) == "OK\n"
    for line in ["LEAVE".pad_end(257), "leave"] {
      expect send("taco", line) == "BYE bad-command\n"
      expect sign_in("taco") == "OK truck taco\nWAITING {checked_in} 1\n"
    }
  })
}

test "a device can't give another role's commands" {
  with_server(() => {
    checked_in = join_line("taco")
    for (name, line) in [
      ("pho", "REMOVE taco"),
      ("pho", "LEAVE taco"),
      ("pho", "PAUSE taco"),
      ("pho", "RESUME taco"),
      ("pho", "PAUSE pho"),
      ("north/a", "PAUSE taco"),
      ("north/a", "RESUME taco"),
      ("north/a", "PAUSE"),
      ("north/a", "RESUME"),
      ("dana", "PAUSE"),
      ("dana", "RESUME"),
      ("north/a", "REMOVE taco"),
      ("north/a", "RESTORE taco"),
      ("pho", "RESTORE pho"),
      ("pho", "RESTORE"),
      ("dana", "RESTORE"),
      ("north/a", "CHECKIN"),
      ("dana", "CHECKIN"),
      ("dana", "EMPTY"),
      ("pho", "EMPTY"),
      ("north/a", "EMPTY north/b"),
    ] {
      _ = sign_in(name)
      expect send(name, line) == "BYE bad-command\n"
      close(name)
    }

    expect sign_in("dana")
      == "OK dispatcher dana\nTRUCK taco 1 {checked_in} online 0 waiting\n{silent_bays}"
  })
}

test "a connection that stays quiet is closed" {
  with_server(() => {
    _ = sign_in("taco")
    expect receive("stranger") == ""
    wait(55s)
    expect receive("stranger") == "BYE quiet\n"
    expect send("taco", "PING") == "OK\n"
    wait(61s)
    expect receive("taco") == "BYE quiet\n"
  })
}

// ## Replaced connections

test "a device's new connection replaces its old one" {
  with_server(() => {
    _ = sign_in("north/a")
    expect send("new", "HELLO {token_of("north/a")}") == "OK sensor north/a\n"
    expect receive("north/a") == "BYE replaced\n"
    expect send("new", "PING") == "OK\n"
  })
}

test "a truck stays online when the connection that it replaced ends" {
  with_server(() => {
    _ = join_line("taco")
    _ = sign_in("dana")
    _ = send("new", "HELLO {token_of("taco")}")
    close("taco")
    expect receive("dana") == ""
  })
}

// The device opens three connections in turn. On each it says HELLO, gives a command and hangs up.
test "however its lines are held up, a device's newest connection has the last word" (seed: u64) {
  with_server(sensors: ["north/a"], () => {
    var rng = random.new(seed)
    (name, commands, rows) = [
      ("north/a", ["OCCUPIED", "EMPTY"], ["BAY north occupied", "BAY north free"]),
      ("taco", ["CHECKIN", "LEAVE"], ["TRUCK taco", "OK dispatcher dana\nBAY"]),
    ][rng.below(2)]
    choices = List.filled_by(3, _ => rng.below(2))
    for i in 0..3 { _ = receive("{i}") }

    var arrivals: List<Int> = [0, 0, 0, 1, 1, 1, 2, 2, 2], steps_taken = List.filled(3, 0)
    rng.shuffle(edit arrivals)
    for i in arrivals {
      match steps_taken[i] {
        0 => _ = write_bytes("{i}", "HELLO {token_of(name)}\n", 50ms)
        1 => _ = write_bytes("{i}", "{commands[choices[i]]}\n", 50ms)
        else => close("{i}")
      }

      steps_taken[i] += 1
    }

    expect sign_in("dana").contains(rows[choices[2]])
  })
}

// The old connection's lines wait for a slow save, and it reads nothing meanwhile. Their replies
// are over the 64 KB that a link holds, so the server gets stuck partway through them.
test "whatever a device's role, its stalled connection does nothing once it's replaced" {
  with_server(sensors: north, () => {
    (name, refused, undo) =
      each(("taco", "LEAVE", "CHECKIN"), ("dana", "REMOVE taco", "RESTORE taco"))
    _ = join_line("taco")
    _ = send("taco", "LEAVE")
    _ = sign_in("gyro")
    _ = send("old", "HELLO {token_of(name)}")
    set_disk_fault(:slow(sync_time))
    expect send("gyro", "CHECKIN") == ""
    set_disk_fault(:ok)
    post("old", List.filled(4200, refused).join("\n"))
    wait(sync_time * 2)

    _ = send("new", "HELLO {token_of(name)}")
    expect send("new", undo).starts_with("OK\n")
    wait(30s)
    heard = receive("old")
    expect heard.ends_with("ERR not-in-line\nBYE replaced\n") and heard.lines().size < 4200
    expect board_row("taco").ends_with(" 0 waiting")
  })
}

test "a command that was being saved when its connection was replaced doesn't have the last word" {
  with_server(sensors: north, () => {
    (name, truck) = each(("taco", ""), ("dana", " taco"))
    _ = join_line("taco")
    _ = sign_in("gyro")
    _ = send("old", "HELLO {token_of(name)}")
    set_disk_fault(:slow(brief_sync))
    simulate(only: [], () => {
      post("gyro", "CHECKIN")
      post("old", "PAUSE{truck}\nPAUSE{truck}")
      post("new", "HELLO {token_of(name)}\nRESUME{truck}")
      wait(2s)
    })

    expect receive("old").ends_with("BYE replaced\n")
    expect board_row("taco") == "online 0 waiting"
  })
}
