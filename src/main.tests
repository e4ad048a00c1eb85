// These tests run the real main on a simulated network, disk and clock.
import server/scenarios { checkpoint, run_command, send_sigterm, wait, write_bytes, write_file }

with scenarios

// ## Helpers

fn token_of(name: Str) -> Text { "secret-token-of-{name}" }

fn devices_file(sensors: [Str]) -> Text {
  var file = "dana 3 {token_of("dana")}\n"
  for name in ["taco", "pho", "gyro"] { file.add("{name} 1 {token_of(name)}\n") }
  for name in sensors { file.add("{name} 2 {token_of(name)}\n") }
  file
}

// The server has three trucks, a dispatcher called dana, and two bays with two sensors each.
fn with_server(scenario: fn()) {
  scenarios.run(
    main,
    settings: ["--listen", "127.0.0.1:8090", "--devices", "devices"],
    files: [("devices", devices_file(["north/a", "north/b", "south/a", "south/b"]))],
    scenario,
  )
}

// Sends text on the named connection, which stays open, and returns what arrives within a second.
fn exchange(connection: Str, text: Str) -> Text {
  write_bytes(connection, text, 1s).bytes().utf8_lossy()
}

fn send(connection: Str, line: Str) -> Text { exchange(connection, "{line}\n") }

fn receive(connection: Str) -> Text { exchange(connection, "") }

// Signs a device in, on a connection that has the device's name.
fn sign_in(name: Str) -> Text { send(name, "HELLO {token_of(name)}") }

// ## Connections

test "a token says who the device is" {
  with_server(() => {
    expect sign_in("taco") == "OK truck taco\n"
    expect sign_in("north/a") == "OK sensor north/a\n"
    expect sign_in("dana") == "OK dispatcher dana\n"
    expect exchange("taco", "PING\r\nPING\n") == "OK\nOK\n"
  })
}

test "a stranger is turned away, and its later lines aren't run" {
  with_server(() => {
    for (line, reason) in [
      ("HELLO wrong", "bad-token"),
      ("HELLO taco", "bad-token"),
      ("HELLO", "bad-command"),
      ("PING", "bad-command"),
      ("HELLO {"x".repeat(300)}", "bad-command"),
    ] {
      reply = write_bytes(line, "{line}\nHELLO {token_of("taco")}\n", 1s)
      expect reply.bytes() == "BYE {reason}\n"
      expect reply.is_closed()
    }
  })
}

test "a device's new connection replaces its old one" {
  with_server(() => {
    _ = sign_in("north/a")
    expect send("new", "HELLO {token_of("north/a")}") == "OK sensor north/a\n"
    expect receive("north/a") == "BYE replaced\n"
    expect send("new", "PING") == "OK\n"
  })
}

test "a connection that stays quiet is closed" {
  with_server(() => {
    _ = sign_in("taco")
    expect receive("stranger") == ""
    wait(55s)
    expect receive("stranger") == "BYE quiet\n"
    expect send("taco", "PING") == "OK\n"
    wait(61s)
    expect receive("taco") == "BYE quiet\n"
  })
}

test "a shutdown doesn't wait for an idle device" {
  with_server(() => {
    _ = sign_in("taco")
    since = checkpoint()
    send_sigterm()
    expect since.exit_codes() == [0]
    expect checkpoint().at - since.at < 1000
    expect receive("taco") == "BYE shutdown\n"
  })
}

test "the server won't start with a mistake in the devices file" {
  scenarios.run(main, autostart: false, () => {
    for (file, problem) in [
      ("taco 4 {token_of("a")}\n", "role isn't 1, 2 or 3"),
      ("taco 1 {token_of("a")}\ntaco 3 {token_of("b")}\n", "has two roles"),
      ("north 2 {token_of("a")}\n", "isn't a name for a"),
      ("north/ 2 {token_of("a")}\n", "isn't a name for a"),
      ("north/a 1 {token_of("a")}\n", "isn't a name for a"),
      (List.filled_by(1001, i => "t{i} 1 {token_of("{i}")}\n").join(""), "over 1000 trucks"),
      (List.filled_by(1001, i => "b/{i} 2 {token_of("{i}")}\n").join(""), "over 1000 sensors"),
    ] {
      write_file("devices", file)
      result = run_command("--listen 127.0.0.1:8090 --devices devices")
      expect result.exit_code == 2
      expect result.stderr.contains(problem)
    }
  })
}
