// Starting and stopping the server. The other scenes are in scenes/, by subject.
import io
import random
import server/scenarios {
  checkpoint, run_command, send_sigterm, set_disk_fault, start, wait, write_bytes, write_file,
}
import ./scenes/helpers {
  begin_slow_call, devices_file, join_line, north, receive, report, send, send_text, sign_in,
  start_again, token_of, with_server,
}

with scenarios

// ## Starting

test "the server won't start with a mistake in the devices file" {
  scenarios.run(main, autostart: false, () => {
    for (file, problem) in [
      ("taco 4 {token_of("a")}\n", "role isn't 1, 2 or 3"),
      ("taco 1 {token_of("a")}\ntaco 3 {token_of("b")}\n", "has two roles"),
      ("north 2 {token_of("a")}\n", "isn't a name for a"),
      ("north/ 2 {token_of("a")}\n", "isn't a name for a"),
      ("north/a 1 {token_of("a")}\n", "isn't a name for a"),
      (List.filled_by(1001, i => "t{i} 1 {token_of("{i}")}\n").join(""), "over 1000 trucks"),
      (List.filled_by(1001, i => "b/{i} 2 {token_of("{i}")}\n").join(""), "over 1000 sensors"),
    ] {
      write_file("devices", file)
      result = run_command("--listen 127.0.0.1:8090 --devices devices")
      expect result.exit_code == 2
      expect result.stderr.contains(problem)
    }
  })
}

test "the server won't start with an ignore limit that isn't a whole number" {
  scenarios.run(main, autostart: false, files: [("devices", devices_file(north))], () => {
    for limit in ["-1", "1.5", "two", "2s", ""] {
      result = run_command("--listen 127.0.0.1:8090 --devices devices --ignore-limit={limit}")
      expect result.exit_code == 2
      expect result.stderr.contains("--ignore-limit")
    }
  })
}

test "the server starts with the shortest times and the longest names, and no others" {
  scenarios.run(main, autostart: false, () => {
    name = "a".repeat(32)
    sensor = "{name}/{name}"
    write_file("devices", "{name} 1 {token_of(name)}\n{sensor} 2 {token_of(sensor)}\n")
    options = "--listen 127.0.0.1:8090 --devices devices"
    start("{options} --call-time 1s --stale-after 1s".words().map(word => "{word}"))
    expect sign_in(name) == "OK truck {name}\nOUT\n"
    expect sign_in(sensor) == "OK sensor {sensor}\n"
    send_sigterm()

    for option in ["--call-time", "--stale-after"] {
      result = run_command("{options} {option} 999ms")
      expect result.exit_code == 2 and result.stderr.contains(option)
    }

    for truck in ["{name}a", "Taco"] {
      write_file("devices", "{truck} 1 {token_of(truck)}\n")
      result = run_command(options)
      expect result.exit_code == 2 and result.stderr.contains("isn't a name for a")
    }
  })
}

test "the exit code says whether the data is in use, the port is taken or the data is damaged" {
  with_server(sensors: north, () => {
    _ = join_line("taco")
    expect run_command("--listen 127.0.0.1:8091 --devices devices").exit_code == 3
    expect run_command("--listen 127.0.0.1:8090 --devices devices --data other").exit_code == 1
    expect send("taco", "PING") == "OK\n"
    since = checkpoint()
    send_sigterm()
    expect since.exit_codes() == [0]

    for name in io.list_names("data") { write_file("data/{name}", "garbage\n") }
    expect run_command("--listen 127.0.0.1:8090 --devices devices").exit_code == 4
  })
}

// ## Shutting down

test "a shutdown doesn't wait for an idle device" {
  with_server(() => {
    _ = sign_in("taco")
    since = checkpoint()
    send_sigterm()
    expect since.exit_codes() == [0]
    expect checkpoint().at - since.at < 1000
    expect receive("taco") == "BYE shutdown\n"
  })
}

test "a shutdown doesn't give a bay to the truck that it's slowest to hang up on" {
  with_server(sensors: ["north/a"], () => {
    for name in ["taco", "pho"] { _ = join_line(name) }
    _ = sign_in("north/a")
    _ = send_text("pho", "PI")  // The shutdown waits for the rest of this line.
    _ = write_bytes("north/a", "EMPTY\n", 1ms)
    send_sigterm()
    start_again()
    expect not sign_in("pho").contains("CALLED")
  })
}

test "a call that nobody heard doesn't outlast a shutdown" {
  with_server(() => {
    checked_in = begin_slow_call(:idle_disk)
    report(north, "OCCUPIED")
    send_sigterm()
    start_again()
    expect sign_in("taco") == "OK truck taco\nWAITING {checked_in} 1\n"
  })
}

test "whenever a shutdown begins, just the calls that were heard stand after it" (seed: u64) {
  with_server(sensors: ["north/a"], () => {
    var rng = random.new(seed)
    for name in ["taco", "pho"] { _ = join_line(name) }
    _ = sign_in("north/a")
    for name in ["taco", "pho"] {
      if rng.below(2) == 0 { _ = send_text(name, "PI") }
    }

    set_disk_fault(:slow([1ms, 300ms, 2s][rng.below(3)]), optional: true)
    for sight in ["EMPTY", "OCCUPIED"][..1 + rng.below(2)] {
      _ = write_bytes("north/a", "{sight}\n", 1ms)
      wait(10ms * rng.below([30, 300][rng.below(2)]))
    }

    send_sigterm()
    was_called = receive("taco").contains("CALLED")
    start_again()
    expect sign_in("taco").contains("WAITING") == not was_called
    expect sign_in("pho").contains("WAITING")
  })
}
