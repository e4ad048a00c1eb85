// A truck's visit to a bay, from pulling in until the bay is clear again.
import random
import server/scenarios { close, power_loss, send_sigterm, start, wait }
import ./helpers {
  call_taco, heard_by, join_line, load_taco, north, north_call, receive, report, send, sign_in,
  start_again, token_of, untimed, with_server,
}

with scenarios

test "a bay stays taken until every sensor has reported it empty" {
  with_server(() => {
    _ = load_taco()
    expect sign_in("dana").contains("BAY north loading taco\n")
    report(["north/a"], "EMPTY")
    expect heard_by("dana") == "ALERT north disagree occupied=north/b empty=north/a\n"
    expect heard_by("pho") == ""

    report(["north/b"], "EMPTY")
    expect heard_by("taco") == "OUT\n"
    expect untimed(heard_by("pho")) == north_call
  })
}

test "a report that straggles in with its HELLO doesn't free a bay that a truck has pulled into" {
  with_server(sensors: ["north/a"], () => {
    checked_in = join_line("taco")
    _ = join_line("pho")
    report(["north/a"], "EMPTY")
    for name in ["taco", "pho"] { _ = heard_by(name) }

    // The sensor's lines are held up on one connection, so it gives up and opens another.
    _ = receive("old")
    report(["north/a"], "OCCUPIED")
    expect heard_by("taco") == "LOADING {checked_in} north\n"
    reply = send("old", "HELLO {token_of("north/a")}\nEMPTY")
    for name in ["pho", "taco"] { expect heard_by(name) == "" }
    expect reply == "BYE replaced\n"
  })
}

test "a silent sensor holds a bay, however long the other says that it's empty" {
  with_server(() => {
    _ = load_taco()
    for _ in 0..20 {
      report(["north/a"], "EMPTY")
      wait(20s)
      expect send("pho", "PING") == "OK\n"
    }

    expect sign_in("dana").contains("BAY north loading taco\nALERT north silent north/b\n")
  })
}

test "a bay stays taken when its truck leaves the line or is removed" {
  with_server(() => {
    _ = load_taco()
    _ = sign_in("dana")
    (name, line) = each(("taco", "LEAVE"), ("dana", "REMOVE taco"))
    expect send(name, line).starts_with("OK\n")
    expect heard_by("pho") == ""
    report(north, "EMPTY")
    expect untimed(heard_by("pho")) == north_call
  })
}

test "a bay stays taken through a restart" {
  with_server(() => {
    checked_in = load_taco()
    power_loss()
    start([])
    for name in ["taco", "pho"] { close(name) }
    _ = sign_in("pho")
    report(["north/a"], "EMPTY")
    expect heard_by("pho") == ""
    expect sign_in("taco") == "OK truck taco\nLOADING {checked_in} north\n"
  })
}

test "a passer-by whom one sensor sees doesn't cost a truck its call" {
  with_server(() => {
    _ = call_taco()
    report(["north/a"], "OCCUPIED")
    wait(2s)
    report(north, "EMPTY")
    expect heard_by("taco") == ""
    expect heard_by("pho") == ""
  })
}

test "a restart doesn't make one sensor's word enough to cost a truck its place" {
  with_server(() => {
    checked_in = call_taco()
    report(["north/a"], "OCCUPIED")
    send_sigterm()
    start_again()
    expect sign_in("taco").starts_with("OK truck taco\nCALLED {checked_in} north ")
    report(["north/a"], "OCCUPIED")
    wait(1s)
    report(north, "EMPTY")
    expect heard_by("taco") == ""
  })
}

test "a restart changes no driver's status, in whatever order the sensors return" (seed: u64) {
  sensors = ["north/a", "north/b", "north/c"]
  with_server(sensors: sensors, () => {
    var rng = random.new(seed)
    for name in ["taco", "pho"] { _ = join_line(name) }
    report(sensors, "EMPTY")
    var sights: Map<Text, Text> = Map.of(sensors, name => (name, "EMPTY"))
    for _ in 0..rng.below(6) {
      name = sensors[rng.below(3)]
      sights[name] = ["OCCUPIED", "OCCUPIED", "EMPTY"][rng.below(3)]
      report([name], sights[name])
    }

    // A sensor repeats its report every few seconds.
    var names = sights.keys()
    for name in names { report([name], sights[name]) }
    for name in ["taco", "pho"] { _ = heard_by(name) }
    for name in ["taco", "pho"] { close(name) }
    statuses = ["taco", "pho"].map(name => sign_in(name))

    if rng.below(2) == 0 { send_sigterm() } else { power_loss() }
    start_again()
    connected = ["taco", "pho"].filter(_ => rng.below(2) == 0)
    for name in connected { _ = sign_in(name) }
    rng.shuffle(edit names)
    for name in names {
      report([name], sights[name])
      wait(1s)
    }

    for name in connected { close(name) }
    expect ["taco", "pho"].map(name => sign_in(name)) == statuses
  })
}

test "a driver who finds someone else in the bay keeps their place" {
  with_server(() => {
    checked_in = load_taco()
    expect send("gyro", "HELLO {token_of("gyro")}\nBLOCKED north").ends_with("ERR not-in-line\n")
    expect send("pho", "BLOCKED north") == "ERR not-your-bay\n"
    expect send("taco", "BLOCKED south") == "ERR not-your-bay\n"
    expect send("taco", "BLOCKED north") == "OK\nWAITING {checked_in} 1\n"
    expect heard_by("taco") == ""

    report(north, "EMPTY")
    expect heard_by("taco").starts_with("CALLED {checked_in} north ")
  })
}
