// Who is called to a free bay, and how long the call stands.
import tasks
import server/scenarios { close, power_loss, start, wait }
import ./helpers {
  call_taco, heard_by, join_line, north, north_call, report, send, sign_in, south, untimed,
  with_server,
}

with scenarios

// ## Making a call

test "a free bay goes to the truck that has waited longest, and to it alone" {
  with_server(() => {
    checked_in = join_line("taco")
    _ = join_line("pho")
    report(["north/a"], "EMPTY")
    expect heard_by("taco") == ""
    _ = sign_in("dana")

    report(["north/b"], "EMPTY")
    ["CALLED", since, "north", until] = heard_by("taco").words().list() else panic("no call")
    expect since == checked_in
    expect untimed(heard_by("pho")) == "WAITING TIME 1\n"
    board = heard_by("dana")
    expect board.contains("TRUCK taco 1 {checked_in} online 0 called north {until}\n")
    expect board.ends_with("BAY north called taco\n")

    report(south, "EMPTY")
    expect untimed(heard_by("pho")) == "CALLED TIME south TIME\n"
    expect heard_by("taco") == ""
  })
}

test "bays are called and listed in the order of their names, and not that of the devices file" {
  with_server(sensors: ["south/a", "north/a"], () => {
    report(["south/a", "north/a"], "EMPTY")
    for (name, bay) in [("taco", "north"), ("pho", "south")] {
      _ = sign_in(name)
      expect untimed(send(name, "CHECKIN") + heard_by(name))
        == "OK\nWAITING TIME 1\nCALLED TIME {bay} TIME\n"
    }

    expect sign_in("dana").ends_with("BAY north called taco\nBAY south called pho\n")
  })
}

test "a truck with no signal is passed over, and is next once it's back" {
  with_server(() => {
    checked_in = join_line("taco")
    for name in ["pho", "gyro"] { _ = join_line(name) }
    close("taco")
    report(north, "EMPTY")
    expect untimed(heard_by("pho")) == north_call

    expect sign_in("taco") == "OK truck taco\nWAITING {checked_in} 1\n"
    report(south, "EMPTY")
    expect heard_by("taco").starts_with("CALLED {checked_in} south ")
    expect untimed(heard_by("gyro")) == "WAITING TIME 2\nWAITING TIME 1\n"
  })
}

test "a call stands while its driver has no signal, and through a power failure" {
  with_server(() => {
    for name in ["taco", "pho"] { _ = join_line(name) }
    report(north, "EMPTY")
    call = heard_by("taco")
    close("taco")
    wait(10s)
    expect sign_in("taco") == "OK truck taco\n{call}"

    power_loss()
    start([])
    for name in ["taco", "pho"] { close(name) }
    expect untimed(sign_in("pho")) == "OK truck pho\nWAITING TIME 1\n"
    report(north, "EMPTY")
    expect heard_by("pho") == ""
    expect sign_in("taco") == "OK truck taco\n{call}"
  })
}

test "removing a no-show passes its bay on" {
  with_server(() => {
    for name in ["taco", "pho"] { _ = join_line(name) }
    report(north, "EMPTY")
    _ = heard_by("pho")
    _ = sign_in("dana")
    expect send("dana", "REMOVE taco").starts_with("OK\n")
    expect untimed(heard_by("taco")) == "{north_call}OUT\n"
    expect untimed(heard_by("pho")) == north_call
  })
}

test "when trucks check in at once for one free bay, just the first is called" {
  with_server(() => {
    names = ["taco", "pho", "gyro"]
    for name in names { _ = sign_in(name) }
    report(north, "EMPTY")
    heard =
      simulate(only: [], () => tasks.map(names, name => send(name, "CHECKIN") + heard_by(name)))

    called = List.filled_by(3, i => i).filter(i => heard[i].contains("CALLED"))
    expect called.size == 1
    expect untimed(sign_in("dana"))
      .contains("TRUCK {names[called[0]]} 1 TIME online 0 called north")
  })
}

test "whatever fails, a call that was heard isn't given to another truck" {
  with_server(() => {
    for name in ["taco", "pho"] { _ = join_line(name) }
    report(["north/a"], "EMPTY")
    _ = sign_in("north/b")
    heard = simulate(() => {
      _ = send("north/b", "EMPTY")
      heard_by("taco").replace("BYE shutdown\n", "")  // One of the faults is a SIGTERM.
    })

    power_loss()
    start([])
    for name in ["taco", "pho", "north/b"] { close(name) }
    _ = sign_in("pho")
    report(north, "EMPTY")
    is_pho_called = heard_by("pho").contains("CALLED")
    status = sign_in("taco")
    expect is_pho_called != status.contains("CALLED")
    if heard.contains("CALLED") { expect status == "OK truck taco\n{heard}" }
  })
}

// ## Calls that lapse

// Lets time pass, while these sensors go on reporting an empty bay and these trucks stay connected.
// Returns what else the trucks heard.
fn pass_time(period: Duration, sensors: [Str], trucks: [Str]) -> Text {
  var heard = ""
  end = Clock.monotonic() + period
  while Clock.monotonic() < end {
    wait(10s)
    report(sensors, "EMPTY")
    for name in trucks { heard.add(send(name, "PING").replace("OK\n", "")) }
  }

  untimed(heard)
}

test "a call lapses after five minutes, and its truck keeps its place" {
  with_server(() => {
    checked_in = call_taco()
    close("taco")
    expect pass_time(280s, north, ["pho"]) == ""
    expect pass_time(30s, north, ["pho"]) == north_call
    expect sign_in("dana").contains("TRUCK taco 1 {checked_in} offline 1 waiting\n")
    expect sign_in("taco") == "OK truck taco\nWAITING {checked_in} 1\n"
  })
}

test "a connected truck that misses its call is called again" {
  with_server(() => {
    checked_in = call_taco()
    expect pass_time(310s, north, ["taco", "pho"]) == north_call
    expect sign_in("dana").contains("TRUCK taco 1 {checked_in} online 1 called north ")
  })
}

test "a call doesn't lapse while a sensor is silent" {
  with_server(() => {
    _ = call_taco()
    close("taco")
    expect pass_time(330s, ["north/a"], ["pho"]) == ""
    report(north, "EMPTY")
    expect untimed(heard_by("pho")) == north_call
  })
}

test "the operator chooses how long calls stand and reports are believed" {
  with_server(settings: ["--call-time", "20s", "--stale-after", "5s"], () => {
    checked_in = call_taco()
    wait(5s)
    expect sign_in("dana").contains("ALERT north silent north/a north/b\n")
    wait(15s)
    report(north, "EMPTY")
    expect heard_by("dana").contains("TRUCK taco 1 {checked_in} online 1 called north ")
  })
}
