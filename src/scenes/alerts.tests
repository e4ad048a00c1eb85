// What the dispatcher is told of the sensors, and how long a report is believed.
import server/scenarios { set_disk_fault, wait }
import ./helpers {
  begin_slow_call, heard_by, join_line, north, receive, report, send, sign_in, silent_bays,
  sync_time, token_of, with_server,
}

with scenarios

test "the dispatcher is told when a sensor goes silent, and when it's back" {
  with_server(() => {
    report(north, "EMPTY")
    expect sign_in("dana").contains("BAY north free\nBAY south held\n")
    wait(20s)
    report(["north/a"], "EMPTY")
    expect heard_by("dana") == ""
    wait(10s)
    expect heard_by("dana") == "BAY north held\nALERT north silent north/b\n"
    report(["north/b"], "EMPTY")
    expect heard_by("dana") == "GONE ALERT north silent\nBAY north free\n"
  })
}

test "the dispatcher is told when sensors disagree, and when they agree again" {
  with_server(() => {
    report(north, "EMPTY")
    _ = sign_in("dana")
    report(["north/b"], "OCCUPIED")
    expect heard_by("dana")
      == "BAY north held\nALERT north disagree occupied=north/b empty=north/a\n"
    report(["north/a"], "OCCUPIED")
    expect heard_by("dana") == "GONE ALERT north disagree\nBAY north occupied\n"
  })
}

test "a bay is shown as held until each sensor has spoken since a vehicle was seen" {
  with_server(() => {
    report(north, "EMPTY")
    for sight in ["OCCUPIED", "EMPTY"] { report(["north/a"], sight) }
    expect sign_in("dana").contains("BAY north held\nBAY south held\n")
    report(["north/b"], "EMPTY")
    expect heard_by("dana") == "BAY north free\n"
  })
}

test "sensors that disagree are still reported when a third falls silent" {
  with_server(sensors: ["north/a", "north/b", "north/c"], () => {
    report(["north/c"], "EMPTY")
    wait(20s)
    report(["north/a"], "OCCUPIED")
    report(["north/b"], "EMPTY")
    expect sign_in("dana")
      .ends_with("ALERT north disagree occupied=north/a empty=north/b,north/c\n")
    wait(10s)
    expect heard_by("dana")
      == "ALERT north silent north/c\nALERT north disagree occupied=north/a empty=north/b\n"
  })
}

test "a ping doesn't keep a sensor's report fresh" {
  with_server(() => {
    _ = sign_in("north/a")
    expect send("north/a", "EMPTY") == "OK\n"
    wait(20s)
    expect send("north/a", "PING") == "OK\n"
    wait(11s)
    expect sign_in("dana") == "OK dispatcher dana\n{silent_bays}"
  })
}

test "a sensor that keeps reporting keeps its connection" {
  with_server(() => {
    _ = sign_in("north/a")
    for _ in 0..3 {
      wait(29s)
      expect send("north/a", "EMPTY") == "OK\n"
    }
  })
}

test "a report that's held up until it would be stale isn't believed" {
  with_server(() => {
    _ = sign_in("north/a")
    wait(31s)
    expect send("north/a", "EMPTY") == "BYE quiet\n"
    expect sign_in("dana") == "OK dispatcher dana\n{silent_bays}"
  })
}

test "nor is a report that's held up along with its HELLO" {
  with_server(settings: ["--stale-after", "5s"], () => {
    _ = receive("north/a")
    wait(5s)
    expect send("north/a", "HELLO {token_of("north/a")}\nEMPTY") == "OK sensor north/a\nBYE quiet\n"
    expect sign_in("dana") == "OK dispatcher dana\n{silent_bays}"
  })
}

// ## On a slow disk

test "alerts don't wait for a slow disk" {
  with_server(() => {
    _ = begin_slow_call(:idle_disk)
    _ = sign_in("dana")
    report(["north/a"], "OCCUPIED")
    expect heard_by("dana")
      == "BAY north held\nALERT north disagree occupied=north/a empty=north/b\n"
  })
}

test "a dispatcher who removes several trucks at once hears an alert before they're all saved" {
  with_server(() => {
    for name in ["taco", "pho", "gyro"] { _ = join_line(name) }
    _ = sign_in("dana")
    set_disk_fault(:slow(sync_time))
    expect send("dana", "REMOVE taco\nREMOVE pho\nREMOVE gyro") == ""
    report(["north/a"], "OCCUPIED")
    report(["north/b"], "EMPTY")
    wait(sync_time)
    expect receive("dana").contains("ALERT north disagree")
  })
}
