// A change that can't be saved.
import server/scenarios { set_disk_fault }
import ./helpers {
  begin_slow_call, call_taco, heard_by, join_line, north, north_call, receive, report, send,
  sign_in, untimed, wait_for_disk, with_server,
}

with scenarios

test "a check-in that can't be saved isn't confirmed" {
  with_server(() => {
    _ = sign_in("taco")
    set_disk_fault(:full)
    expect send("taco", "CHECKIN") == "ERR try-later\n"
    set_disk_fault(:ok)
    expect untimed(send("taco", "CHECKIN")) == "OK\nWAITING TIME 1\n"
  })
}

test "calls wait for a full disk, and then go on" {
  with_server(() => {
    _ = join_line("taco")
    set_disk_fault(:full)
    report(north, "EMPTY")
    expect heard_by("taco") == ""
    set_disk_fault(:ok)
    expect untimed(heard_by("taco")) == north_call
  })
}

test "a call that can't be taken back on a full disk still isn't heard" {
  with_server(() => {
    _ = begin_slow_call(:idle_disk)
    report(north, "OCCUPIED")
    set_disk_fault(:full)
    wait_for_disk()
    expect receive("taco") == ""
    set_disk_fault(:ok)
    expect heard_by("taco") == ""
    report(north, "EMPTY")
    expect untimed(heard_by("taco")) == north_call
  })
}

test "a pause or its end that can't be saved isn't confirmed, and doesn't count" {
  with_server(() => {
    checked_in = call_taco()
    _ = sign_in("dana")
    (name, truck, reason) = each(("taco", "", "driver"), ("dana", " taco", "dispatcher"))
    for (command, status) in [
      ("PAUSE", "PAUSED {checked_in} 1 {reason}\n"),
      ("RESUME", "WAITING {checked_in} 1\n"),
    ] {
      set_disk_fault(:full)
      expect send(name, "{command}{truck}") == "ERR try-later\n"
      set_disk_fault(:ok)
      for device in ["taco", "dana"] { expect heard_by(device) == "" }

      heard = send(name, "{command}{truck}") + heard_by("taco")
      expect heard.starts_with("OK\n") and heard.ends_with(status)
      _ = heard_by("dana")
    }
  })
}
