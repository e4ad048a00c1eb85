// A call that's slow to save, and may be the wrong one by the time that it's saved.
import server/scenarios { close, set_disk_fault, wait }
import ./helpers {
  begin_slow_call, call_taco, heard_by, join_line, north, north_call, receive, report, send,
  sign_in, south, sync_time, token_of, untimed, wait_for_disk, with_server,
}

with scenarios

test "a call is made once a slow disk has saved it" {
  with_server(() => {
    checked_in = begin_slow_call(each(:idle_disk, :busy_disk))
    wait_for_disk()
    expect untimed(receive("taco")) == north_call
    expect sign_in("dana").contains("TRUCK taco 1 {checked_in} online 0 called north ")
  })
}

test "nobody is sent to a bay that a vehicle entered while the call was being saved" {
  with_server(() => {
    checked_in = begin_slow_call(each(:idle_disk, :busy_disk))
    report(north[..each(1, 2)], "OCCUPIED")
    wait_for_disk()
    for name in ["taco", "pho"] { expect receive(name) == "" }
    expect sign_in("dana").contains("TRUCK taco 1 {checked_in} online 0 waiting\n")

    // That vehicle wasn't taco, so its leaving doesn't end taco's turn.
    set_disk_fault(:ok)
    report(north, "EMPTY")
    expect untimed(heard_by("taco")) == north_call
  })
}

test "nobody is sent to a bay whose reports went stale while the call was being saved" {
  with_server(settings: ["--stale-after", "4s"], () => {
    _ = begin_slow_call(each(:idle_disk, :busy_disk))
    wait_for_disk()
    expect receive("taco") == ""
  })
}

test "a call that ends while it's being saved isn't announced, and doesn't count as missed" {
  with_server(settings: ["--call-time", "4s"], () => {
    checked_in = begin_slow_call(:idle_disk)
    set_disk_fault(:ok)
    wait(sync_time)
    expect untimed(receive("taco")) == north_call
    expect sign_in("dana").contains("TRUCK taco 1 {checked_in} online 0 called north ")
  })
}

test "a truck that hangs up while its call is being saved is passed over, and keeps its place" {
  with_server(() => {
    checked_in = begin_slow_call(each(:idle_disk, :busy_disk))
    close("taco")
    wait_for_disk()
    expect untimed(receive("pho")) == north_call
    expect sign_in("dana").contains("TRUCK taco 1 {checked_in} offline 0 waiting\n")
  })
}

test "a truck that reconnects while a later truck's call is being saved gets the bay" {
  with_server(() => {
    checked_in = join_line("taco")
    close("taco")
    _ = join_line("pho")
    set_disk_fault(:slow(sync_time))
    report(north, "EMPTY")
    wait(1s)
    expect sign_in("taco") == "OK truck taco\nWAITING {checked_in} 1\n"
    wait_for_disk()
    expect untimed(receive("taco")) == north_call
    expect untimed(receive("pho")) == "WAITING TIME 1\n"
  })
}

test "a call that was heard stands, whatever happens while another is being saved" {
  with_server(() => {
    _ = call_taco()
    set_disk_fault(:slow(sync_time))
    report(south, "EMPTY")
    wait(1s)
    close("taco")
    report(["north/a", "south/a"], "OCCUPIED")
    wait_for_disk()
    expect untimed(sign_in("taco")) == "OK truck taco\n{north_call}"
    expect receive("pho") == ""
  })
}

test "a driver who reconnects and checks in at once hears their call, though the disk is busy" {
  with_server(() => {
    _ = call_taco()
    close("taco")
    _ = sign_in("gyro")
    set_disk_fault(:slow(sync_time))
    expect send("gyro", "CHECKIN") == ""
    expect untimed(send("taco", "HELLO {token_of("taco")}\nCHECKIN"))
      == "OK truck taco\n{north_call}"
  })
}
