// Handles one connection: it signs the device in, and then answers its commands and keeps its
// screen up to date.
import error
import net
import tls { Tls }
import server/auth_throttle
import server/listener
import ./live { Session }
import ./protocol { Command }
import ./announcer { Announcer }
import ./roster { Device, Roster }
import ./saved
import ./screens { Screen }
import ./yard { Refusal, Yard }

const max_line_size = 256
const hello_timeout = 10s

// A connection can die without closing, so a device that's quiet for this long has lost its signal.
const quiet_timeout = 60s

pub const options: listener.Options = listener.Options {
  idle_timeout: hello_timeout,
  request_read_timeout: 10s,
  shutdown_timeout: 4s,
  files_per_connection: 0,
}

// The device has signed in on a newer connection.
type Replaced {}

pub fn handle_connection(
  edit connection: listener.Connection,
  identity: tls.Identity?,
  roster: Roster,
) {
  // A connection is served as the device whose token it gave, and as no other.
  claim before serve_device(_, _, device) {
    last auth_throttle.verify_token_text(_, _, _) returned :valid(owner)
      and device == roster.device(owner)
  }

  opening = live.note_opening()
  if identity is some(own) {
    connection.start_tls(socket => Tls.accept(socket, own, [], none) is :secured)
  }

  connection.mark_idle()
  token = protocol.parse_hello(connection.read_line(max_line_size))
    else return connection.send("BYE bad-command\n")

  match auth_throttle.verify_token_text(connection.socket, token, roster.tokens) {
    :valid(name) => serve_device(edit connection, opening, roster.device(name)) catch Replaced(_) {
      connection.send("BYE replaced\n")
    }
    :invalid => connection.send("BYE bad-token\n")
    :try_later => connection.send("BYE try-later\n")
  }
}

fn serve_device(edit connection: listener.Connection, opening: live.Opening, device: Device) {
  // It acts only in that device's name, and runs only the commands of its role.
  claim before live.begin_session(own, _, _) { own == device }
  claim before run(sender, command) {
    sender == device and match command {
      :ping => true
      :check_in | :leave | :blocked(_) | :pause | :resume => device.role is :truck
      :report(_) => device.role is :sensor
      :remove(_) | :restore(_) | :pause_truck(_) | :resume_truck(_) => device.role is :dispatcher
    }
  }

  // A connection that has been replaced runs no more commands, however long its link has stalled.
  claim before run(_, _) {
    last live.Session.is_replaced(_) returned false
      and (after listener.Connection.send(_, _) returned _ { is_found_current() })
      and (after listener.Connection.flush(_) returned _ { is_found_current() })
      and (after listener.Connection.read_line_or(_, _, _, _) returned _ { is_found_current() })
      and (after live.Session.wait_for_older_save(_) returned _ { is_found_current() })
  }

  // Nor can a command that it had already begun be saved after one from the new connection.
  claim before saved.change(_) { last live.Session.wait_for_older_save(_) returned true }

  // A new connection starts from a blank screen, so a driver who reconnects is sent any call again.
  // After that, each update starts from the one before.
  claim before screens.updates(from, _) {
    (screens.updates never called and from is :blank)
      or (last screens.updates(_, sent) returned _ and identical(from, sent))
  }

  claim before screens.updates(_, to) {
    last screens.current(own) returned latest and own == device and identical(to, latest)
  }

  // The server never waits for a device without having sent it the latest update.
  claim before listener.Connection.read_line_or(_, _, _, _) {
    (last screens.updates(_, _) returned lines
      and last listener.Connection.send(_, bytes) returned _
      and bytes == lines.bytes)
  }

  // Nor does it wait for the disk while `send` is holding anything back.
  claim before saved.change(_) {
    after listener.Connection.send(_, _) returned _ { listener.Connection.flush(_) returned _ }
  }

  // The rounds are told of that wait first, so that the truck doesn't pull in during it.
  claim before saved.change(_) { last live.set_saving(_, is_saving) returned _ and is_saving }

  // Nor does it pull in while any other line is being dealt with.
  claim before run(_, _) { is_marked_pending() }

  session = live.begin_session(device, opening.connection_id, connection.socket)
    else fail Replaced {}

  // A report is timed by its arrival, so one that was held up until it's stale must never be read.
  connection.idle_timeout = if device.role is :sensor { live.stale_after() } else { quiet_timeout }
  connection.send("OK {device.role.name} {device.name}\n")
  var last_sent = Screen.blank, last_line_at = opening.at
  loop {
    invariant is_marked_pending()

    line = next_line(edit connection, session, device, edit last_sent)
    if device.role is :sensor { time_sensor_line(edit last_line_at) }
    command =
      protocol.parse_command(device.role, line) else return connection.send("BYE bad-command\n")

    // A sensor never waits for the disk, and its last reports have to count even if it has hung up.
    reply = if command.needs_save() {
      reply_once_saved(edit connection, session, device, command)
    } else {
      reply_to(device, command)
    }

    connection.send("{reply}\n")
  }
}

spec fn is_found_current() -> Bool { live.Session.is_replaced(_) returned false }

// A session begins with a line pending.
spec fn is_marked_pending() -> Bool {
  live.Session.set_line_pending never called
    or (last live.Session.set_line_pending(_, is_pending) returned _ and is_pending)
}

// A line that straggles in on an old connection mustn't undo what the new one has said. So this
// comes between each wait and the next command.
fn stop_if_replaced(session: Session) {
  if session.is_replaced() { fail Replaced {} }
}

fn send_news(edit connection: listener.Connection, device: Device, edit last_sent: Screen) {
  latest = screens.current(device)
  connection.send(screens.updates(last_sent, latest))
  last_sent = latest
}

// Keeps the device's screen up to date until it has sent a line. The connection is marked as having
// a line pending at all times but while this waits for one, since a hang-up may be behind any line.
fn next_line(
  edit connection: listener.Connection,
  session: Session,
  device: Device,
  edit last_sent: Screen,
) -> List<u8> {
  var has_waited = false  // Most lines of a burst needn't, and marking each would be slow.
  loop {
    invariant has_waited or is_marked_pending()

    // The news goes first, since the wait only ends early for a screen that has changed again.
    send_news(edit connection, device, edit last_sent)
    connection.mark_idle()
    if not has_waited and not connection.buffered().has('\n') {
      has_waited = true
      session.set_line_pending(false)
    }

    input = connection.read_line_or(
      max_line_size,
      live.news,
      () => session.is_replaced() or screens.current(device) != last_sent,
    )

    stop_if_replaced(session)
    line = input else continue
    if has_waited { session.set_line_pending(true) }
    return line
  }
}

// Ends the connection if the line that has just been read may be stale. The idle timeout misses one
// that was held up with the HELLO, or that arrived while a slow disk had paused the whole server.
fn time_sensor_line(edit last_line_at: MonotonicTime) {
  now = Clock.monotonic()
  if now - last_line_at >= live.stale_after() { fail listener.EndReason.idle }
  last_line_at = now
}

// These steps have to stay in this order.
fn reply_once_saved(
  edit connection: listener.Connection,
  session: Session,
  device: Device,
  command: Command,
) -> Text {
  // First come the waits: for the link to take what was held back, and for any older command.
  connection.flush()
  if not session.wait_for_older_save() { fail listener.EndReason.draining }

  // The device may have given up on this connection during either. Nothing waits between this check
  // and the mark, so any connection that replaces it later will find the mark and wait its turn.
  stop_if_replaced(session)
  _save = session.begin_save()
  reply_to(device, command)
}

fn reply_to(device: Device, command: Command) -> Text {
  // A reply has no room to say anything of another truck.
  claim result is "OK" | "ERR not-in-line" | "ERR not-your-bay" | "ERR already-loading"
    | "ERR ask-dispatcher" | "ERR nothing-to-restore" | "ERR try-later"

  run(device, command) catch e {
    match e {
      Refusal(:not_in_line) => return "ERR not-in-line"
      Refusal(:not_your_bay) => return "ERR not-your-bay"
      Refusal(:already_loading) => return "ERR already-loading"
      Refusal(:ask_dispatcher) => return "ERR ask-dispatcher"
      Refusal(:nothing_to_restore) => return "ERR nothing-to-restore"
      error.Error(failure) => {
        Log.line("can't save a change: {failure}")
        return "ERR try-later"
      }
    }
  }

  "OK"
}

fn run(device: Device, command: Command) {
  // A device speaks only for itself, unless it's a dispatcher whose command names a truck.
  claim before live.record(sensor, sight) { command == :report(sight) and sensor == device.name }
  claim before Yard.check_in(_, name, _) { command is :check_in and name == device.name }
  claim before Yard.give_back(_, name, bay) { command == :blocked(bay) and name == device.name }
  claim before Yard.restore(_, name) { command == :restore(name) }
  claim before Yard.remove(_, name, _) {
    command == :remove(name) or (command is :leave and name == device.name)
  }

  claim before Yard.pause(_, name, sender) {
    match sender {
      :driver => command is :pause and name == device.name
      :dispatcher => command == :pause_truck(name)
    }
  }

  claim before Yard.resume(_, name, sender) {
    match sender {
      :driver => command is :resume and name == device.name
      :dispatcher => command == :resume_truck(name)
    }
  }

  match command {
    :ping => {}
    :check_in => saved.change((yard, now) => yard.check_in(device.name, now))
    :leave => remove(device.name)
    :blocked(bay) => saved.change((yard, _) => yard.give_back(device.name, bay))
    :pause => saved.change((yard, _) => yard.pause(device.name, :driver))
    :resume => saved.change((yard, _) => yard.resume(device.name, :driver))
    :report(sight) => live.record(device.name, sight)
    :remove(truck) => {
      remove(truck)
      Log.line("{device.name} removed {truck}")
    }
    :restore(truck) => {
      saved.change((yard, _) => yard.restore(truck))
      Log.line("{device.name} restored {truck}")
    }
    :pause_truck(truck) => saved.change((yard, _) => yard.pause(truck, :dispatcher))
    :resume_truck(truck) => saved.change((yard, _) => yard.resume(truck, :dispatcher))
  }
}

fn remove(name: Str) {
  // No call is announced to the truck between this look and the end of the save.
  claim before Announcer.announced_yard() { Announcer.begin_removal(name) called }
  claim before saved.change(_) {
    Announcer.announced_yard() called and Announcer.end_removal(_) never called
  }

  _removal = Announcer.begin_removal(name)
  announced = Announcer.announced_yard()
  saved.change((yard, _) => yard.remove(name, announced))
}

pub fn send_goodbye(socket: net.Conn, reason: listener.EndReason) {
  word = match reason {
    :full => "full"
    :idle => "quiet"
    :draining => "shutdown"
    :too_long => "bad-command"
    :stopped(_) | :closed | :aborted => return
  }

  _ = Net.write(socket, "BYE {word}\n")
}
