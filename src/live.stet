// What's known only while the server runs. None of it is saved, since none of it would still be
// true after a restart.
import net
import shared_state { SharedState, Table, Visitor }
import tasks
import ./roster { Device, Role, Roster, bay_of }
import ./sensors { Bay, Report, Sight, View }

const news_interval = 250ms

// The store makes some of its syncs on this thread, and no device's lines are read meanwhile. So
// after a wait that took this long, the devices may have said things that we don't know yet.
pub const long_wait = 1s

// Wakes the connections, so that each can see whether it has something to tell its device.
pub const news = tasks.Notify.new()

pub shared port Live = SharedState<State>

pub type State {
  links: Table<Text, Link> = Table(),  // By the device's name.
  last_connection_id: Int = 0,
  bays: Table<Text, Bay> = Table(),
  stale_after: Duration,
  caught_up_at: MonotonicTime,  // All that had arrived by then has been read.
}

fn State.visit_tables(edit self, edit visitor: Visitor) {
  @links.visit(edit visitor)
  @bays.visit(edit visitor)
}

pub fn new(roster: Roster, stale_after: Duration) -> SharedState<State> {
  var state = State { stale_after, caught_up_at: Clock.monotonic() }
  for bay, sensors in roster.bays() { state.bays.put(bay, Bay(sensors)) }
  shared_state.new(state, State.visit_tables)
}

// Waking on a timer, and not at each event, keeps a busy device from making work for all the
// others. The timer also shows when the connections last had a turn that no pause interrupted.
pub fn keep_time() {
  loop {
    start = Clock.monotonic()
    if tasks.sleep(news_interval) is not :woke { return }
    if Clock.monotonic() - start < long_wait {
      shared_state.change(Live, (state, _) => state.caught_up_at = start)
    }

    news.wake_all()
  }
}

// ## Sessions

// The newest connection that a device has signed in on. It's remembered once it has closed, since
// an older one's lines may still be on their way.
data Link {
  role: Role,
  connection_id: Int,
  socket: net.ConnId,
  is_open: Bool,
  has_line_pending: Bool = true,  // It has a line left to deal with, which is at first its HELLO.
  is_saving: Bool,  // A command is being saved, which may have come on an older connection.
}

fn link_of(name: Text) -> Link { shared_state.read(Live, state => state.links.at(name)) }

// A connection that opens later gets a higher id, even if their times tie.
pub data Opening { connection_id: Int, at: MonotonicTime }

pub fn note_opening() -> Opening {
  connection_id = shared_state.change(Live, (state, _) => {
    state.last_connection_id += 1
    state.last_connection_id
  })

  Opening { connection_id, at: Clock.monotonic() }
}

// A device counts as connected for as long as its newest connection's Session exists.
pub unique type Session { name: Text, connection_id: Int } cleanup end_session(name, connection_id)

// Replaces the device's older connection, which may have died without our noticing. Returns none if
// the device has already signed in on a newer one.
pub fn begin_session(device: Device, connection_id: Int, socket: net.ConnId) -> Session? {
  Device { name, role } = device
  is_newest = shared_state.change(Live, (state, tx) => {
    if state.links.get(name) is some(link) {
      if link.connection_id > connection_id { return false }
      if link.is_open { tx.wake_all(news) }
    }

    is_saving = state.links.get(name)?.is_saving else false
    state.links.put(name, Link { role, connection_id, socket, is_open: true, is_saving })
    true
  })

  if is_newest { Session { name, connection_id } } else { none }
}

fn end_session(name: Str, connection_id: Int) {
  shared_state.change(Live, (state, _) => {
    edit link = state.links.at_to_edit(name)
    if link.connection_id == connection_id { link.is_open = false }
  })
}

pub fn Session.set_line_pending(self, is_pending: Bool) {
  shared_state.change(Live, (state, _) => {
    edit link = state.links.at_to_edit(@name)
    if link.connection_id == @connection_id { link.has_line_pending = is_pending }
  })
}

// The store may save two changes that overlap in either order. So a command has to wait for any
// that the device began on an older connection. Returns false if a shutdown cuts that short.
pub fn Session.wait_for_older_save(self) -> Bool {
  news.wait_until(() => not link_of(@name).is_saving)
}

// A device counts as saving a command for as long as this exists. It has at most one, since each
// waits for the one before.
pub unique type Save { name: Text } cleanup set_saving(name, false)

pub fn Session.begin_save(self) -> Save {
  set_saving(@name, true)
  Save { name: @name }
}

fn set_saving(name: Str, is_saving: Bool) {
  shared_state.change(Live, (state, _) => state.links.at_to_edit(name).is_saving = is_saving)
}

pub fn Session.is_replaced(self) -> Bool {
  shared_state.read(Live, state => state.links.at(@name).connection_id != @connection_id)
}

// ## Sensors

pub fn stale_after() -> Duration { shared_state.read(Live, state => state.stale_after) }

pub fn record(sensor: Str, sight: Sight) {
  claim before Bay.record(_, name, made) {
    name == sensor and made.sight == sight and last arrival_time() returned at and made.at == at
  }

  report = Report { sight, at: arrival_time() }
  shared_state.change(Live, (state, _) => {
    state.bays.at_to_edit(bay_of(sensor)).record(sensor, report)
  })
}

// When a line that has just been read arrived. After a pause, it may have been waiting throughout.
fn arrival_time() -> MonotonicTime {
  claim any Clock.monotonic() returned now { result == now or now - result >= long_wait }

  now = Clock.monotonic()
  caught_up_at = shared_state.read(Live, state => state.caught_up_at)
  if now - caught_up_at < long_wait { now } else { caught_up_at }
}

// ## Snapshots

// What the devices show of the yard, at one moment.
pub data Snapshot {
  connected: Set<Text>,   // Only drivers, since a dispatcher may now have a truck's name.
  bays: Map<Text, View>,  // In the order of their names.
}

pub fn snapshot() -> Snapshot {
  now = Clock.monotonic()
  shared_state.read(Live, state => state.snapshot(now))
}

fn State.snapshot(self, now: MonotonicTime) -> Snapshot {
  claim every name in result.connected {
    @links.at(name).is_open and @links.at(name).role is :truck
  }

  claim every name in @bays.keys() { result.bays.has(name) }
  claim every name, view in result.bays { view == @bays.at(name).view(now, @stale_after) }

  bays = Map.of(@bays.keys().sorted(), name => (name, @bays.at(name).view(now, @stale_after)))

  // Without this step, the last claim takes a long search.
  prove every name, view in bays { view == @bays.at(name).view(now, @stale_after) }
  drivers = @links.keys().filter(name => @links.at(name).is_open and @links.at(name).role is :truck)
  Snapshot { connected: Set.of(drivers), bays }
}

// Returns those of these drivers who may have hung up unnoticed, or whose command is being saved.
pub fn in_doubt(connected: Set<Text>) -> Set<Text> {
  claim every name in connected { result.has(name) or is_caught_up(name) returned true }
  claim every name in result { is_caught_up(name) returned false }

  var names = Set<Text>()
  for name in connected {
    if not is_caught_up(name) { names.add(name) }
  }

  names
}

// Any line that hasn't been dealt with may have a hang-up behind it. The system is asked too, since
// a connection that's waiting for a line may be slow to get its turn.
fn is_caught_up(name: Text) -> Bool {
  claim last link_of(name) returned link
    and result
      == (not link.has_line_pending
        and not link.is_saving
        and last Net.peek(link.socket) returned :quiet)

  link = link_of(name)
  not link.has_line_pending and not link.is_saving and Net.peek(link.socket) is :quiet
}
