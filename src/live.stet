// What's known only while the server runs. None of it is saved, since none of it would still be
// true after a restart.
import shared_state { SharedState, Table, Visitor }
import tasks
import ./roster { Roster, bay_of }
import ./sensors { Bay, Report, Sight, View }

const news_interval = 250ms

// Wakes the connections, so that each can see whether it has something to tell its device.
pub const news = tasks.Notify.new()

pub shared port Live = SharedState<State>

pub type State {
  sessions: Table<Text, Int> = Table(),  // The id of each connected device's session, by its name.
  last_session_id: Int = 0,
  bays: Table<Text, Bay> = Table(),
  stale_after: Duration,
}

fn State.visit_tables(edit self, edit visitor: Visitor) {
  @sessions.visit(edit visitor)
  @bays.visit(edit visitor)
}

pub fn new(roster: Roster, stale_after: Duration) -> SharedState<State> {
  var state = State { stale_after }
  for bay, sensors in roster.bays() { state.bays.put(bay, Bay(sensors)) }
  shared_state.new(state, State.visit_tables)
}

// Waking on a timer, and not at each event, keeps a busy device from making work for all the
// others.
pub fn spread_news() {
  while tasks.sleep(news_interval) is :woke { news.wake_all() }
}

// ## Sessions

// A device counts as connected for as long as its latest Session exists.
pub unique type Session { name: Text, id: Int } cleanup end_session(name, id)

// Replaces any earlier session of the device, whose connection may have died without our noticing.
pub fn begin_session(name: Str) -> Session {
  id = shared_state.change(Live, (state, tx) => {
    if state.sessions.has(name) { tx.wake_all(news) }
    state.last_session_id += 1
    state.sessions.put(name, state.last_session_id)
    state.last_session_id
  })

  Session { name, id }
}

fn end_session(name: Str, id: Int) {
  shared_state.change(Live, (state, _) => {
    if state.sessions.get(name) == id { state.sessions.remove(name) }
  })
}

pub fn Session.is_replaced(self) -> Bool {
  shared_state.read(Live, state => state.sessions.get(@name) != @id)
}

// ## Sensors

pub fn stale_after() -> Duration { shared_state.read(Live, state => state.stale_after) }

pub fn record(sensor: Str, sight: Sight) {
  claim before Bay.record(_, name, made) {
    name == sensor and made.sight == sight and any Clock.monotonic() returned now { made.at == now }
  }

  report = Report { sight, at: Clock.monotonic() }
  shared_state.change(Live, (state, _) => {
    state.bays.at_to_edit(bay_of(sensor)).record(sensor, report)
  })
}

// ## Snapshots

// What the devices show of the yard, at one moment.
pub data Snapshot {
  connected: Set<Text>,
  bays: Map<Text, View>,  // In the order of their names.
}

pub fn snapshot() -> Snapshot {
  now = Clock.monotonic()
  shared_state.read(Live, state => state.snapshot(now))
}

fn State.snapshot(self, now: MonotonicTime) -> Snapshot {
  claim every name, view in result.bays { view == @bays.at(name).view(now, @stale_after) }

  Snapshot {
    connected: Set.of(@sessions.keys()),
    bays: Map.of(@bays.keys().sorted(), name => (name, @bays.at(name).view(now, @stale_after))),
  }
}
