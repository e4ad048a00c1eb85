// The devices that may connect, as the operator's file lists them.
import error
import server/config

// These are generous for one commissary, and keep the whole line small enough to save at once.
const max_trucks = 1_000
const max_sensors = 1_000
const max_name_size = 32

// A role's number is how the devices file names it.
pub table Role | number: Int {
  truck        | 1
  sensor       | 2
  dispatcher   | 3
}

pub data Device { name: Text, role: Role }

pub type Roster { pub readonly tokens: config.Tokens, roles: Map<Text, Role> }

pub fn Roster.new(take tokens: config.Tokens) -> Roster {
  // Each device in the file is here, with the role that the file gives it.
  claim if succeeds {
    every name in result.tokens.names() { result.roles.has(name) }
  }

  claim if succeeds {
    every name, role in result.roles { result.tokens.names_with(role.number).has(name) }
  }

  var roles = Map<Text, Role>()
  for role in Role.all {
    for name in tokens.names_with(role.number) {
      if roles.has(name) { fail invalid("{name} has two roles") }
      if not is_name_for(role, name) { fail invalid("{name} isn't a name for a {role.name}") }
      roles[name] = role
    }
  }

  for name in tokens.names() {
    if not roles.has(name) { fail invalid("{name}'s role isn't 1, 2 or 3") }
  }

  if roles.count((_, role) => role is :truck) > max_trucks {
    fail invalid("there are over {max_trucks} trucks")
  }

  if roles.count((_, role) => role is :sensor) > max_sensors {
    fail invalid("there are over {max_sensors} sensors")
  }

  Roster { tokens, roles }
}

fn invalid(take problem: LogLine) -> error.Error { config.invalid("--devices", problem) }

// A sensor's name begins with its bay's, as in north/floor.
fn is_name_for(role: Role, name: Str) -> Bool {
  match (role, name.cut('/')) {
    (:sensor, (bay, some(sensor))) => is_word(bay) and is_word(sensor)
    (:sensor, (_, none)) => false
    (:truck | :dispatcher, _) => is_word(name)
  }
}

fn is_word(text: Str) -> Bool {
  1 <= text.size <= max_name_size and text.bytes.all(byte => byte is 'a'..='z' | '0'..='9' | '-')
}

// Returns the device that owns one of the roster's tokens.
pub fn Roster.device(self, name: Str) -> Device {
  claim result.name == name and @roles.get(name) == result.role

  Device { name, role: @roles.get(name) else panic("every token's owner has a role") }
}

// The names of the sensors at each bay. A bay exists because the file lists a sensor there.
pub fn Roster.bays(self) -> Map<Text, List<Text>> {
  // No sensor is left out of its bay, which could then be freed without it.
  claim every name, role in @roles {
    if role is :sensor {
      result.get(name.cut('/').0) is some(sensors) and sensors.has(name)
    }
  }

  var bays = Map<Text, List<Text>>()
  for name, role in @roles {
    if role is :sensor { bays.get_or_insert(bay_of(name), []).push(name) }
  }

  bays
}

pub fn bay_of(sensor: Str) -> Str { sensor.cut('/').0 }
