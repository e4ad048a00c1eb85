// Parses the lines that devices send. README.md describes the protocol.
import ./roster { Role }
import ./sensors { Sight }

pub type Command =
  | ping
  | check_in
  | leave
  | blocked(bay: Text)
  | pause
  | resume
  | report(Sight)
  | remove(truck: Text)
  | restore(truck: Text)
  | pause_truck(truck: Text)
  | resume_truck(truck: Text)

pub fn Command.needs_save(self) -> Bool { self is not :ping | :report(_) }

// Returns the token from a connection's first line.
pub fn parse_hello(line: [u8]) -> Text? {
  ["HELLO", token] = (try line.utf8()).words().list() else return none
  token
}

// Returns none unless the line is a command that this role may give.
pub fn parse_command(role: Role, line: [u8]) -> Command? {
  claim if result is some(:check_in | :leave | :blocked(_) | :pause | :resume) { role is :truck }
  claim if result is some(:report(_)) { role is :sensor }
  claim if result is some(:remove(_) | :restore(_) | :pause_truck(_) | :resume_truck(_)) {
    role is :dispatcher
  }

  match (role, (try line.utf8()).words().list()) {
    (_, ["PING"]) => :ping
    (:truck, ["CHECKIN"]) => :check_in
    (:truck, ["LEAVE"]) => :leave
    (:truck, ["BLOCKED", bay]) => :blocked(bay)
    (:truck, ["PAUSE"]) => :pause
    (:truck, ["RESUME"]) => :resume
    (:sensor, ["OCCUPIED"]) => :report(:occupied)
    (:sensor, ["EMPTY"]) => :report(:empty)
    (:dispatcher, ["REMOVE", truck]) => :remove(truck)
    (:dispatcher, ["RESTORE", truck]) => :restore(truck)
    (:dispatcher, ["PAUSE", truck]) => :pause_truck(truck)
    (:dispatcher, ["RESUME", truck]) => :resume_truck(truck)
    else => none
  }
}
