// Calls waiting trucks to a commissary's loading bays. README.md describes the protocol.
import cli
import net
import system
import tasks
import tls
import server/config
import server/listener
import server/saved_state
import ./calls
import ./live { Live }
import ./announcer { Announcer }
import ./roster { Roster }
import ./saved { database }
import ./screens
import ./talk
import ./yard { CallLimit, Policy }

type Period = Duration where it >= 1s

data Options is cli.Cli {
  listen: net.Address,          // where devices connect
  devices: cli.File,            // the file that gives each device's name, role and token
  data: cli.File?,              // the folder in which the line is saved (data by default)
  call_time: Period = 5m,       // how long a call stands
  ignore_limit: CallLimit = 2,  // how many ignored calls pause a truck (0 for never)
  stale_after: Period = 30s,    // how long a sensor's report is believed
  cert: cli.File?,              // a certificate chain in PEM, which makes every connection use TLS
  key: cli.File?,               // its private key
}

// There's no way around talk.stet's claims of who may do and see what.
claim never uses live.record except [talk.run]
claim never uses yard.Yard.check_in except [talk.run]
claim never uses yard.Yard.remove except [talk.run]
claim never uses yard.Yard.restore except [talk.run]
claim never uses yard.Yard.give_back except [talk.run]
claim never uses yard.Yard.pause except [talk.run]
claim never uses yard.Yard.resume except [talk.run]
claim never uses talk.run except [talk.serve_device]
claim never uses screens.dispatcher_board except [screens.current]
claim never uses screens.current except [talk.serve_device]
claim never uses talk.serve_device except [talk.handle_connection]

// Nor can a call be made, or reach a driver, by any other way than the ones in calls.stet.
claim never uses yard.Yard.advance except [calls.advance]
claim never uses Announcer.announce except [calls.announce_calls]
claim never uses calls.announce_calls except [calls.run_round]

// Nothing else changes the saved line.
claim never uses saved.change except [talk.run, calls.run_round, calls.withdraw_at_shutdown]
claim never uses saved_state.Database.change except [saved.change]

// The exit code is 2 for a bad option, 3 if the data is in use, 4 if it's damaged, and 1 for any
// other failure.
fn main() {
  system.private_file_modes()
  options = cli.read<Options>("commissary")
  roster = Roster(config.tokens_from_file(options.devices.path()))
  identity = load_identity(options)
  data: Path = options.data?.path() else "data"
  policy = Policy { call_time: options.call_time, ignore_limit: options.ignore_limit }
  with saved_state.Store = database.open_in(data), Live = live.new(roster, options.stale_after) {
    with Announcer = announcer.new(database.state().yard) {
      database.upkeep().run(() => serve(options.listen, identity, roster, policy))
    }
  }
}

fn load_identity(options: Options) -> tls.Identity? {
  match (options.cert, options.key) {
    (some(cert), some(key)) => config.load_identity(cert.path(), key.path())
    (none, none) => none
    else => fail cli.invalid("commissary", "--cert and --key go together")
  }
}

fn serve(address: net.Address, identity: tls.Identity?, roster: Roster, policy: Policy) {
  has_listened = listener.serve(
    address.host,
    address.port,
    talk.options,
    port => Console.line("listening on {address.line_with_port(port)}"),
    connection => talk.handle_connection(edit connection, identity, roster),
    talk.send_goodbye,
    background: () => _ = tasks.all(live.keep_time, () => calls.run(policy)),
  )
  if not has_listened { tasks.quit(1) }
}
