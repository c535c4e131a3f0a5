// directions --listen HOST:PORT [--staff-listen HOST:PORT] --map FILE [--data DIR]
//   [--quiet-seconds N]
//
// Walking directions for airport kiosks. README.md describes the protocol. STAFF_TOKENS holds
// the staff's `name:token` pairs, with commas between them.
import cli
import net
import settings
import system
import tasks
import server/auth_throttle
import server/config
import server/saved_state
import ./conditions { QuietSeconds }
import ./doors { Service }
import ./kiosk { Kiosk }
import ./map_file { MapFile }
import ./replies
import ./search { Search }
import ./session { Session }
import ./snapshots { Snapshots }
import ./staff
import ./staff_tokens
import ./state { State, database }
import ./talk
import ./terminal { Terminal }

// Nothing is saved for a client that hasn't given a valid token, and it isn't shown who closed
// or reported what.
claim before saved_state.Database.change(_, _, _) inside staff.sign_in {
  auth_throttle.verify_token_text returned :valid(_)
}

claim before replies.closure_list(_) inside staff.sign_in {
  auth_throttle.verify_token_text returned :valid(_)
}

claim before replies.wait_list(_) inside staff.sign_in {
  auth_throttle.verify_token_text returned :valid(_)
}

// Kiosks are only answered under `serve`, whose rule covers the map.
claim never uses talk.handle_connection except [serve]

// The map is only searched by way of `begin` and `catch_up`, which use a helper thread so that no
// closure waits for them.
claim never uses Search.new except [Session.new, Session.caught_up]
claim never uses Session.new except [Kiosk.begin]
claim never uses Session.caught_up except [Kiosk.catch_up]

// Only `latest` fills the kiosks' cache.
claim never uses Snapshots except [snapshots.latest]

data Options is cli.Cli {
  listen: net.Address,         // where kiosks and staff connect
  staff_listen: net.Address?,  // where only staff connect, however many kiosks there are
  map: cli.File,               // the terminal's map, in JSON
  data: cli.File?,             // the folder that holds the closures and waits (data by default)
  quiet_seconds: Text = "0",   // how far a wait may move without interrupting a kiosk, up to 600
}

// The option is text, since a number on a command line could have a sign.
fn parse_quiet_seconds(digits: Str) -> QuietSeconds? {
  QuietSeconds.of(try digits.parse_digits(10))
}

fn load_map(file: Path) -> Terminal {
  settings.json_file<MapFile>(file).to_terminal() catch map_file.BadMap(bad) {
    fail config.exit_error(2, "the map can't be used: {bad.problem}")
  }
}

// What's missing may have been renamed and not removed, and then it would be open to travelers,
// with no wait.
fn check_map_fits(saved: State, airport: Terminal) {
  claim succeeds == saved.fits(airport)

  missing = saved.missing_from(airport)
  if missing.is_empty() { return }

  var message: LogLine = "the map lacks ids that are closed or have waits ({missing.size} in all):"
  for id in missing.first_items(20) { message.add(" {id}") }
  message.add(". Put them back or list them as retired, as README.md describes")
  fail config.exit_error(2, message)
}

fn serve(options: Options, service: Service, saved: ProofOnly<State>) {
  // Nobody is served from a map that has lost track of a closure or a wait. State.apply keeps
  // that true.
  proved require saved.fits(service.airport)

  database.upkeep().run(() => match options.staff_listen {
    some(staff_address) => service.listen_at_both(options.listen, staff_address)
    none => service.listen_at_one(options.listen)
  })
}

// The exit code is 2 for a bad setting, 3 if the data is in use, 4 if it's damaged, and 1 for any
// other failure.
fn main() {
  system.private_file_modes()  // so that this machine's other users can't read what it saves
  options = cli.read<Options>("directions")
  quiet_seconds = parse_quiet_seconds(options.quiet_seconds)
    else fail cli.invalid("directions", "--quiet-seconds must be decimal digits, from 0 to 600")
  tokens = staff_tokens.load()
  airport = load_map(options.map.path())
  Log.line("the map has {airport.links.size} links and {airport.shops.size} shops")

  data: Path = options.data?.path() else "data"
  with saved_state.Store = database.open_in(data), Snapshots = snapshots.new_cache() {
    saved = database.state()
    check_map_fits(saved, airport)
    serve(options, Service { airport, tokens, quiet_seconds }, proof_only(saved))
  }
}
