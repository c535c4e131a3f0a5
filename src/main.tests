// Runs the real main on a simulated network, disk and clock. The tests that do so are in scenes/,
// by topic, and scenes/clients.tests has what their kiosks and staff do.
import net
import server/scenarios { start_command }
import ./sample

pub const arguments = "--listen 127.0.0.1:8090 --map map.json"
const usual_tokens = "ann:ann-0123456789abcdef,bo:bo-0123456789abcdef"

// `options` has any more arguments, or variables as NAME=value, with spaces between them.
fn settings_for(options: Str, tokens: Str) -> List<Text> {
  "{arguments} {options}".words().map(word => "{word}") + ["STAFF_TOKENS={tokens}"]
}

pub fn with_server(
  options: Str = "",
  map: [u8] = sample.map_json,
  tokens: Str = usual_tokens,
  autostart: Bool = true,
  scenario: fn(),
) {
  settings = settings_for(options, tokens)
  scenarios.run(main, autostart, settings.map(each => each[..]), [("map.json", map)], scenario)
}

// Starts a server that has to exit with this code before it listens. Returns what it logged.
pub fn refusal(command: Str = arguments, exit_code: Int = 2) -> Text {
  process = start_command(command)
  expect process.wait_for_exit(5s) == some(exit_code)
  expect process.stdout() == ""
  process.stderr()
}

// Makes every client seem to come from one public address.
data PublicNet {}

PublicNet is Net {
  fn peer_key(self, _c: net.Conn) -> net.PeerKey? {
    net.PeerKey { network: 1, subnet: 0, is_public: true }
  }

  forward listen, listen_as, accept, connect, connect_public, read, write, write_pieces
  forward write_counted, read_some, peek, write_some, wait_for_any, wait_for_close, bytes_written
  forward unacked_bytes, cancel_on_close, shutdown, cancel_holder, close, reset_on_close, is_open
  forward keep_open, attach_to_task
}

fn main_in_public() -> u8 {
  with Net = PublicNet {} { main() }
}

pub fn with_public_clients(scenario: fn()) {
  settings = settings_for("", usual_tokens)
  scenarios.run(
    main_in_public,
    settings: settings.map(each => each[..]),
    files: [("map.json", sample.map_json)],
    scenario,
  )
}
