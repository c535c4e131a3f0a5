// What kiosks and staff do in a scene. Each connection has a name, and opens when it's first used.
import server/scenarios { close, write_bytes }

// Sends a request on the named connection, which stays open, and returns what arrives.
pub fn send(connection: Str, request: Str) -> Text {
  write_bytes(connection, "{request}\n", 10s).bytes().utf8_lossy().trim_end()
}

// Returns what the server has sent without being asked.
pub fn receive(connection: Str) -> Text {
  write_bytes(connection, "", 1s).bytes().utf8_lossy().trim_end()
}

pub fn sign_in(connection: Str, name: Str = "ann") {
  expect send(connection, "STAFF {name}-0123456789abcdef") == "OK"
}

// Opens a session, from a kiosk to a gate, with the given time until boarding. Most of a second
// is added, so that the whole seconds that are left don't change during the next few requests.
pub fn open(connection: Str, kiosk_and_gate: Str, left: Duration, needs: Str = "") -> Text {
  send(connection, "OPEN {kiosk_and_gate} {Clock.now() + left + 950ms} {needs}")
}

// Ann commits a batch. Returns what the kiosk hears of it.
pub fn news_of(batch: Str) -> Text {
  expect send("ann", "COMMIT {batch}").starts_with("OK ")
  receive("kiosk")
}

// The kiosk's reply, with each line cut off before `spare`.
pub fn answer_to(request: Str) -> Text {
  send("kiosk", request).lines().map(line => "{line.cut_text(" spare=").0}").join("\n")
}

// Asks for a list on a new connection of staff's, and returns the words of each of its lines.
fn audit(request: Str) -> List<List<Text>> {
  sign_in("auditor")
  listing = send("auditor", request)
  close("auditor")
  listing.lines()[1..].map(line => line.words().map(word => "{word}"))
}

pub fn closed_ids() -> List<Text> { audit("CLOSURES").map(words => words[1]) }

// Each wait, as `id:seconds`.
pub fn listed_waits() -> List<Text> {
  audit("WAITS").map(words => "{words[1]}:{words[2].trim_prefix("seconds=")}")
}
