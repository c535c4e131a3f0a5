// These tests run the real main on a simulated network, disk and clock.
import json
import net
import random
import tasks
import time
import server/scenarios {
  checkpoint, connect_to, power_loss, program_is_running, run_command, send_sigterm, set_disk_fault,
  start, start_command, wait, write_bytes, write_file, close, count_files_containing,
}
import ./map_file { ShopEntry }
import ./model { World }
import ./sample
import ./scenes/clients {
  answer_to, closed_ids, listed_waits, news_of, open, receive, send, sign_in,
}
import ./trip { Needs }

with scenarios

pub const arguments = "--listen 127.0.0.1:8090 --map map.json"
const usual_tokens = "ann:ann-0123456789abcdef,bo:bo-0123456789abcdef"

// `options` has any more arguments, or variables as NAME=value, with spaces between them.
fn settings_for(options: Str, tokens: Str) -> List<Text> {
  "{arguments} {options}".words().map(word => "{word}") + ["STAFF_TOKENS={tokens}"]
}

pub fn with_server(
  options: Str = "",
  map: [u8] = sample.map_json,
  tokens: Str = usual_tokens,
  autostart: Bool = true,
  scenario: fn(),
) {
  settings = settings_for(options, tokens)
  scenarios.run(main, autostart, settings.map(each => each[..]), [("map.json", map)], scenario)
}

// Starts a server that has to exit with this code before it listens. Returns what it logged.
pub fn refusal(command: Str = arguments, exit_code: Int = 2) -> Text {
  process = start_command(command)
  expect process.wait_for_exit(5s) == some(exit_code)
  expect process.stdout() == ""
  process.stderr()
}

// Makes every client seem to come from one public address.
data PublicNet {}

PublicNet is Net {
  fn peer_key(self, _c: net.Conn) -> net.PeerKey? {
    net.PeerKey { network: 1, subnet: 0, is_public: true }
  }

  forward listen, listen_as, accept, connect, connect_public, read, write, write_pieces
  forward write_counted, read_some, peek, write_some, wait_for_any, wait_for_close, bytes_written
  forward unacked_bytes, cancel_on_close, shutdown, cancel_holder, close, reset_on_close, is_open
  forward keep_open, attach_to_task
}

fn main_in_public() -> u8 {
  with Net = PublicNet {} { main() }
}

pub fn with_public_clients(scenario: fn()) {
  settings = settings_for("", usual_tokens)
  scenarios.run(
    main_in_public,
    settings: settings.map(each => each[..]),
    files: [("map.json", sample.map_json)],
    scenario,
  )
}

test "the server doesn't start on a bad map" {
  broken = sample.map_json.replace(`"at": "end-a"`, `"at": "end-z"`)
  with_server(map: broken, autostart: false, () => {
    outcome = run_command(arguments)
    expect outcome.exit_code == 2
    expect outcome.stderr.contains("there's no place end-z")
  })
}

test "a second server on the same data exits with 3, and the first carries on" {
  with_server(() => {
    _ = refusal("--listen 127.0.0.1:8099 --map map.json", exit_code: 3)
    sign_in("ann")
    expect send("ann", "COMMIT close=lift") == "OK version=1"
  })
}

fn has_folder(path: Str) -> Bool {
  scenarios.main_host().edit_disk(disk => disk.folders.has(path))
}

test "with DATA_THERE set, the server doesn't start without its data, and makes no folder" {
  with_server("DATA_THERE=1", autostart: false, () => {
    expect has_folder("data")  // A scene begins with this one, so the server is given another.
    expect refusal("{arguments} --data missing").contains("DATA_THERE")
    expect not has_folder("missing")
  })
}

// ## Connections

test "a line that isn't a request closes the connection, and later lines aren't run" {
  with_server(() => {
    reply = write_bytes("stranger", "HELLO\nSTAFF ann-0123456789abcdef\n", 1s)
    expect reply.bytes() == "ERR syntax\n"
    expect reply.is_closed()
    expect send("rambler", "x".repeat(600)) == "BYE too_long"
  })
}

test "a staff line can have 128 KiB, and none of a longer one is carried out" {
  with_server(() => {
    sign_in("ann")
    expect send("ann", "COMMIT close=lift".pad_end(128 << 10)) == "OK version=1"
    expect send("ann", "COMMIT close=beans".pad_end((128 << 10) + 1)) == "BYE too_long"
    expect closed_ids() == ["lift"]
  })
}

test "a kiosk's line can have 512 bytes, and no more" {
  with_server(() => {
    expect send("kiosk", "END".pad_end(512)) == "OK"
    expect send("kiosk", "END".pad_end(513)) == "BYE too_long"
  })
}

test "batches don't keep a silent kiosk connected" {
  with_server(() => {
    _ = open("kiosk", "k-plaza A1", 1h)
    sign_in("ann")
    for _ in 0..2 {
      wait(7m, jumps: 2)
      expect send("ann", "COMMIT close=world-care").starts_with("OK ")
    }

    expect receive("kiosk") == ""
    wait(2m, jumps: 2)
    expect receive("kiosk") == "BYE idle"
  })
}

test "a silent client is dropped after a quarter of an hour" {
  with_server(() => {
    sign_in("client")
    wait(14m, jumps: 2)
    expect receive("client") == ""
    wait(2m, jumps: 2)
    expect receive("client") == "BYE idle"
  })
}

test "a kiosk that stops in the middle of a line is dropped after 30 seconds" {
  with_server(() => {
    began = Clock.now()
    reply = write_bytes("kiosk", "REF", 1m)
    expect reply.bytes() == "BYE idle\n" and reply.is_closed()
    expect 30s <= Clock.now() - began < 31s
  })
}

test "a shutdown doesn't wait for an idle client" {
  with_server(() => {
    sign_in("client")
    since = checkpoint()
    send_sigterm()
    expect since.exit_codes() == [0]
    expect checkpoint().at - since.at < 1000
    expect receive("client") == "BYE shutdown"
  })
}

// ## Sessions

test "stops come in pages, with the least added walking first" {
  with_server(() => {
    _ = open("kiosk", "k-plaza B1", 1h)
    expect send("kiosk", "MORE") == "ERR no_listing"
    expect send("kiosk", "FIND 2 pharmacy") == """
      OK 2 more
      STOP sky-meds pharmacy added=0 total=590 spare=3010 Sky Meds
      STOP world-care pharmacy added=0 total=530 spare=3070 World Care
      """
    expect send("kiosk", "MORE") == """
      OK 1 end
      STOP chemist pharmacy added=445 total=1035 spare=2565 Arrivals Chemist
      """
    expect send("kiosk", "MORE") == "OK 0 end"
    expect send("kiosk", "FIND 4").starts_with("OK 4 end\n")
    expect send("kiosk", "FIND 4 shoes") == "OK 0 end"
  })
}

test "a route lists its legs, with or without a stop" {
  with_server(() => {
    expect open("kiosk", "k-plaza A1", 10m) == "OK version=0 total=125 spare=475"
    expect send("kiosk", "ROUTE") == """
      OK 2 total=125 spare=475
      LEG 75 corridor a-belt pier-a Pier A
      LEG 50 corridor a1-way end-a Gate A1
      """
    expect send("kiosk", "ROUTE sky-meds") == """
      OK 5 total=410 spare=190
      LEG 20 escalator escalator balcony Plaza balcony
      LEG 240 visit sky-meds balcony Sky Meds
      LEG 25 stairs stairs plaza Central plaza
      LEG 75 corridor a-belt pier-a Pier A
      LEG 50 corridor a1-way end-a Gate A1
      """
  })
}

test "a slow, step-free traveler takes the lift both ways" {
  with_server(() => {
    expect open("kiosk", "k-plaza A1", 10m, "step-free slow") == "OK version=0 total=188 spare=412"
    expect send("kiosk", "ROUTE sky-meds") == """
      OK 5 total=568 spare=32
      LEG 70 elevator lift balcony Plaza balcony
      LEG 240 visit sky-meds balcony Sky Meds
      LEG 70 elevator lift plaza Central plaza
      LEG 113 corridor a-belt pier-a Pier A
      LEG 75 corridor a1-way end-a Gate A1
      """
  })
}

test "a traveler who lingers loses the stop, and one who is late still gets the way to the gate" {
  with_server(() => {
    _ = open("kiosk", "k-plaza A1", 7m)
    expect send("kiosk", "ROUTE sky-meds").starts_with("OK 5 total=410 spare=10\n")
    wait(11s)
    expect send("kiosk", "ROUTE sky-meds") == "ERR no_stop"
    expect open("kiosk", "k-plaza A1", -1m) == "OK version=0 total=125 spare=-185"
    expect send("kiosk", "ROUTE").starts_with("OK 2 total=125 spare=-185\n")
  })
}

test "boarding times at the ends of the calendar are handled" {
  with_server(() => {
    expect send("kiosk", "OPEN k-hall B1 0000-01-01T00:00:00Z").contains("total=690 spare=-")
    expect send("kiosk", "ROUTE beans") == "ERR no_stop"
    expect send("kiosk", "OPEN k-hall B1 9999-12-31T23:59:59Z").contains("total=690 spare=2")
    expect send("kiosk", "ROUTE beans").starts_with("OK 8 total=1050 ")
  })
}

test "a session avoids what's closed, and says when there's no way to the gate" {
  with_server(() => {
    sign_in("ann")
    expect send("ann", "COMMIT close=lift close=escalator") == "OK version=1"
    expect open("kiosk", "k-plaza B1", 1h) == "OK version=1 total=355 spare=3245"
    expect open("kiosk", "k-plaza B1", 1h, "step-free") == "OK version=1 total=none"
    expect send("kiosk", "ROUTE") == "ERR no_route"
    expect send("kiosk", "ROUTE beans") == "ERR no_stop"
  })
}

test "a traveler never gets the routes of the one before" {
  with_server(() => {
    expect send("kiosk", "ROUTE") == "ERR no_session"
    _ = open("kiosk", "k-plaza A1", 1h)
    expect send("kiosk", "ROUTE tea") == "ERR unknown_shop"
    expect open("kiosk", "k-plaza Z9", 1h, "step-free") == "ERR unknown_gate"
    expect send("kiosk", "ROUTE") == "ERR no_session"
    expect open("kiosk", "k-roof A1", 1h) == "ERR unknown_kiosk"

    _ = open("kiosk", "k-plaza A1", 1h)
    expect send("kiosk", "END") == "OK"
    expect send("kiosk", "ROUTE") == "ERR no_session"
  })
}

// ## Staff

test "a batch closes and reopens, and the list says who closed what" {
  with_server(() => {
    sign_in("ann")
    sign_in("bo", "bo")
    expect send("ann", "CLOSURES") == "OK 0 version=0"
    expect send("ann", "COMMIT close=lift close=beans") == "OK version=1"
    expect send("bo", "COMMIT reopen=beans close=stairs close=lift reopen=exit") == "OK version=2"

    lines = send("ann", "CLOSURES").lines().map(line => "{line}")
    expect lines.size == 3 and lines[0] == "OK 2 version=2"
    expect lines[1].starts_with("CLOSED lift since=") and lines[1].ends_with(" ann")
    expect lines[2].starts_with("CLOSED stairs since=") and lines[2].ends_with(" bo")
  })
}

test "nobody commits without a valid token" {
  with_server(() => {
    expect send("stranger", "COMMIT close=lift") == "ERR syntax"
    reply = write_bytes("guesser", "STAFF ann-0123456789abcdeg\nCOMMIT close=lift\n", 1s)
    expect reply.bytes() == "ERR denied\n" and reply.is_closed()
    expect closed_ids() == []
  })
}

test "a wrong token gets the same answer however close it is, and no token is logged or saved" {
  with_server(() => {
    since = checkpoint()
    for i, guess in [
      "x", "ann", "ann-0123456789abcde", "ann-0123456789abcdef0", "cy-0123456789abcdef",
    ] {
      reply = write_bytes("guesser-{i}", "STAFF {guess}\nCLOSURES\n", 1s)
      expect reply.bytes() == "ERR denied\n" and reply.is_closed()
    }

    sign_in("ann")
    expect send("ann", "COMMIT close=lift") == "OK version=1"
    expect send("ann", "STAFF bo-0123456789abcdef") == "ERR syntax"
    expect since.places_reached("by ann") == [:log] and count_files_containing("lift") > 0
    expect since.places_reached("0123456789") == [] and count_files_containing("0123456789") == 0
  })
}

// The answer to a token, on a new connection.
fn try_token(token: Str) -> Text {
  reply = send("guesser", "STAFF {token}")
  close("guesser")
  reply
}

// Runs a server whose only member of staff has this token. Only the JSON form holds every token.
fn with_token(token: Text, scenario: fn()) {
  quoted = json.encode(token).replace(`}`, `\u007d`)
  with_server(tokens: "\{{quoted}:\"cy\"\}", scenario)
}

test "a token can be several words, and only the whole of it signs in" {
  with_token("purple heron under gate nine", () => {
    expect try_token("purple heron under gate nine") == "OK"
    expect try_token("purple") == "ERR denied"
    expect try_token("purple heron under gate nine ten") == "ERR denied"
    expect try_token("purple  heron under gate nine") == "ERR denied"
  })
}

// The server refuses to start with a control character in a token, or a space at either end.
test "whatever characters a token has, and up to the longest that fits a line, it signs in" {
  printable = List.filled_by(95, i => "{Char(u8(32 + i))}")
  middles = printable + ["  ", " STAFF ", "é", "\u{a0}", "\u{2028}", "x".repeat(490)]
  token = "abcdefgh{middles[each(0..middles.size)]}stuvwxyz"
  with_token(token, () => { expect try_token(token) == "OK" })
}

test "a token of 16 bytes signs in, and so does one of 506" {
  token = "q".repeat(each(16, 506))
  with_token(token, () => {
    expect try_token(token) == "OK"
    expect try_token("{token}\r") == "OK"
  })
}

test "the server doesn't start with a token that's too short or too long, and doesn't print it" {
  token = "q".repeat(each(15, 507))
  with_server(tokens: "{each("", "ann:ann-0123456789abcdef,")}cy:{token}", autostart: false, () => {
    logged = refusal()
    expect logged.contains("16 to 506 bytes")
    expect not logged.contains("qqq") and not logged.contains("0123456789")
  })
}

// A token of this many bytes, some of which are `part`.
fn token_of(size: Size, part: Str) -> Text {
  start = if size >= 12 { "qqq{part.repeat(3)}" } else { "" }
  start + "q".repeat(size - start.size)
}

fn escaped(token: Str) -> Text { token.char_list().map(c => "\\u{Int(c).hex(4)}").join("") }

test "however the tokens are written, the server starts only if all are long enough and can sign in" {
  set_time_limit(120s)
  size = each(0, 1, 15, 16, 506, 507, 20_000)
  token = token_of(size, each("q", "é", ":", " "))
  good = "ann-0123456789abcdef"
  setting = match each(0..4) {
    0 => "cy:{token},ann:{good}"
    1 => "ann:{good},{"c".repeat(30)}:{token}"
    2 => " \{\"{good}\": \"ann\", \"{token}\": \"{"c".repeat(30)}\"\}"
    else => "\{\"{escaped(token)}\":\"cy\",\"{good}\":\"ann\"\}"
  }

  with_server(tokens: setting, autostart: false, () => {
    if 16 <= size <= 506 {
      start([])
      expect try_token(token) == "OK" and try_token(good) == "OK"
    } else {
      logged = refusal()
      expect logged.contains("16 to 506 bytes")
      expect ["qqq", "u0071", "0123456789"].all(part => not logged.contains(part))
    }
  })
}

// A token that's put in the wrong place may be read as a name.
test "no part of a mistaken STAFF_TOKENS is printed" {
  token = "ann-0123456789abcdef"
  setting = each(
    "{token}:ann",
    "\{\"ann\":\"{token}\"\}",
    "\{\"{token}\":7\}",
    "\{\"{token}\":\"ann\",\"{token}\":\"bo\"\}",
    "\{{token}",
    "{token}",
  )
  with_server(tokens: setting, autostart: false, () => {
    logged = refusal()
    expect logged.contains("STAFF_TOKENS") and not logged.contains("0123456789")
  })
}

test "a pair with no token gets a message about pairs, with the right limit" {
  with_server(tokens: "ann:0123456789abcdef,bob", autostart: false, () => {
    logged = refusal()
    expect logged.contains("name:token pairs") and logged.contains("16 to 506 bytes")
    expect not logged.contains("16,384") and not logged.contains("0123456789")
  })
}

test "whatever is wrong with STAFF_TOKENS, any limit that's given for a token is 16 to 506 bytes" {
  set_time_limit(120s)
  token = "abcdefghijklmnop"
  slip = each("", " ", ",", ":", "\"", "\u{1}", "x".repeat(300))
  setting = match each(0..9) {
    0 => "{slip}"
    1 => "{slip}:{token},bo"
    2 => "ann:{token},{slip}"
    3 => "ann:{token},{slip}:{token}"
    4 => "ann:{slip}{token} "
    5 => "ann:{token},bo{slip}:short"
    6 => "\{\"{token}{slip} \":\"ann\"\}"
    7 => "\{\"{token}\":\" {slip}\"\}"
    else => "\{\"{token}\":{slip}\}"
  }

  with_server(tokens: setting, autostart: false, () => {
    logged = refusal()
    rest = logged
      .replace("16 to 506 bytes", "")
      .replace("name has 1 to 255 bytes", "")
      .replace(`\u007d`, "")
      .replace("UTF-8", "")
    expect logged.contains("STAFF_TOKENS") and not logged.contains(token)
    expect not rest.bytes.any(byte => byte.is_digit())
  })
}

test "guesses from a private address aren't limited" {
  with_server(() => {
    for i in 0..50 { expect try_token("guess-{i}") == "ERR denied" }
  })
}

test "a public address that guesses too often is told to try later, but only for a short guess" {
  with_public_clients(() => {
    replies = List.filled_by(40, i => try_token("guess-{i}"))
    expect replies[..30].all(reply => reply == "ERR denied") and replies.has("ERR try_later")
    expect try_token("short") == "ERR try_later"
    expect try_token("ann-0123456789abcdeg") == "ERR denied"
    expect try_token("ann-0123456789abcdef") == "OK"
    wait(1m)
    expect try_token("short") == "ERR denied"
  })
}

test "a kiosk that signs in as staff loses its session, and can only make staff's requests" {
  with_server(() => {
    expect open("client", "k-plaza A1", 1h).starts_with("OK version=0 total=125 ")
    sign_in("client")
    expect send("client", "COMMIT close=a-belt") == "OK version=1"
    expect receive("client") == ""
    expect send("client", "WAITS") == "OK 0 version=1"
    reply = write_bytes("client", "ROUTE\n", 1s)
    expect reply.bytes() == "ERR syntax\n" and reply.is_closed()
  })
}

test "a kiosk can't list the closures" {
  with_server(() => {
    _ = open("kiosk", "k-plaza A1", 1h)
    expect send("kiosk", "CLOSURES") == "ERR syntax"
  })
}

test "a batch with one mistake changes nothing, and nor does one that's cut off" {
  with_server(() => {
    sign_in("ann")
    expect send("ann", "COMMIT close=beans") == "OK version=1"
    expect send("ann", "COMMIT close=lift reopen=beans close=lfit") == "ERR unknown_id lfit"
    expect send("ann", "COMMIT close=lift reopen=plaza") == "ERR unknown_id plaza"
    expect send("ann", "COMMIT close=lift reopen=lift") == "ERR conflict lift"
    _ = write_bytes("ann", "COMMIT close=lift", 1s)
    close("ann")
    expect closed_ids() == ["beans"]
  })
}

test "batches that are committed at once each get a version, and none is lost" {
  with_server(() => {
    ids = ["beans", "lift", "stairs"]
    for id in ids { sign_in(id) }
    replies = simulate(only: [], () => tasks.map(ids, id => send(id, "COMMIT close={id}")))
    expect replies.sorted() == ["OK version=1", "OK version=2", "OK version=3"]
    expect closed_ids() == ["beans", "lift", "stairs"]
  })
}

test "a batch that can't be saved has no effect" {
  with_server(() => {
    sign_in("ann")
    set_disk_fault(:full)
    expect send("ann", "COMMIT close=lift") == "ERR not_saved"
    expect closed_ids() == []
    set_disk_fault(:ok)
    expect send("ann", "COMMIT close=lift") == "OK version=1"
  })
}

test "whatever fails, a batch is saved whole or not at all, and a confirmed one is kept" {
  with_server(() => {
    sign_in("ann")
    expect send("ann", "COMMIT close=beans") == "OK version=1"
    received = simulate(() => send("ann", "COMMIT close=lift close=stairs reopen=beans"))
    reply = received.trim_suffix("BYE shutdown").trim_end()  // One of the faults is a SIGTERM.

    closed = closed_ids()
    is_unconfirmed = reply is "" | "ERR unconfirmed"
    was_saved = closed == ["lift", "stairs"] and (reply == "OK version=2" or is_unconfirmed)
    was_dropped = closed == ["beans"] and (reply == "ERR not_saved" or is_unconfirmed)
    expect was_saved or was_dropped
  })
}

test "a closure outlasts a power failure and a new map, and can still be reopened" {
  with_server(() => {
    write_file("map.json", retiring(sample.map_json.replace(`"beans"`, `"brew"`), ["beans"]))
    sign_in("before")
    expect send("before", "COMMIT close=beans close=lift") == "OK version=1"
    power_loss()
    start([])
    expect closed_ids() == ["beans", "lift"]

    sign_in("after")
    expect send("after", "COMMIT reopen=beans") == "OK version=2"
    expect send("after", "COMMIT close=beans") == "ERR unknown_id beans"
    expect closed_ids() == ["lift"]
  })
}

// ## Batches that name a version

test "a repeated batch that names its version doesn't undo a colleague's" {
  with_server(() => {
    sign_in("ann")
    sign_in("bo", "bo")
    expect send("ann", "COMMIT if-version=0 close=lift") == "OK version=1"
    expect send("ann", "COMMIT if-version=1 reopen=lift") == "OK version=2"
    expect send("bo", "COMMIT close=lift") == "OK version=3"
    _ = open("kiosk", "k-plaza A1", 1h, "step-free")

    expect send("ann", "COMMIT if-version=1 reopen=lift") == "ERR changed version=3"
    expect send("ann", "CLOSURES").starts_with("OK 1 version=3\nCLOSED lift ")
    expect receive("kiosk") == ""
    expect send("kiosk", "ROUTE sky-meds") == "ERR no_stop"
  })
}

test "a batch's version is judged before its ids, however many digits it has" {
  with_server(() => {
    sign_in("ann")
    expect send("ann", "COMMIT if-version=7 close=nothing") == "ERR changed version=0"
    expect send("ann", "COMMIT if-version=7 close=lift reopen=lift") == "ERR changed version=0"
    expect send("ann", "COMMIT if-version=0 close=nothing") == "ERR unknown_id nothing"
    expect send("ann", "COMMIT if-version=0 close=lift reopen=lift") == "ERR conflict lift"
    for huge in ["9223372036854775807", "18446744073709551616", "9".repeat(1000)] {
      expect send("ann", "COMMIT if-version={huge} close=lift") == "ERR changed version=0"
    }

    expect send("ann", "COMMIT if-version={"0".repeat(40)} close=lift") == "OK version=1"
    expect send("ann", "COMMIT if-version={"0".repeat(40)}1 close=beans") == "OK version=2"
  })
}

test "a version that's malformed, isn't first or has no change after it is a syntax error" {
  with_server(() => {
    for i, words in [
      "if-version=0",
      "if-version=-1 close=lift",
      "if-version= close=lift",
      "close=lift if-version=0",
      "if-version=+0 close=lift",
      "if-version=0x close=lift",
      "if-version close=lift",
      "if-version=0 if-version=0 close=lift",
      "if-version=99999999999999999999x close=lift",
    ] {
      sign_in("ann-{i}")
      reply = write_bytes("ann-{i}", "COMMIT {words}\n", 1s)
      expect reply.bytes() == "ERR syntax\n" and reply.is_closed()
    }

    expect closed_ids() == []
  })
}

test "of two batches that name the same version at once, just one takes effect" {
  with_server(() => {
    ids = ["lift", "stairs"]
    for id in ids { sign_in(id) }
    replies =
      simulate(only: [], () => tasks.map(ids, id => send(id, "COMMIT if-version=0 close={id}")))
    expect replies.sorted() == ["ERR changed version=1", "OK version=1"]

    winner = if replies[0] == "OK version=1" { "lift" } else { "stairs" }
    expect closed_ids() == [winner]
    start([])
    expect closed_ids() == [winner]
  })
}

test "whatever fails, only one batch takes effect on a version, and a refused one never does" {
  with_server(() => {
    ids = ["lift", "stairs"]
    for id in ids { sign_in(id) }
    replies = simulate(() => tasks.map(ids, id => send(id, "COMMIT if-version=0 close={id}")))

    closed = closed_ids()
    expect closed.size <= 1
    for at, id in ids {
      reply = replies[at].trim_suffix("BYE shutdown").trim_end()  // One of the faults is a SIGTERM.
      match reply {
        "OK version=1" => expect closed == [id]
        "ERR changed version=1" => expect closed == [ids[1 - at]]
        "ERR not_saved" => expect closed != [id]
        else => expect reply is "" | "ERR unconfirmed"
      }
    }
  })
}

// ## Reporting waits

test "a wait replaces the one before, lasts until it's cleared, and is apart from any closure" {
  with_server(() => {
    sign_in("ann")
    expect send("ann", "COMMIT wait=lift:30 close=lift wait=beans:5") == "OK version=1"
    expect send("ann", "COMMIT wait=beans:90 reopen=lift close=beans") == "OK version=2"
    expect listed_waits() == ["beans:90", "lift:30"]
    expect send("ann", "COMMIT wait=beans:0") == "OK version=3"
    expect listed_waits() == ["lift:30"] and closed_ids() == ["beans"]
  })
}

test "a batch with a mistaken wait changes nothing, but the same wait twice is fine" {
  with_server(() => {
    sign_in("ann")
    expect send("ann", "COMMIT close=lift wait=plaza:5") == "ERR unknown_id plaza"
    expect send("ann", "COMMIT wait=lift:5 wait=plaza:0") == "ERR unknown_id plaza"
    expect send("ann", "COMMIT wait=lift:5 close=plaza") == "ERR unknown_id plaza"
    expect send("ann", "COMMIT close=lift wait=stairs:5 wait=stairs:0") == "ERR conflict stairs"
    expect send("ann", "COMMIT wait=lift:0 wait=beans:5 wait=lift:6") == "ERR conflict lift"
    expect send("ann", "COMMIT if-version=3 wait=nothing:5") == "ERR changed version=0"
    expect send("ann", "CLOSURES") == "OK 0 version=0" and send("ann", "WAITS") == "OK 0 version=0"

    expect send("ann", "COMMIT if-version=0 wait=lift:86400 wait=lift:86400 wait=stairs:0")
      == "OK version=1"
    expect listed_waits() == ["lift:86400"]
  })
}

test "a mistake in a batch's closures or reopenings is reported before one in its waits" {
  with_server(() => {
    sign_in("ann")
    expect send("ann", "COMMIT wait=nowhere:5 close=lift reopen=lift") == "ERR conflict lift"
    expect send("ann", "COMMIT wait=lift:5 wait=lift:6 reopen=nowhere") == "ERR unknown_id nowhere"
    expect send("ann", "WAITS") == "OK 0 version=0"
  })
}

test "a malformed wait is a syntax error, and a kiosk can neither set nor list waits" {
  with_server(() => {
    for i, words in [
      "wait=lift",
      "wait=lift:",
      "wait=:5",
      "wait=lift:-1",
      "wait=lift:1.5",
      "wait=lift:86401",
      "wait=lift:+5",
      "wait=lift:5:5",
      "wait=lift:18446744073709551621",
      "wait=lift:5 if-version=0",
    ] {
      sign_in("ann-{i}")
      expect send("ann-{i}", "COMMIT {words}") == "ERR syntax"
    }

    expect send("kiosk", "WAITS") == "ERR syntax"
    expect send("stranger", "COMMIT wait=lift:5") == "ERR syntax"
    expect listed_waits() == []
  })
}

test "a wait outlasts a power failure, with the name and time of the latest batch that set it" {
  with_server(() => {
    sign_in("ann")
    sign_in("bo", "bo")
    expect send("ann", "COMMIT wait=security:600 wait=lift:30 close=lift") == "OK version=1"
    wait(1m)
    expect send("bo", "COMMIT wait=security:600") == "OK version=2"
    expect send("bo", "COMMIT wait=security:5 wait=plaza:5") == "ERR unknown_id plaza"
    power_loss()
    start([])

    sign_in("after")
    ann_time = send("after", "CLOSURES").words().list()[5].trim_prefix("since=")
    listing = send("after", "WAITS")
    bo_time = listing.words().list()[11].trim_prefix("since=")
    expect listing == """
      OK 2 version=2
      WAIT lift seconds=30 since={ann_time} ann
      WAIT security seconds=600 since={bo_time} bo
      """
    expect time.parse(ann_time) is some(first)
      and time.parse(bo_time) is some(second)
      and 1m <= second - first < 61s
  })
}

test "of waits that are reported at once, the one with the later version stands" {
  with_server(() => {
    names = ["ann", "bo"]
    for name in names { sign_in(name, name) }
    replies =
      simulate(only: [], () => tasks.map_index(2, i => send(names[i], "COMMIT wait=lift:{i + 1}")))
    expect replies.sorted() == ["OK version=1", "OK version=2"]
    expect listed_waits() == [if replies[0] == "OK version=2" { "lift:1" } else { "lift:2" }]
  })
}

test "whatever fails, waits are saved together with their batch, and confirmed ones are kept" {
  with_server(() => {
    sign_in("ann")
    expect send("ann", "COMMIT wait=beans:60") == "OK version=1"
    received = simulate(() => send("ann", "COMMIT wait=lift:30 close=stairs wait=beans:0"))
    reply = received.trim_suffix("BYE shutdown").trim_end()  // One of the faults is a SIGTERM.

    saved = listed_waits() + closed_ids()
    is_unconfirmed = reply is "" | "ERR unconfirmed"
    was_saved = saved == ["lift:30", "stairs"] and (reply == "OK version=2" or is_unconfirmed)
    was_dropped = saved == ["beans:60"] and (reply == "ERR not_saved" or is_unconfirmed)
    expect was_saved or was_dropped
  })
}

// ## A new map

// Stops the server if it's running, and returns its reason for not starting on this map.
fn refusal_of_map(map: [u8]) -> Text {
  if program_is_running() { send_sigterm() }
  write_file("map.json", map)
  refusal().lines().last() else panic("nothing was logged")
}

fn restart_on(map: [u8]) {
  write_file("map.json", map)
  start([])
}

fn retiring(map: [u8], ids: List<Text>) -> List<u8> {
  map.replace(`"shops":`, "\"retired\": {json.encode(ids)}, \"shops\":")
}

fn sample_without_beans() -> List<u8> {
  var file = json.decode_strict<MapFile>(sample.map_json)
  file.shops.retain(shop => shop.id != "beans")
  json.encode(file).replace(`,"retired":[]`, "").into_bytes()
}

test "the server doesn't start on a map that has lost something that's closed" {
  with_server(() => {
    sign_in("before")
    expect send("before", "COMMIT close=lift close=beans") == "OK version=1"
    listing = send("before", "CLOSURES")
    wait(1m)

    changed = sample_without_beans().replace(`"lift"`, `"lift-1"`)
    expect refusal_of_map(changed).contains("(2 in all): beans lift.")
    expect refusal_of_map(retiring(changed, ["beans"])).contains("(1 in all): lift.")

    restart_on(sample.map_json)
    sign_in("after")
    expect listing.starts_with("OK 2 version=1\n") and send("after", "CLOSURES") == listing
  })
}

test "the first 20 ids that are missing are named in full and in order, and all are counted" {
  count = each(20, 21, 45)
  ids = List.filled_by(count, i => "{i.zero_pad(2)}".pad_end(64, 'x'))
  var file = json.decode_strict<MapFile>(sample.map_json)
  for id in ids { file.shops.push(ShopEntry { ..file.shops[0], id }) }
  with_server(map: json.encode(file), () => {
    sign_in("ann")
    batch = ids.reversed().map(id => "close={id}").join(" ")
    expect send("ann", "COMMIT {batch} close=lift") == "OK version=1"
    expect refusal_of_map(sample.map_json)
      .replace(`"`, "")
      .contains("({count} in all): {ids[..20].join(" ")}.")
  })
}

test "a retired closure stays listed until it's reopened, and then the map can forget it" {
  with_server(() => {
    sign_in("before")
    expect send("before", "COMMIT close=beans") == "OK version=1"
    restart_on(retiring(sample_without_beans(), ["beans", "old-shop"]))
    expect closed_ids() == ["beans"]

    sign_in("after")
    expect send("after", "COMMIT close=old-shop") == "ERR unknown_id old-shop"
    expect send("after", "COMMIT reopen=old-shop") == "ERR unknown_id old-shop"
    expect send("after", "COMMIT reopen=beans") == "OK version=2"
    restart_on(sample_without_beans())
    expect closed_ids() == []
    expect refusal_of_map(retiring(sample.map_json, ["lift"])).contains("lift is retired")
  })
}

test "a wait whose id has left the map stops the start, and if it's retired can only be cleared" {
  var file = json.decode_strict<MapFile>(sample_without_beans())
  file.links.retain(link => link.id != "lift")
  smaller = json.encode(file).replace(`,"retired":[]`, "").into_bytes()
  with_server(() => {
    sign_in("before")
    expect send("before", "COMMIT wait=beans:60 wait=lift:30 close=lift") == "OK version=1"
    expect refusal_of_map(smaller).contains("(2 in all): beans lift.")
    expect refusal_of_map(retiring(smaller, ["lift"])).contains("(1 in all): beans.")

    restart_on(retiring(smaller, ["beans", "lift"]))
    expect listed_waits() == ["beans:60", "lift:30"]
    expect open("kiosk", "k-plaza A1", 1h) == "OK version=1 total=125 spare=3475"
    sign_in("after")
    for words in ["wait=beans:90", "wait=beans:60", "reopen=beans"] {
      expect send("after", "COMMIT {words}") == "ERR unknown_id beans"
    }

    expect send("after", "COMMIT wait=beans:0 wait=lift:0 reopen=lift") == "OK version=2"
    expect send("after", "COMMIT wait=beans:0") == "ERR unknown_id beans"
    expect receive("kiosk") == ""
    restart_on(smaller)
    expect listed_waits() == []
  })
}

test "a retired closure and wait apply again when their ids return to the map" {
  var file = json.decode_strict<MapFile>(sample_without_beans())
  file.links.retain(link => link.id != "a-belt")
  file.retired = ["beans", "a-belt"]
  with_server(() => {
    sign_in("ann")
    expect send("ann", "COMMIT close=beans wait=a-belt:20") == "OK version=1"

    restart_on(json.encode(file))
    expect open("during", "k-plaza A1", 1h).starts_with("OK version=1 total=170 ")
    expect send("during", "ROUTE beans") == "ERR unknown_shop"

    restart_on(sample.map_json)
    expect open("after", "k-plaza A1", 1h).starts_with("OK version=1 total=145 ")
    expect send("after", "ROUTE beans") == "ERR no_stop"
  })
}

test "something that's closed can be renamed as README.md says, and is never offered" {
  with_server(() => {
    sign_in("before")
    expect send("before", "COMMIT close=lift") == "OK version=1"

    renamed = sample.map_json.replace(`"lift"`, `"lift-1"`)
    write_file("map.json", retiring(renamed, ["lift"]))
    send_sigterm()
    hidden = start_command("--listen 127.0.0.1:8099 --map map.json")
    wait(1s)
    expect write_bytes("early-kiosk", "END\n", 1s).end is :refused
    connect_to("ann", 8099)
    sign_in("ann")
    expect send("ann", "COMMIT close=lift-1 reopen=lift") == "OK version=2"
    hidden.signal(:term)
    expect hidden.wait_for_exit(5s) == some(0)

    restart_on(renamed)
    _ = open("kiosk", "k-plaza A1", 1h, "step-free")
    expect send("kiosk", "ROUTE sky-meds") == "ERR no_stop"
  })
}

// ## The staff address

test "staff can sign in at either address, and a shutdown ends both" {
  with_server("--staff-listen 127.0.0.1:7001", () => {
    _ = open("kiosk", "k-plaza A1", 1h, "step-free")
    for name in ["ann", "silent"] { connect_to(name, 7001) }
    expect receive("silent") == ""
    sign_in("ann")
    sign_in("bo", "bo")
    expect send("ann", "COMMIT close=lift".pad_end(128 << 10)) == "OK version=1"
    expect receive("kiosk") == "STALE version=1"
    expect send("bo", "COMMIT if-version=1 close=beans") == "OK version=2"
    expect send("ann", "CLOSURES").starts_with("OK 2 version=2\n")

    since = checkpoint()
    start([])
    expect since.exit_codes() == [0]
    expect ["kiosk", "ann", "bo", "silent"].all(name => receive(name) == "BYE shutdown")
    expect since.output() == "listening on 127.0.0.1:8090\nstaff listening on 127.0.0.1:7001\n"
  })
}

test "the staff address closes a connection whose first line isn't a valid sign-in" {
  with_server("--staff-listen 127.0.0.1:7001", () => {
    for line, answer in Map.of_pairs([
      ("OPEN k-plaza A1 2027-03-01T10:00:00Z", "ERR syntax"),
      ("END", "ERR syntax"),
      ("CLOSURES", "ERR syntax"),
      ("COMMIT close=lift", "ERR syntax"),
      ("STAFF", "ERR syntax"),
      ("", "ERR syntax"),
      ("POST / HTTP/1.1", "ERR syntax"),
      ("STAFF ann-0123456789abcdeg", "ERR denied"),
      ("STAFF {"x".repeat(507)}", "BYE too_long"),
    ]) {
      connect_to("stranger", 7001)
      reply = write_bytes("stranger", "{line}\nSTAFF ann-0123456789abcdef\nCOMMIT close=lift\n", 1s)
      expect reply.bytes() == "{answer}\n".bytes and reply.is_closed()
    }

    expect closed_ids() == []
  })
}

test "if either address can't be used, the server exits with 1 and leaves nothing listening" {
  (kiosks, staff) = each((8090, 7002), (7002, 8090), (7002, 7002))
  with_server(() => {
    addresses = "--listen 127.0.0.1:{kiosks} --staff-listen 127.0.0.1:{staff}"
    expect refusal("{addresses} --map map.json --data other", exit_code: 1).contains("in use")
    connect_to("client", 7002)
    expect write_bytes("client", "END\n", 1s).end is :refused
  })
}

// ## Sessions that go out of date

test "a batch marks just the sessions that it affects, and those give no directions until refreshed" {
  with_server(() => {
    _ = open("walker", "k-plaza B1", 1h)
    _ = open("wheels", "k-plaza B1", 1h, "step-free")
    sign_in("ann")
    expect send("ann", "COMMIT close=lift") == "OK version=1"
    expect receive("wheels") == "STALE version=1"
    expect receive("walker") == ""
    expect send("walker", "ROUTE").starts_with("OK 3 total=350 ")

    for request in ["FIND 5", "MORE", "ROUTE", "ROUTE beans"] {
      expect send("wheels", request) == "ERR stale"
    }

    expect send("wheels", "REFRESH") == "OK version=1 total=none"

    expect send("ann", "COMMIT reopen=lift") == "OK version=2"
    expect receive("wheels") == "STALE version=2"
    expect receive("walker") == ""
    expect send("wheels", "REFRESH").starts_with("OK version=2 total=400 ")
  })
}

test "a stale session is refused before its shop is looked up, and can refresh with no way left" {
  with_server(() => {
    _ = open("kiosk", "k-plaza A1", 1h)
    sign_in("ann")
    expect news_of("close=a1-way") == "STALE version=1"
    expect send("kiosk", "ROUTE tea") == "ERR stale"
    expect send("kiosk", "REFRESH") == "OK version=1 total=none"
    expect send("kiosk", "FIND 5") == "OK 0 end"
    expect send("kiosk", "ROUTE tea") == "ERR unknown_shop"
    expect send("kiosk", "END") == "OK"
    expect send("kiosk", "REFRESH") == "ERR no_session"
  })
}

test "a refresh keeps the kiosk, gate, boarding time and needs of the latest OPEN" {
  with_server(() => {
    sign_in("ann")
    _ = open("kiosk", "k-hall B1", 1h)
    expect open("kiosk", "k-plaza A1", 20m, "step-free slow") == "OK version=0 total=188 spare=1012"
    _ = send("kiosk", "FIND 1")
    _ = send("ann", "COMMIT close=a-belt")
    wait(1m)
    expect send("kiosk", "REFRESH") == "STALE version=1\nOK version=1 total=255 spare=885"
    expect send("kiosk", "MORE") == "ERR no_listing"
    expect send("kiosk", "ROUTE sky-meds") == """
      OK 5 total=635 spare=505
      LEG 70 elevator lift balcony Plaza balcony
      LEG 240 visit sky-meds balcony Sky Meds
      LEG 70 elevator lift plaza Central plaza
      LEG 180 corridor a-way pier-a Pier A
      LEG 75 corridor a1-way end-a Gate A1
      """
  })
}

test "a kiosk is told once, and undoing the closure doesn't bring its session back" {
  with_server(() => {
    _ = open("kiosk", "k-plaza A1", 1h)
    sign_in("ann")
    for change in ["close=beans", "close=a-belt", "reopen=beans reopen=a-belt"] {
      _ = send("ann", "COMMIT {change}")
    }

    expect send("kiosk", "ROUTE") == "STALE version=1\nERR stale"
  })
}

test "reopening the stairs doesn't affect a step-free session, or one that has ended" {
  with_server(() => {
    sign_in("ann")
    _ = send("ann", "COMMIT close=stairs")
    _ = open("wheels", "k-plaza A1", 1h, "step-free")
    for name in ["walker", "gone"] { _ = open(name, "k-plaza A1", 1h) }
    _ = send("gone", "END")

    _ = send("ann", "COMMIT reopen=stairs")
    expect ["wheels", "gone", "walker"].map(name => receive(name)) == ["", "", "STALE version=2"]
  })
}

test "a session that opens during a commit either sees the batch or is told of it" {
  with_server(() => {
    sign_in("ann")
    change = each("close=a-belt", "wait=a-belt:46")
    (_, heard) = simulate(
      only: [],
      () => tasks.all(
        () => send("ann", "COMMIT {change}"),
        () => tasks.map_index(3, i => open("kiosk-{i}", "k-plaza A1", 1h)),
      ),
    )

    for i, opened in heard {
      next = send("kiosk-{i}", "ROUTE")
      if opened.starts_with("OK version=1 total=170 ") {
        expect next.starts_with("OK 2 total=170 ")
      } else {
        expect "{opened}\n{next}".lines()[1..] == ["STALE version=1", "ERR stale"]
      }
    }
  })
}

test "a batch that arrives in the middle of a request's line doesn't lose the request" {
  with_server(() => {
    _ = open("kiosk", "k-plaza A1", 1h)
    _ = write_bytes("kiosk", "REF", 1s)
    sign_in("ann")
    _ = send("ann", "COMMIT close=a-belt")
    expect receive("kiosk") == "STALE version=1"
    expect send("kiosk", "RESH").starts_with("OK version=1 total=170 ")
  })
}

// ## Directions with waits

test "a queue at security rules out the shop outside, but not the way to the gate" {
  with_server(() => {
    sign_in("ann")
    expect send("ann", "COMMIT wait=security:1200") == "OK version=1"
    expect open("kiosk", "k-plaza A1", 20m, "step-free") == "OK version=1 total=125 spare=1075"
    expect send("kiosk", "FIND 5 pharmacy") == """
      OK 1 end
      STOP sky-meds pharmacy added=140 total=505 spare=695 Sky Meds
      """
    expect send("kiosk", "ROUTE chemist") == "ERR no_stop"

    _ = open("kiosk", "k-plaza A1", 1h, "step-free")
    expect send("kiosk", "FIND 5 pharmacy") == """
      OK 2 end
      STOP sky-meds pharmacy added=140 total=505 spare=3095 Sky Meds
      STOP chemist pharmacy added=1645 total=2010 spare=1590 Arrivals Chemist
      """
    expect send("kiosk", "ROUTE chemist") == """
      OK 8 total=2010 spare=1590
      LEG 45 checkpoint exit arrivals Arrivals
      LEG 240 visit chemist arrivals Arrivals Chemist
      LEG 60 corridor hall-way hall Check-in hall
      LEG 1200 wait security hall Check-in hall
      LEG 300 checkpoint security screening After security
      LEG 40 corridor plaza-way plaza Central plaza
      LEG 75 corridor a-belt pier-a Pier A
      LEG 50 corridor a1-way end-a Gate A1
      """

    expect open("kiosk", "k-hall A1", 20m) == "OK version=1 total=1665 spare=-465"
    expect send("kiosk", "ROUTE").starts_with("OK 5 total=1665 spare=-465\n")
    expect send("kiosk", "FIND 5") == "OK 0 end"
  })
}

test "a link's wait is paid each way, a shop's only on a visit, and neither is longer if slow" {
  with_server(() => {
    sign_in("ann")
    _ = send("ann", "COMMIT wait=lift:100 wait=sky-meds:60")
    expect open("kiosk", "k-plaza A1", 1h, "step-free slow") == "OK version=1 total=188 spare=3412"
    expect send("kiosk", "FIND 5").contains("STOP sky-meds pharmacy added=340 total=828 ")
    expect send("kiosk", "ROUTE sky-meds") == """
      OK 8 total=828 spare=2772
      LEG 100 wait lift plaza Central plaza
      LEG 70 elevator lift balcony Plaza balcony
      LEG 60 wait sky-meds balcony Sky Meds
      LEG 240 visit sky-meds balcony Sky Meds
      LEG 100 wait lift balcony Plaza balcony
      LEG 70 elevator lift plaza Central plaza
      LEG 113 corridor a-belt pier-a Pier A
      LEG 75 corridor a1-way end-a Gate A1
      """
    expect open("kiosk", "k-plaza B1", 1h) == "OK version=1 total=350 spare=3250"
  })
}

test "travelers are led round a queue just when that's quicker, and the stops' order follows" {
  with_server(() => {
    sign_in("ann")
    _ = send("ann", "COMMIT wait=a-belt:46")
    expect open("kiosk", "k-plaza A1", 1h) == "OK version=1 total=170 spare=3430"
    expect send("kiosk", "ROUTE").lines()[1..]
      == ["LEG 120 corridor a-way pier-a Pier A", "LEG 50 corridor a1-way end-a Gate A1"]

    _ = send("ann", "COMMIT wait=a-belt:44")
    expect receive("kiosk") == "STALE version=2"
    expect send("kiosk", "REFRESH").starts_with("OK version=2 total=169 ")
    expect send("kiosk", "ROUTE").lines()[1] == "LEG 44 wait a-belt plaza Central plaza"

    _ = send("ann", "COMMIT wait=stairs:500 wait=lift:500")
    expect send("kiosk", "REFRESH").starts_with("STALE version=3\nOK version=3 total=169 ")
    expect send("kiosk", "FIND 5").lines().map(line => "{line.cut_text(" spare=").0}") == [
      "OK 3 end",
      "STOP beans coffee added=0 total=469",
      "STOP chemist pharmacy added=445 total=854",
      "STOP sky-meds pharmacy added=545 total=954",
    ]
  })
}

test "a kiosk hears nothing of waits that it can't meet, that rise elsewhere or that stay the same" {
  with_server(() => {
    sign_in("ann")
    _ = send("ann", "COMMIT wait=stairs:100 wait=world-care:60")
    _ = open("kiosk", "k-plaza A1", 1h, "step-free")
    for words in ["wait=stairs:0 wait=world-care:0", "wait=a-way:30"] {
      expect send("ann", "COMMIT {words}").starts_with("OK ") and receive("kiosk") == ""
    }

    _ = send("ann", "COMMIT wait=lift:10")
    expect receive("kiosk") == "STALE version=4"
    expect send("kiosk", "FIND 5") == "ERR stale"
    expect send("kiosk", "REFRESH").starts_with("OK version=4 ")
    expect send("ann", "COMMIT wait=lift:10") == "OK version=5"
    expect receive("kiosk") == ""
  })
}

test "a shorter wait at something that's closed only marks a session once that reopens" {
  id = each("beans", "a-belt")
  is_closed_first = each(true, false)
  with_server(() => {
    sign_in("ann")
    _ = send("ann", "COMMIT wait={id}:3600 {if is_closed_first { "close={id}" } else { "" }}")
    _ = open("kiosk", "k-plaza A1", 1h)
    expect send("ann", "COMMIT close={id} wait={id}:0") == "OK version=2"
    expect receive("kiosk") == ""
    _ = send("ann", "COMMIT reopen={id}")
    expect receive("kiosk") == "STALE version=3"
  })
}

test "a shorter wait that a later closure has cut off only marks a session once that reopens" {
  with_server(() => {
    sign_in("ann")
    _ = send("ann", "COMMIT wait=security:1200")
    _ = open("kiosk", "k-plaza A1", 20m)
    _ = send("ann", "COMMIT close=exit")
    _ = send("ann", "COMMIT wait=security:0")
    expect send("kiosk", "ROUTE chemist") == "ERR no_stop"
    _ = send("ann", "COMMIT reopen=exit")
    expect send("kiosk", "REFRESH").starts_with("STALE version=4\nOK version=4 ")
    expect send("kiosk", "ROUTE chemist").starts_with("OK 7 total=810 ")
  })
}

test "a shorter wait marks a session if a later closure has left another way to it" {
  with_server(() => {
    sign_in("ann")
    _ = send("ann", "COMMIT wait=sky-meds:3600")
    _ = open("kiosk", "k-plaza A1", 1h)
    expect news_of("close=escalator") == "" and news_of("wait=sky-meds:0") == "STALE version=3"
  })
}

test "a shorter wait that lets a stop fit marks the session" {
  with_server(() => {
    sign_in("ann")
    _ = send("ann", "COMMIT wait=beans:3600")
    _ = open("kiosk", "k-plaza A1", 1h)
    expect send("kiosk", "FIND 5 coffee") == "OK 0 end"
    _ = send("ann", "COMMIT wait=beans:600")
    expect receive("kiosk") == "STALE version=2"
    _ = send("kiosk", "REFRESH")
    expect send("kiosk", "FIND 5 coffee").contains("STOP beans coffee added=0 total=1025 ")
  })
}

test "a closed lift keeps its wait through a crash, and has it when it's reopened" {
  with_server(() => {
    sign_in("before")
    _ = send("before", "COMMIT wait=security:600 wait=lift:30 close=lift")
    power_loss()
    start([])
    _ = open("kiosk", "k-plaza A1", 1h, "step-free")
    expect send("kiosk", "ROUTE sky-meds") == "ERR no_stop"

    sign_in("after")
    _ = send("after", "COMMIT reopen=lift")
    expect send("kiosk", "REFRESH").starts_with("STALE version=2\nOK version=2 ")
    expect send("kiosk", "ROUTE sky-meds").starts_with("OK 7 total=565 ")
  })
}

// ## Small changes of wait

// Runs a server with this --quiet-seconds, and signs Ann in.
fn with_quiet(seconds: Str = "60", scenario: fn()) {
  with_server("--quiet-seconds {seconds}", () => {
    sign_in("ann")
    scenario()
  })
}

test "a small change is saved and listed, and the kiosk carries on without hearing of it" {
  with_quiet(() => {
    _ = send("ann", "COMMIT wait=security:600")
    _ = open("kiosk", "k-plaza A1", 1h)
    expect send("ann", "COMMIT wait=security:630") == "OK version=2"
    expect listed_waits() == ["security:630"]
    expect receive("kiosk") == ""
    expect answer_to("ROUTE").starts_with("OK 2 total=125\n")
    expect answer_to("FIND 5 coffee") == "OK 1 end\nSTOP beans coffee added=0 total=425"
    expect answer_to("REFRESH") == "OK version=2 total=125"
    expect answer_to("ROUTE chemist").starts_with("OK 8 total=1440\n")
  })
}

test "after a small change, MORE goes on from where it was, and counts the new wait" {
  with_quiet(() => {
    _ = open("kiosk", "k-plaza A1", 1h)
    expect answer_to("FIND 1") == "OK 1 more\nSTOP beans coffee added=0 total=425"
    expect news_of("wait=security:30") == ""
    expect answer_to("MORE") == "OK 1 more\nSTOP sky-meds pharmacy added=45 total=410"
    expect answer_to("MORE") == "OK 1 end\nSTOP chemist pharmacy added=475 total=840"
    expect answer_to("ROUTE chemist").contains("\nLEG 30 wait security hall ")
  })
}

test "exactly the quiet seconds is small, either way, and a stale session stays so" {
  with_quiet(() => {
    _ = send("ann", "COMMIT wait=security:600")
    _ = open("kiosk", "k-plaza A1", 1h)
    expect news_of("wait=security:660") == "" and news_of("wait=security:540") == ""
    expect news_of("wait=security:{each(661, 539)}") == "STALE version=4"
    expect news_of("wait=security:600") == "" and answer_to("FIND 5") == "ERR stale"
  })
}

test "each wait is measured by itself, from the latest OPEN or REFRESH" {
  with_quiet(() => {
    _ = open("kiosk", "k-plaza A1", 1h)
    expect news_of("wait=beans:40 wait=security:40") == ""
    expect answer_to("ROUTE").starts_with("OK 2 total=125\n")
    expect news_of("wait=beans:80") == "STALE version=2"
    _ = send("kiosk", "REFRESH")
    expect news_of("wait=beans:120 wait=security:0") == ""
  })
}

test "a wait that's lowered off the routes only marks a session once it has fallen far enough" {
  with_quiet(() => {
    _ = send("ann", "COMMIT wait=a-belt:100")
    expect open("kiosk", "k-plaza A1", 1h).starts_with("OK version=1 total=170 ")
    expect news_of("wait=a-belt:50") == ""
    expect answer_to("ROUTE").starts_with("OK 2 total=170\nLEG 120 corridor a-way ")
    expect news_of("wait=a-belt:0") == "STALE version=3"
    expect answer_to("REFRESH") == "OK version=3 total=125"
  })
}

test "a closure or a reopening marks a session, even in one batch with a small change" {
  with_quiet(() => {
    _ = open("kiosk", "k-plaza A1", 1h)
    expect news_of("wait=security:10 close=beans") == "STALE version=1"
    _ = send("kiosk", "REFRESH")
    expect news_of("wait=security:20 reopen=beans") == "STALE version=2"
  })
}

test "with no quiet seconds, a change of one second marks a session" {
  option = each("", "--quiet-seconds 0")
  with_server(option, () => {
    sign_in("ann")
    _ = open("kiosk", "k-plaza A1", 1h)
    expect news_of("wait=security:1") == "STALE version=1"
  })
}

test "the quiet seconds can be 600, at either kind of address" {
  option = "--quiet-seconds {each("600", "0600")} {each("", "--staff-listen 127.0.0.1:7001")}"
  with_server(option, () => {
    sign_in("ann")
    _ = open("kiosk", "k-plaza A1", 1h)
    expect news_of("wait=security:600") == "" and news_of("wait=security:601") == "STALE version=2"
  })
}

test "the server doesn't start with any other quiet seconds" {
  value = each("601", "-1", "1.5", "soon", "+5", "-0", "1_0", "0x10", "5s", "", "9".repeat(30))
  with_server(autostart: false, () => {
    expect refusal("{arguments} --quiet-seconds{each(" ", "=")}{value}").contains("--quiet-seconds")
  })
}

test "a small change can move a route, and closing the old one or the new one reaches the kiosk" {
  with_quiet(() => {
    _ = open("kiosk", "k-plaza A1", 1h)
    expect answer_to("ROUTE").starts_with("OK 2 total=125\nLEG 75 corridor a-belt ")
    expect news_of("wait=a-belt:50") == ""
    expect answer_to("ROUTE").starts_with("OK 2 total=170\nLEG 120 corridor a-way ")
    expect news_of("wait=a-belt:{each(0, 55)}") == ""
    expect news_of("close={each("a-belt", "a-way")}") == "STALE version=3"
  })
}

test "a small change that leaves no time for a stop only marks a session that has offered it" {
  request = each("ROUTE chemist", "FIND 5", "FIND 2")
  with_quiet(() => {
    _ = open("kiosk", "k-plaza A1", 840s)
    expect answer_to(request).starts_with("OK ")
    expect news_of("wait=security:20") == ""
    if request == "FIND 2" {
      expect news_of("wait=security:40") == ""
      expect answer_to("MORE") == "OK 0 end" and answer_to("ROUTE chemist") == "ERR no_stop"
    } else {
      expect news_of("wait=security:40") == "STALE version=2" and answer_to("FIND 5") == "ERR stale"
    }
  })
}

test "a stop that a small change lets fit is offered, and marks a session whose pages had ended" {
  has_ended = each(false, true)
  with_quiet(() => {
    _ = send("ann", "COMMIT wait=security:50")
    _ = open("kiosk", "k-plaza A1", 840s)
    _ = send("kiosk", if has_ended { "FIND 2" } else { "FIND 1" })
    expect news_of("wait=security:0") == if has_ended { "STALE version=2" } else { "" }
    if not has_ended {
      expect answer_to("MORE").starts_with("OK 1 more\nSTOP sky-meds ")
      expect answer_to("MORE") == "OK 1 end\nSTOP chemist pharmacy added=445 total=810"
    }
  })
}

test "a new order only marks a session if an unshown stop has overtaken a shown one" {
  page_size = each(1, 2, 3)
  with_quiet("600", () => {
    _ = open("kiosk", "k-plaza A1", 1h)
    _ = send("kiosk", "FIND {page_size}")
    expect news_of("wait=stairs:500 wait=lift:500") == ["", "STALE version=1", ""][page_size - 1]
    expect answer_to("MORE")
      == ["OK 1 more\nSTOP chemist pharmacy added=445 total=810", "ERR stale", "OK 0 end"][page_size
        - 1]
  })
}

test "small changes that leave no time to reach the gate mark a session that has only opened" {
  with_quiet(() => {
    for name, left in Map.of_pairs([("kiosk", 490s), ("early", 1200s), ("late", 400s)]) {
      expect open(name, "k-hall A1", left).starts_with("OK version=0 total=465 ")
    }

    expect news_of("wait=security:60 wait=plaza-way:60 wait=a1-way:60") == "STALE version=1"
    expect answer_to("ROUTE") == "ERR stale" and answer_to("REFRESH") == "OK version=1 total=645"
    for name in ["early", "late"] {
      expect receive(name) == "" and send(name, "ROUTE").starts_with("OK 7 total=645 ")
    }
  })
}

test "a small change that makes the route by a shop too late marks a session, though another fits" {
  with_quiet(() => {
    _ = send("ann", "COMMIT wait=a-belt:40")
    for name, left in Map.of_pairs([("kiosk", 480s), ("early", 600s)]) {
      _ = open(name, "k-plaza A1", left)
      route = send(name, "ROUTE beans")
      expect route.starts_with("OK 4 total=465 ") and route.contains(" corridor a-belt ")
    }

    expect news_of("wait=a-belt:100") == "STALE version=2" and receive("early") == ""
    expect answer_to("REFRESH") == "OK version=2 total=170"
    for name in ["kiosk", "early"] {
      route = send(name, "ROUTE beans")
      expect route.starts_with("OK 3 total=470 ") and route.contains(" corridor a-way ")
    }
  })
}

test "a small change that makes the direct route too late only marks a session that was given it" {
  with_quiet(() => {
    _ = send("ann", "COMMIT wait=a-belt:40")
    for name in ["kiosk", "unasked"] {
      expect open(name, "k-plaza A1", 190s).starts_with("OK version=1 total=165 ")
    }

    expect answer_to("ROUTE").contains(" corridor a-belt ")
    expect news_of("wait=a-belt:100") == "STALE version=2" and receive("unasked") == ""
    route = send("unasked", "ROUTE")
    expect route.starts_with("OK 2 total=170 ") and route.contains(" corridor a-way ")
  })
}

test "only the latest route counts, until a refresh, and a page or a refusal doesn't replace it" {
  request = each("FIND 5 shoes", "ROUTE chemist", "ROUTE", "REFRESH")
  with_quiet(() => {
    _ = send("ann", "COMMIT wait=a-belt:40")
    _ = open("kiosk", "k-plaza A1", 480s)
    expect answer_to("ROUTE beans").starts_with("OK 4 total=465\n")
    _ = send("kiosk", request)
    is_replaced = request is "ROUTE" | "REFRESH"
    expect news_of("wait=a-belt:100") == if is_replaced { "" } else { "STALE version=2" }
  })
}

test "a route that the clock has made late, or that's only made later, marks nothing" {
  with_quiet(() => {
    _ = open("kiosk", "k-hall A1", 490s)
    expect answer_to("ROUTE").starts_with("OK 4 total=465\n")
    wait(30s)
    expect news_of("wait=security:10") == "" and news_of("wait=security:60") == ""

    // Once it's in time again, it can be made late again.
    _ = open("kiosk", "k-hall A1", 500s)
    expect news_of("wait=security:0") == "" and news_of("wait=security:60") == "STALE version=4"
  })
}

test "a request that arrives together with a small change is answered, with one wait or the other" {
  with_quiet(() => {
    for i in 0..3 { _ = open("kiosk-{i}", "k-hall A1", 1h) }
    (_, routes) = simulate(
      only: [],
      () => tasks.all(
        () => send("ann", "COMMIT wait=security:20\nCOMMIT wait=security:30"),
        () => tasks.map_index(3, i => send("kiosk-{i}", "ROUTE")),
      ),
    )

    wait(1s)
    for i, route in routes {
      expect ["OK 4 total=465 ", "OK 5 total=485 ", "OK 5 total=495 "].any(
        head => route.starts_with(head)
      )
      expect send("kiosk-{i}", "ROUTE").starts_with("OK 5 total=495 ")
    }
  })
}

// ## The whole server against the model

// Sends a request at the next whole second, and leaves in `world` the time that's left then.
fn ask(edit world: World, boarding: Moment, request: Str) -> Text {
  wait(Duration.from_ms(1000 - Clock.now().ms().floor_mod(1000)))
  world.seconds_left = (boarding - Clock.now()).ms().floor_div(1000)
  send("kiosk", request)
}

fn times(world: World, total: Int) -> Text { "total={total} spare={world.seconds_left - total}" }

// Routes can tie, so the model follows the one that was sent.
fn expect_route(world: World, reply: Str, total: Int, shops: [Text]) {
  lines = reply.lines().map(line => "{line}")
  legs = lines[1..].map(line => line.words().map(word => "{word}"))
  expect lines[0] == "OK {legs.size} {times(world, total)}"
  expect world.leg_lines(legs.filter(leg => leg[2] != "wait").map(leg => leg[3]))
    == some(copy lines[1..])
  expect legs.sum(leg => leg[1].to_int() else panic("not a time")) == total
  expect legs.filter(leg => leg[2] == "visit").map(leg => leg[3]) == shops
}

// Asks for the direct route, a page and a shop's route. Returns how many stops were on the page.
fn expect_directions(edit world: World, edit rng: random.Rng, boarding: Moment) -> Int {
  direct = ask(edit world, boarding, "ROUTE")
  match world.walking_time("p0") {
    some(total) => expect_route(world, direct, total, [])
    none => expect direct == "ERR no_route"
  }

  category = ["food", "pharmacy"][rng.below(2)]
  page = ask(edit world, boarding, "FIND 3 {category}")
  wanted = world.stops().filter(((_, id, _)) => {
    world.file.shops.any(shop => shop.id == id and shop.category == category)
  })

  lines = wanted.first_items(3).map(((added, id, total)) => {
    "STOP {id} {category} added={added} {times(world, total)} Shop"
  })

  heading = "OK {lines.size} {if wanted.size > 3 { "more" } else { "end" }}"
  expect page == ([heading] + lines).join("\n")

  asked = "s{rng.below(world.file.shops.size + 1)}"
  by_shop = ask(edit world, boarding, "ROUTE {asked}")
  if world.stops().first_where(((_, id, _)) => id == asked) is some((_, _, total)) {
    expect_route(world, by_shop, total, [asked])
  } else {
    is_known = world.file.shops.any(shop => shop.id == asked)
    expect by_shop == if is_known { "ERR no_stop" } else { "ERR unknown_shop" }
  }

  lines.size
}

// Closes or reopens a few links and shops, or else sets their waits, in the world and on the
// server.
fn commit_some(edit world: World, edit rng: random.Rng, version: Int, has_waits: Bool) {
  ids = model.link_and_shop_ids(world.file)
  var request = "COMMIT"
  for id in Set.of(List.filled_by(3, _ => ids[rng.below(ids.size)])) {
    if has_waits and rng.below(4) > 0 {
      world.set_wait(id, rng.below(8))
      request.add(" wait={id}:{world.wait(id)}")
    } else if world.closed.add(id) {
      request.add(" close={id}")
    } else {
      world.closed.swap_remove(id)
      request.add(" reopen={id}")
    }
  }

  expect send("ann", request) == "OK version={version}"
  expect closed_ids() == world.closed.keys().sorted()
  expect listed_waits() == world.waits.keys().sorted().map(id => "{id}:{world.wait(id)}")
}

test "whatever staff do, what a kiosk is sent is the model's answer for its latest OPEN" {
  set_time_limit(120s)
  var rng = random.new(each(0..12)), world = model.random_world(edit rng)
  while world.stops().size < 3 { world = model.random_world(edit rng) }
  world.closed = Set()
  (has_waits, quiet) = each((false, "0"), (true, "0"), (true, "5"))

  with_server("--quiet-seconds {quiet}", json.encode(world.file), () => {
    sign_in("ann")
    var boarding = Clock.now(), stops_seen = 0
    for version in 0..9 {
      var search: Text? = none
      if version > 0 { commit_some(edit world, edit rng, version, has_waits) }
      news = receive("kiosk")
      if news != "" {
        expect news == "STALE version={version}" and send("kiosk", "ROUTE") == "ERR stale"
        search = "REFRESH"
      }

      if version % 3 == 0 {
        world.needs = Needs { is_step_free: rng.below(3) == 0, is_slow: rng.below(2) == 0 }

        // Half a second keeps the whole seconds that are left the same while a request travels.
        boarding = Moment.from_seconds(Clock.now().seconds() + 20 + rng.below(40)) + 500ms
        step_free = if world.needs.is_step_free { "step-free" } else { "" }
        search =
          "OPEN kiosk gate {boarding} {step_free} {if world.needs.is_slow { "slow" } else { "" }}"
      }

      if search is some(request) {
        reply = ask(edit world, boarding, request)
        direct = world.walking_time("p0").map(total => times(world, total)) else "total=none"
        expect reply == "OK version={version} {direct}"
      }

      stops_seen += expect_directions(edit world, edit rng, boarding)
    }

    expect stops_seen > 0  // The world isn't trivial.
  })
}
