// Signing in as staff, and the setting STAFF_TOKENS.
import json
import server/scenarios { checkpoint, close, count_files_containing, start, wait, write_bytes }
import ../main { refusal, with_public_clients, with_server }
import ./clients { closed_ids, open, receive, send, sign_in }

with scenarios

test "nobody commits without a valid token" {
  with_server(() => {
    expect send("stranger", "COMMIT close=lift") == "ERR syntax"
    reply = write_bytes("guesser", "STAFF ann-0123456789abcdeg\nCOMMIT close=lift\n", 1s)
    expect reply.bytes() == "ERR denied\n" and reply.is_closed()
    expect closed_ids() == []
  })
}

test "a wrong token gets the same answer however close it is, and no token is logged or saved" {
  with_server(() => {
    since = checkpoint()
    for i, guess in [
      "x", "ann", "ann-0123456789abcde", "ann-0123456789abcdef0", "cy-0123456789abcdef",
    ] {
      reply = write_bytes("guesser-{i}", "STAFF {guess}\nCLOSURES\n", 1s)
      expect reply.bytes() == "ERR denied\n" and reply.is_closed()
    }

    sign_in("ann")
    expect send("ann", "COMMIT close=lift") == "OK version=1"
    expect send("ann", "STAFF bo-0123456789abcdef") == "ERR syntax"
    expect since.places_reached("by ann") == [:log] and count_files_containing("lift") > 0
    expect since.places_reached("0123456789") == [] and count_files_containing("0123456789") == 0
  })
}

// The answer to a token, on a new connection.
fn try_token(token: Str) -> Text {
  reply = send("guesser", "STAFF {token}")
  close("guesser")
  reply
}

// Runs a server whose only member of staff has this token. Only the JSON form holds every token.
fn with_token(token: Text, scenario: fn()) {
  quoted = json.encode(token).replace(`}`, `\u007d`)
  with_server(tokens: "\{{quoted}:\"cy\"\}", scenario)
}

test "a token can be several words, and only the whole of it signs in" {
  with_token("purple heron under gate nine", () => {
    expect try_token("purple heron under gate nine") == "OK"
    expect try_token("purple") == "ERR denied"
    expect try_token("purple heron under gate nine ten") == "ERR denied"
    expect try_token("purple  heron under gate nine") == "ERR denied"
  })
}

// The server refuses to start with a control character in a token, or a space at either end.
test "whatever characters a token has, and up to the longest that fits a line, it signs in" {
  printable = List.filled_by(95, i => "{Char(u8(32 + i))}")
  middles = printable + ["  ", " STAFF ", "é", "\u{a0}", "\u{2028}", "x".repeat(490)]
  token = "abcdefgh{middles[each(0..middles.size)]}stuvwxyz"
  with_token(token, () => { expect try_token(token) == "OK" })
}

test "a token of 16 bytes signs in, and so does one of 506" {
  token = "q".repeat(each(16, 506))
  with_token(token, () => {
    expect try_token(token) == "OK"
    expect try_token("{token}\r") == "OK"
  })
}

test "the server doesn't start with a token that's too short or too long, and doesn't print it" {
  token = "q".repeat(each(15, 507))
  with_server(tokens: "{each("", "ann:ann-0123456789abcdef,")}cy:{token}", autostart: false, () => {
    logged = refusal()
    expect logged.contains("16 to 506 bytes")
    expect not logged.contains("qqq") and not logged.contains("0123456789")
  })
}

// A token of this many bytes, some of which are `part`.
fn token_of(size: Size, part: Str) -> Text {
  start = if size >= 12 { "qqq{part.repeat(3)}" } else { "" }
  start + "q".repeat(size - start.size)
}

fn escaped(token: Str) -> Text { token.char_list().map(c => "\\u{Int(c).hex(4)}").join("") }

test "however the tokens are written, the server starts only if all are long enough and can sign in" {
  set_time_limit(120s)
  size = each(0, 1, 15, 16, 506, 507, 20_000)
  token = token_of(size, each("q", "é", ":", " "))
  good = "ann-0123456789abcdef"
  setting = match each(0..4) {
    0 => "cy:{token},ann:{good}"
    1 => "ann:{good},{"c".repeat(30)}:{token}"
    2 => " \{\"{good}\": \"ann\", \"{token}\": \"{"c".repeat(30)}\"\}"
    else => "\{\"{escaped(token)}\":\"cy\",\"{good}\":\"ann\"\}"
  }

  with_server(tokens: setting, autostart: false, () => {
    if 16 <= size <= 506 {
      start([])
      expect try_token(token) == "OK" and try_token(good) == "OK"
    } else {
      logged = refusal()
      expect logged.contains("16 to 506 bytes")
      expect ["qqq", "u0071", "0123456789"].all(part => not logged.contains(part))
    }
  })
}

// A token that's put in the wrong place may be read as a name.
test "no part of a mistaken STAFF_TOKENS is printed" {
  token = "ann-0123456789abcdef"
  setting = each(
    "{token}:ann",
    "\{\"ann\":\"{token}\"\}",
    "\{\"{token}\":7\}",
    "\{\"{token}\":\"ann\",\"{token}\":\"bo\"\}",
    "\{{token}",
    "{token}",
  )
  with_server(tokens: setting, autostart: false, () => {
    logged = refusal()
    expect logged.contains("STAFF_TOKENS") and not logged.contains("0123456789")
  })
}

test "a pair with no token gets a message about pairs, with the right limit" {
  with_server(tokens: "ann:0123456789abcdef,bob", autostart: false, () => {
    logged = refusal()
    expect logged.contains("name:token pairs") and logged.contains("16 to 506 bytes")
    expect not logged.contains("16,384") and not logged.contains("0123456789")
  })
}

test "whatever is wrong with STAFF_TOKENS, any limit that's given for a token is 16 to 506 bytes" {
  set_time_limit(120s)
  token = "abcdefghijklmnop"
  slip = each("", " ", ",", ":", "\"", "\u{1}", "x".repeat(300))
  setting = match each(0..9) {
    0 => "{slip}"
    1 => "{slip}:{token},bo"
    2 => "ann:{token},{slip}"
    3 => "ann:{token},{slip}:{token}"
    4 => "ann:{slip}{token} "
    5 => "ann:{token},bo{slip}:short"
    6 => "\{\"{token}{slip} \":\"ann\"\}"
    7 => "\{\"{token}\":\" {slip}\"\}"
    else => "\{\"{token}\":{slip}\}"
  }

  with_server(tokens: setting, autostart: false, () => {
    logged = refusal()
    rest = logged
      .replace("16 to 506 bytes", "")
      .replace("name has 1 to 255 bytes", "")
      .replace(`\u007d`, "")
      .replace("UTF-8", "")
    expect logged.contains("STAFF_TOKENS") and not logged.contains(token)
    expect not rest.bytes.any(byte => byte.is_digit())
  })
}

test "guesses from a private address aren't limited" {
  with_server(() => {
    for i in 0..50 { expect try_token("guess-{i}") == "ERR denied" }
  })
}

test "a public address that guesses too often is told to try later, but only for a short guess" {
  with_public_clients(() => {
    replies = List.filled_by(40, i => try_token("guess-{i}"))
    expect replies[..30].all(reply => reply == "ERR denied") and replies.has("ERR try_later")
    expect try_token("short") == "ERR try_later"
    expect try_token("ann-0123456789abcdeg") == "ERR denied"
    expect try_token("ann-0123456789abcdef") == "OK"
    wait(1m)
    expect try_token("short") == "ERR denied"
  })
}

test "a kiosk that signs in as staff loses its session, and can only make staff's requests" {
  with_server(() => {
    expect open("client", "k-plaza A1", 1h).starts_with("OK version=0 total=125 ")
    sign_in("client")
    expect send("client", "COMMIT close=a-belt") == "OK version=1"
    expect receive("client") == ""
    expect send("client", "WAITS") == "OK 0 version=1"
    reply = write_bytes("client", "ROUTE\n", 1s)
    expect reply.bytes() == "ERR syntax\n" and reply.is_closed()
  })
}

test "a kiosk can't list the closures" {
  with_server(() => {
    _ = open("kiosk", "k-plaza A1", 1h)
    expect send("kiosk", "CLOSURES") == "ERR syntax"
  })
}
