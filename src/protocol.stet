// Reads a request from its line.
import time
import ./session { PageSize }
import ./state { Batch, Expected, Report }
import ./terminal { Seconds }
import ./trip { Needs }

pub const max_line_size = 512              // until the client has signed in
pub const max_staff_line_size = 128 << 10  // room for over a thousand of the longest ids

pub type SessionRequest =
  | open(kiosk: Text, gate: Text, boarding: Moment, needs: Needs)
  | find(page_size: PageSize, category: Text?)
  | more
  | route
  | route_by(shop: Text)
  | refresh
  | end

pub type KioskRequest = session(SessionRequest) | sign_in(token: Text)
pub type StaffRequest = commit(Batch) | closures | waits

// Each of these returns none if the line isn't a request.

pub fn parse_kiosk(line: [u8]) -> KioskRequest? {
  text = (try line.utf8()).trim()
  words = text.words().list()
  match words {
    ["OPEN", kiosk, gate, boarding, ..] => {
      :session(:open(kiosk, gate, try time.parse(boarding), try parse_needs(words[4..])))
    }
    ["FIND", size] => :session(:find(try parse_page_size(size), none))
    ["FIND", size, category] => :session(:find(try parse_page_size(size), category))
    ["MORE"] => :session(:more)
    ["ROUTE"] => :session(:route)
    ["ROUTE", shop] => :session(:route_by(shop))
    ["REFRESH"] => :session(:refresh)
    ["END"] => :session(:end)
    ["STAFF", _, ..] => :sign_in(text.trim_prefix("STAFF").trim())  // A token may have spaces.
    else => none
  }
}

fn parse_page_size(word: Str) -> PageSize? { PageSize.of(try word.parse_digits(10)) }

// A need that isn't known is refused, since a route that ignored it might be of no use.
fn parse_needs(words: [Str]) -> Needs? {
  var needs = Needs {}
  for word in words {
    match word {
      "step-free" => needs.is_step_free = true
      "slow" => needs.is_slow = true
      else => return none
    }
  }

  needs
}

pub fn parse_staff(line: [u8]) -> StaffRequest? {
  words = (try line.utf8()).words().list()
  match words {
    ["COMMIT", _, ..] => :commit(try parse_batch(words[1..]))
    ["CLOSURES"] => :closures
    ["WAITS"] => :waits
    else => none
  }
}

fn parse_batch(words: [Str]) -> Batch? {
  var batch = Batch { close: [], reopen: [] }
  for at, word in words {
    match word.cut('=') {
      ("if-version", some(digits)) if at == 0 and words.size > 1 =>
        batch.expected = try parse_expected(digits)
      ("close", some(id)) if id != "" => batch.close.push(id)
      ("reopen", some(id)) if id != "" => batch.reopen.push(id)
      ("wait", some(report)) => batch.waits.push(try parse_report(report))
      else => return none
    }
  }

  batch
}

fn parse_report(text: Str) -> Report? {
  (id, digits) = text.cut(':')
  if id == "" { return none }
  number = try (try digits).parse_digits(10)
  Report { id, seconds: if number == 0 { none } else { try Seconds.of(number) } }
}

fn parse_expected(digits: Str) -> Expected? {
  if digits == "" or not digits.bytes.all(byte => byte.is_digit()) { return none }
  if digits.parse_digits(10) is some(number) { :version(number) } else { :too_large }
}

expect parse_kiosk("OPEN k g 1970-01-01T02:00:00+01:00 slow step-free")
  == some(:session(:open("k", "g", Moment.epoch() + 1h, Needs {
    is_step_free: true,
    is_slow: true,
  })))

expect parse_kiosk(
  "OPEN k g {each("10:00", "2027-01-06T10:00:00", "2027-01-06T10:00:00Z stepfree")}"
) is none

expect parse_kiosk("FIND 50 coffee") == some(:session(:find(50, "coffee")))
expect parse_kiosk(each("FIND", "FIND 0", "FIND 51", "FIND coffee", "FIND 5 a b")) is none

expect parse_kiosk(each("STAFF a  b", " STAFF\t a  b ")) == some(:sign_in("a  b"))
expect parse_kiosk(each("STAFF", "STAFF ", "STAFFa b")) is none

expect parse_staff("COMMIT close=a reopen=b close=c")
  == some(:commit(Batch { close: ["a", "c"], reopen: ["b"] }))

expect parse_staff(each("COMMIT", "COMMIT a", "COMMIT close=a shut=b", "COMMIT close=")) is none

test "a batch is for the version that it names" (version: Size) {
  expect parse_staff("COMMIT if-version={version} reopen=a")
    == some(:commit(Batch { close: [], reopen: ["a"], expected: :version(version) }))
}

test "a wait has the seconds that it names, and 0 clears it" (seconds: Seconds) {
  waits: List<Report> = [Report { id: "a", seconds }, Report { id: "b", seconds: none }]
  expect parse_staff("COMMIT wait=a:{seconds.zero_pad(each(1, 40))} wait=b:0")
    == some(:commit(Batch { close: [], reopen: [], waits }))
}

test "no line makes a parser panic" (line: List<u8>) {
  _ = parse_kiosk(line)
  _ = parse_staff(line)
}
