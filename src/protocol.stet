// Reads a request from its line.
import ./closures { Batch }

pub type KioskRequest = sign_in(token: Text)
pub type StaffRequest = commit(Batch) | closures

// Each of these returns none if the line isn't a request.

pub fn parse_kiosk(line: [u8]) -> KioskRequest? {
  match (try line.utf8()).words().list() {
    ["STAFF", token] => :sign_in(token)
    else => none
  }
}

pub fn parse_staff(line: [u8]) -> StaffRequest? {
  words = (try line.utf8()).words().list()
  match words {
    ["COMMIT", _, ..] => :commit(try parse_batch(words[1..]))
    ["CLOSURES"] => :closures
    else => none
  }
}

fn parse_batch(words: [Str]) -> Batch? {
  var batch = Batch { close: [], reopen: [] }
  for word in words {
    match word.cut('=') {
      ("close", some(id)) if id != "" => batch.close.push(id)
      ("reopen", some(id)) if id != "" => batch.reopen.push(id)
      else => return none
    }
  }

  batch
}

expect parse_staff("COMMIT close=a reopen=b close=c")
  == some(:commit(Batch { close: ["a", "c"], reopen: ["b"] }))

expect parse_staff(each("COMMIT", "COMMIT a", "COMMIT close=a shut=b", "COMMIT close=")) is none
