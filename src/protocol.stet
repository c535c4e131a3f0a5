// Reads a request from its line.

pub type Request = closures

// Returns none if the line isn't a request.
pub fn parse(line: [u8]) -> Request? {
  match (try line.utf8()).words().list() {
    ["CLOSURES"] => :closures
    else => none
  }
}
