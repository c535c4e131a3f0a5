// Bad lines, long lines, silent clients and shutdowns, and the staff address.
import server/scenarios { checkpoint, connect_to, send_sigterm, start, wait, write_bytes }
import ../main { refusal, with_server }
import ./clients { closed_ids, open, receive, send, sign_in }

with scenarios

test "a line that isn't a request closes the connection, and later lines aren't run" {
  with_server(() => {
    reply = write_bytes("stranger", "HELLO\nSTAFF ann-0123456789abcdef\n", 1s)
    expect reply.bytes() == "ERR syntax\n"
    expect reply.is_closed()
    expect send("rambler", "x".repeat(600)) == "BYE too_long"
  })
}

test "a staff line can have 128 KiB, and none of a longer one is carried out" {
  with_server(() => {
    sign_in("ann")
    expect send("ann", "COMMIT close=lift".pad_end(128 << 10)) == "OK version=1"
    expect send("ann", "COMMIT close=beans".pad_end((128 << 10) + 1)) == "BYE too_long"
    expect closed_ids() == ["lift"]
  })
}

test "a kiosk's line can have 512 bytes, and no more" {
  with_server(() => {
    expect send("kiosk", "END".pad_end(512)) == "OK"
    expect send("kiosk", "END".pad_end(513)) == "BYE too_long"
  })
}

test "batches don't keep a silent kiosk connected" {
  with_server(() => {
    _ = open("kiosk", "k-plaza A1", 1h)
    sign_in("ann")
    for _ in 0..2 {
      wait(7m, jumps: 2)
      expect send("ann", "COMMIT close=world-care").starts_with("OK ")
    }

    expect receive("kiosk") == ""
    wait(2m, jumps: 2)
    expect receive("kiosk") == "BYE idle"
  })
}

test "a silent client is dropped after a quarter of an hour" {
  with_server(() => {
    sign_in("client")
    wait(14m, jumps: 2)
    expect receive("client") == ""
    wait(2m, jumps: 2)
    expect receive("client") == "BYE idle"
  })
}

test "a kiosk that stops in the middle of a line is dropped after 30 seconds" {
  with_server(() => {
    began = Clock.now()
    reply = write_bytes("kiosk", "REF", 1m)
    expect reply.bytes() == "BYE idle\n" and reply.is_closed()
    expect 30s <= Clock.now() - began < 31s
  })
}

test "a shutdown doesn't wait for an idle client" {
  with_server(() => {
    sign_in("client")
    since = checkpoint()
    send_sigterm()
    expect since.exit_codes() == [0]
    expect checkpoint().at - since.at < 1000
    expect receive("client") == "BYE shutdown"
  })
}

// ## The staff address

test "staff can sign in at either address, and a shutdown ends both" {
  with_server("--staff-listen 127.0.0.1:7001", () => {
    _ = open("kiosk", "k-plaza A1", 1h, "step-free")
    for name in ["ann", "silent"] { connect_to(name, 7001) }
    expect receive("silent") == ""
    sign_in("ann")
    sign_in("bo", "bo")
    expect send("ann", "COMMIT close=lift".pad_end(128 << 10)) == "OK version=1"
    expect receive("kiosk") == "STALE version=1"
    expect send("bo", "COMMIT if-version=1 close=beans") == "OK version=2"
    expect send("ann", "CLOSURES").starts_with("OK 2 version=2\n")

    since = checkpoint()
    start([])
    expect since.exit_codes() == [0]
    expect ["kiosk", "ann", "bo", "silent"].all(name => receive(name) == "BYE shutdown")
    expect since.output() == "listening on 127.0.0.1:8090\nstaff listening on 127.0.0.1:7001\n"
  })
}

test "the staff address closes a connection whose first line isn't a valid sign-in" {
  with_server("--staff-listen 127.0.0.1:7001", () => {
    for line, answer in Map.of_pairs([
      ("OPEN k-plaza A1 2027-03-01T10:00:00Z", "ERR syntax"),
      ("END", "ERR syntax"),
      ("CLOSURES", "ERR syntax"),
      ("COMMIT close=lift", "ERR syntax"),
      ("STAFF", "ERR syntax"),
      ("", "ERR syntax"),
      ("POST / HTTP/1.1", "ERR syntax"),
      ("STAFF ann-0123456789abcdeg", "ERR denied"),
      ("STAFF {"x".repeat(507)}", "BYE too_long"),
    ]) {
      connect_to("stranger", 7001)
      reply = write_bytes("stranger", "{line}\nSTAFF ann-0123456789abcdef\nCOMMIT close=lift\n", 1s)
      expect reply.bytes() == "{answer}\n".bytes and reply.is_closed()
    }

    expect closed_ids() == []
  })
}

test "if either address can't be used, the server exits with 1 and leaves nothing listening" {
  (kiosks, staff) = each((8090, 7002), (7002, 8090), (7002, 7002))
  with_server(() => {
    addresses = "--listen 127.0.0.1:{kiosks} --staff-listen 127.0.0.1:{staff}"
    expect refusal("{addresses} --map map.json --data other", exit_code: 1).contains("in use")
    connect_to("client", 7002)
    expect write_bytes("client", "END\n", 1s).end is :refused
  })
}
