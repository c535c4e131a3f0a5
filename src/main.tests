// These tests run the real main on a simulated network, disk and clock.
import server/scenarios { checkpoint, run_command, send_sigterm, wait, write_bytes }
import ./sample

with scenarios

fn with_server(scenario: fn()) {
  scenarios.run(
    main,
    settings: ["--listen", "127.0.0.1:8090", "--map", "map.json"],
    files: [("map.json", sample.map_json)],
    scenario,
  )
}

// Sends a request on the named connection, which stays open, and returns what arrives.
fn send(connection: Str, request: Str) -> Text {
  write_bytes(connection, "{request}\n", 10s).bytes().utf8_lossy().trim_end()
}

// Returns what the server has sent without being asked.
fn receive(connection: Str) -> Text {
  write_bytes(connection, "", 1s).bytes().utf8_lossy().trim_end()
}

test "the server doesn't start on a bad map" {
  broken = sample.map_json.replace(`"at": "end-a"`, `"at": "end-z"`)
  scenarios.run(main, autostart: false, files: [("map.json", broken)], () => {
    outcome = run_command("--listen 127.0.0.1:8090 --map map.json")
    expect outcome.exit_code == 2
    expect outcome.stderr.contains("there's no place end-z")
  })
}

// ## Connections

test "nothing is closed at first" {
  with_server(() => { expect send("staff", "CLOSURES") == "OK 0 version=0" })
}

test "a line that isn't a request closes the connection, and later lines aren't run" {
  with_server(() => {
    reply = write_bytes("stranger", "HELLO\nCLOSURES\n", 1s)
    expect reply.bytes() == "ERR syntax\n"
    expect reply.is_closed()
    expect send("rambler", "x".repeat(600)) == "BYE too_long"
  })
}

test "a silent client is dropped after a quarter of an hour" {
  with_server(() => {
    _ = send("kiosk", "CLOSURES")
    wait(14m, jumps: 2)
    expect receive("kiosk") == ""
    wait(2m, jumps: 2)
    expect receive("kiosk") == "BYE idle"
  })
}

test "a shutdown doesn't wait for an idle client" {
  with_server(() => {
    _ = send("kiosk", "CLOSURES")
    since = checkpoint()
    send_sigterm()
    expect since.exit_codes() == [0]
    expect checkpoint().at - since.at < 1000
    expect receive("kiosk") == "BYE shutdown"
  })
}
