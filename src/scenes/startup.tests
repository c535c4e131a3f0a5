// Starting the server: on a bad map, on data that it can't use, and on a map that has changed.
import json
import server/scenarios {
  connect_to, power_loss, program_is_running, run_command, send_sigterm, start, start_command, wait,
  write_bytes, write_file,
}
import ../main { arguments, refusal, with_server }
import ../map_file { MapFile, ShopEntry }
import ../sample
import ./clients { closed_ids, listed_waits, open, receive, send, sign_in }

with scenarios

test "the server doesn't start on a bad map" {
  broken = sample.map_json.replace(`"at": "end-a"`, `"at": "end-z"`)
  with_server(map: broken, autostart: false, () => {
    outcome = run_command(arguments)
    expect outcome.exit_code == 2
    expect outcome.stderr.contains("there's no place end-z")
  })
}

test "a second server on the same data exits with 3, and the first carries on" {
  with_server(() => {
    _ = refusal("--listen 127.0.0.1:8099 --map map.json", exit_code: 3)
    sign_in("ann")
    expect send("ann", "COMMIT close=lift") == "OK version=1"
  })
}

fn has_folder(path: Str) -> Bool {
  scenarios.main_host().edit_disk(disk => disk.folders.has(path))
}

test "with DATA_THERE set, the server doesn't start without its data, and makes no folder" {
  with_server("DATA_THERE=1", autostart: false, () => {
    expect has_folder("data")  // A scene begins with this one, so the server is given another.
    expect refusal("{arguments} --data missing").contains("DATA_THERE")
    expect not has_folder("missing")
  })
}

// ## A new map

// Stops the server if it's running, and returns its reason for not starting on this map.
fn refusal_of_map(map: [u8]) -> Text {
  if program_is_running() { send_sigterm() }
  write_file("map.json", map)
  refusal().lines().last() else panic("nothing was logged")
}

fn restart_on(map: [u8]) {
  write_file("map.json", map)
  start([])
}

fn retiring(map: [u8], ids: List<Text>) -> List<u8> {
  map.replace(`"shops":`, "\"retired\": {json.encode(ids)}, \"shops\":")
}

fn sample_without_beans() -> List<u8> {
  var file = json.decode_strict<MapFile>(sample.map_json)
  file.shops.retain(shop => shop.id != "beans")
  json.encode(file).replace(`,"retired":[]`, "").into_bytes()
}

test "a closure outlasts a power failure and a new map, and can still be reopened" {
  with_server(() => {
    write_file("map.json", retiring(sample.map_json.replace(`"beans"`, `"brew"`), ["beans"]))
    sign_in("before")
    expect send("before", "COMMIT close=beans close=lift") == "OK version=1"
    power_loss()
    start([])
    expect closed_ids() == ["beans", "lift"]

    sign_in("after")
    expect send("after", "COMMIT reopen=beans") == "OK version=2"
    expect send("after", "COMMIT close=beans") == "ERR unknown_id beans"
    expect closed_ids() == ["lift"]
  })
}

test "the server doesn't start on a map that has lost something that's closed" {
  with_server(() => {
    sign_in("before")
    expect send("before", "COMMIT close=lift close=beans") == "OK version=1"
    listing = send("before", "CLOSURES")
    wait(1m)

    changed = sample_without_beans().replace(`"lift"`, `"lift-1"`)
    expect refusal_of_map(changed).contains("(2 in all): beans lift.")
    expect refusal_of_map(retiring(changed, ["beans"])).contains("(1 in all): lift.")

    restart_on(sample.map_json)
    sign_in("after")
    expect listing.starts_with("OK 2 version=1\n") and send("after", "CLOSURES") == listing
  })
}

test "the first 20 ids that are missing are named in full and in order, and all are counted" {
  count = each(20, 21, 45)
  ids = List.filled_by(count, i => "{i.zero_pad(2)}".pad_end(64, 'x'))
  var file = json.decode_strict<MapFile>(sample.map_json)
  for id in ids { file.shops.push(ShopEntry { ..file.shops[0], id }) }
  with_server(map: json.encode(file), () => {
    sign_in("ann")
    batch = ids.reversed().map(id => "close={id}").join(" ")
    expect send("ann", "COMMIT {batch} close=lift") == "OK version=1"
    expect refusal_of_map(sample.map_json)
      .replace(`"`, "")
      .contains("({count} in all): {ids[..20].join(" ")}.")
  })
}

test "a retired closure stays listed until it's reopened, and then the map can forget it" {
  with_server(() => {
    sign_in("before")
    expect send("before", "COMMIT close=beans") == "OK version=1"
    restart_on(retiring(sample_without_beans(), ["beans", "old-shop"]))
    expect closed_ids() == ["beans"]

    sign_in("after")
    expect send("after", "COMMIT close=old-shop") == "ERR unknown_id old-shop"
    expect send("after", "COMMIT reopen=old-shop") == "ERR unknown_id old-shop"
    expect send("after", "COMMIT reopen=beans") == "OK version=2"
    restart_on(sample_without_beans())
    expect closed_ids() == []
    expect refusal_of_map(retiring(sample.map_json, ["lift"])).contains("lift is retired")
  })
}

test "a wait whose id has left the map stops the start, and if it's retired can only be cleared" {
  var file = json.decode_strict<MapFile>(sample_without_beans())
  file.links.retain(link => link.id != "lift")
  smaller = json.encode(file).replace(`,"retired":[]`, "").into_bytes()
  with_server(() => {
    sign_in("before")
    expect send("before", "COMMIT wait=beans:60 wait=lift:30 close=lift") == "OK version=1"
    expect refusal_of_map(smaller).contains("(2 in all): beans lift.")
    expect refusal_of_map(retiring(smaller, ["lift"])).contains("(1 in all): beans.")

    restart_on(retiring(smaller, ["beans", "lift"]))
    expect listed_waits() == ["beans:60", "lift:30"]
    expect open("kiosk", "k-plaza A1", 1h) == "OK version=1 total=125 spare=3475"
    sign_in("after")
    for words in ["wait=beans:90", "wait=beans:60", "reopen=beans"] {
      expect send("after", "COMMIT {words}") == "ERR unknown_id beans"
    }

    expect send("after", "COMMIT wait=beans:0 wait=lift:0 reopen=lift") == "OK version=2"
    expect send("after", "COMMIT wait=beans:0") == "ERR unknown_id beans"
    expect receive("kiosk") == ""
    restart_on(smaller)
    expect listed_waits() == []
  })
}

test "a retired closure and wait apply again when their ids return to the map" {
  var file = json.decode_strict<MapFile>(sample_without_beans())
  file.links.retain(link => link.id != "a-belt")
  file.retired = ["beans", "a-belt"]
  with_server(() => {
    sign_in("ann")
    expect send("ann", "COMMIT close=beans wait=a-belt:20") == "OK version=1"

    restart_on(json.encode(file))
    expect open("during", "k-plaza A1", 1h).starts_with("OK version=1 total=170 ")
    expect send("during", "ROUTE beans") == "ERR unknown_shop"

    restart_on(sample.map_json)
    expect open("after", "k-plaza A1", 1h).starts_with("OK version=1 total=145 ")
    expect send("after", "ROUTE beans") == "ERR no_stop"
  })
}

test "something that's closed can be renamed as README.md says, and is never offered" {
  with_server(() => {
    sign_in("before")
    expect send("before", "COMMIT close=lift") == "OK version=1"

    renamed = sample.map_json.replace(`"lift"`, `"lift-1"`)
    write_file("map.json", retiring(renamed, ["lift"]))
    send_sigterm()
    hidden = start_command("--listen 127.0.0.1:8099 --map map.json")
    wait(1s)
    expect write_bytes("early-kiosk", "END\n", 1s).end is :refused
    connect_to("ann", 8099)
    sign_in("ann")
    expect send("ann", "COMMIT close=lift-1 reopen=lift") == "OK version=2"
    hidden.signal(:term)
    expect hidden.wait_for_exit(5s) == some(0)

    restart_on(renamed)
    _ = open("kiosk", "k-plaza A1", 1h, "step-free")
    expect send("kiosk", "ROUTE sky-meds") == "ERR no_stop"
  })
}
