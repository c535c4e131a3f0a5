// Committing closures and waits, and keeping them through failures.
import tasks
import time
import server/scenarios { close, power_loss, set_disk_fault, start, wait, write_bytes, write_file }
import ../main { with_server }
import ../sample
import ./clients { closed_ids, listed_waits, open, receive, send, sign_in }

with scenarios

test "a batch closes and reopens, and the list says who closed what" {
  with_server(() => {
    sign_in("ann")
    sign_in("bo", "bo")
    expect send("ann", "CLOSURES") == "OK 0 version=0"
    expect send("ann", "COMMIT close=lift close=beans") == "OK version=1"
    expect send("bo", "COMMIT reopen=beans close=stairs close=lift reopen=exit") == "OK version=2"

    lines = send("ann", "CLOSURES").lines().map(line => "{line}")
    expect lines.size == 3 and lines[0] == "OK 2 version=2"
    expect lines[1].starts_with("CLOSED lift since=") and lines[1].ends_with(" ann")
    expect lines[2].starts_with("CLOSED stairs since=") and lines[2].ends_with(" bo")
  })
}

test "a batch with one mistake changes nothing, and nor does one that's cut off" {
  with_server(() => {
    sign_in("ann")
    expect send("ann", "COMMIT close=beans") == "OK version=1"
    expect send("ann", "COMMIT close=lift reopen=beans close=lfit") == "ERR unknown_id lfit"
    expect send("ann", "COMMIT close=lift reopen=plaza") == "ERR unknown_id plaza"
    expect send("ann", "COMMIT close=lift reopen=lift") == "ERR conflict lift"
    _ = write_bytes("ann", "COMMIT close=lift", 1s)
    close("ann")
    expect closed_ids() == ["beans"]
  })
}

test "batches that are committed at once each get a version, and none is lost" {
  with_server(() => {
    ids = ["beans", "lift", "stairs"]
    for id in ids { sign_in(id) }
    replies = simulate(only: [], () => tasks.map(ids, id => send(id, "COMMIT close={id}")))
    expect replies.sorted() == ["OK version=1", "OK version=2", "OK version=3"]
    expect closed_ids() == ["beans", "lift", "stairs"]
  })
}

test "a batch that can't be saved has no effect" {
  with_server(() => {
    sign_in("ann")
    set_disk_fault(:full)
    expect send("ann", "COMMIT close=lift") == "ERR not_saved"
    expect closed_ids() == []
    set_disk_fault(:ok)
    expect send("ann", "COMMIT close=lift") == "OK version=1"
  })
}

test "whatever fails, a batch is saved whole or not at all, and a confirmed one is kept" {
  with_server(() => {
    sign_in("ann")
    expect send("ann", "COMMIT close=beans") == "OK version=1"
    received = simulate(() => send("ann", "COMMIT close=lift close=stairs reopen=beans"))
    reply = received.trim_suffix("BYE shutdown").trim_end()  // One of the faults is a SIGTERM.

    closed = closed_ids()
    is_unconfirmed = reply is "" | "ERR unconfirmed"
    was_saved = closed == ["lift", "stairs"] and (reply == "OK version=2" or is_unconfirmed)
    was_dropped = closed == ["beans"] and (reply == "ERR not_saved" or is_unconfirmed)
    expect was_saved or was_dropped
  })
}

// ## Batches that name a version

test "a repeated batch that names its version doesn't undo a colleague's" {
  with_server(() => {
    sign_in("ann")
    sign_in("bo", "bo")
    expect send("ann", "COMMIT if-version=0 close=lift") == "OK version=1"
    expect send("ann", "COMMIT if-version=1 reopen=lift") == "OK version=2"
    expect send("bo", "COMMIT close=lift") == "OK version=3"
    _ = open("kiosk", "k-plaza A1", 1h, "step-free")

    expect send("ann", "COMMIT if-version=1 reopen=lift") == "ERR changed version=3"
    expect send("ann", "CLOSURES").starts_with("OK 1 version=3\nCLOSED lift ")
    expect receive("kiosk") == ""
    expect send("kiosk", "ROUTE sky-meds") == "ERR no_stop"
  })
}

test "a batch's version is judged before its ids, however many digits it has" {
  with_server(() => {
    sign_in("ann")
    expect send("ann", "COMMIT if-version=7 close=nothing") == "ERR changed version=0"
    expect send("ann", "COMMIT if-version=7 close=lift reopen=lift") == "ERR changed version=0"
    expect send("ann", "COMMIT if-version=0 close=nothing") == "ERR unknown_id nothing"
    expect send("ann", "COMMIT if-version=0 close=lift reopen=lift") == "ERR conflict lift"
    for huge in ["9223372036854775807", "18446744073709551616", "9".repeat(1000)] {
      expect send("ann", "COMMIT if-version={huge} close=lift") == "ERR changed version=0"
    }

    expect send("ann", "COMMIT if-version={"0".repeat(40)} close=lift") == "OK version=1"
    expect send("ann", "COMMIT if-version={"0".repeat(40)}1 close=beans") == "OK version=2"
  })
}

test "a version that's malformed, isn't first or has no change after it is a syntax error" {
  with_server(() => {
    for i, words in [
      "if-version=0",
      "if-version=-1 close=lift",
      "if-version= close=lift",
      "close=lift if-version=0",
      "if-version=+0 close=lift",
      "if-version=0x close=lift",
      "if-version close=lift",
      "if-version=0 if-version=0 close=lift",
      "if-version=99999999999999999999x close=lift",
    ] {
      sign_in("ann-{i}")
      reply = write_bytes("ann-{i}", "COMMIT {words}\n", 1s)
      expect reply.bytes() == "ERR syntax\n" and reply.is_closed()
    }

    expect closed_ids() == []
  })
}

test "of two batches that name the same version at once, just one takes effect" {
  with_server(() => {
    ids = ["lift", "stairs"]
    for id in ids { sign_in(id) }
    replies =
      simulate(only: [], () => tasks.map(ids, id => send(id, "COMMIT if-version=0 close={id}")))
    expect replies.sorted() == ["ERR changed version=1", "OK version=1"]

    winner = if replies[0] == "OK version=1" { "lift" } else { "stairs" }
    expect closed_ids() == [winner]
    start([])
    expect closed_ids() == [winner]
  })
}

test "whatever fails, only one batch takes effect on a version, and a refused one never does" {
  with_server(() => {
    ids = ["lift", "stairs"]
    for id in ids { sign_in(id) }
    replies = simulate(() => tasks.map(ids, id => send(id, "COMMIT if-version=0 close={id}")))

    closed = closed_ids()
    expect closed.size <= 1
    for at, id in ids {
      reply = replies[at].trim_suffix("BYE shutdown").trim_end()  // One of the faults is a SIGTERM.
      match reply {
        "OK version=1" => expect closed == [id]
        "ERR changed version=1" => expect closed == [ids[1 - at]]
        "ERR not_saved" => expect closed != [id]
        else => expect reply is "" | "ERR unconfirmed"
      }
    }
  })
}

// ## Reporting waits

test "a wait replaces the one before, lasts until it's cleared, and is apart from any closure" {
  with_server(() => {
    sign_in("ann")
    expect send("ann", "COMMIT wait=lift:30 close=lift wait=beans:5") == "OK version=1"
    expect send("ann", "COMMIT wait=beans:90 reopen=lift close=beans") == "OK version=2"
    expect listed_waits() == ["beans:90", "lift:30"]
    expect send("ann", "COMMIT wait=beans:0") == "OK version=3"
    expect listed_waits() == ["lift:30"] and closed_ids() == ["beans"]
  })
}

test "a batch with a mistaken wait changes nothing, but the same wait twice is fine" {
  with_server(() => {
    sign_in("ann")
    expect send("ann", "COMMIT close=lift wait=plaza:5") == "ERR unknown_id plaza"
    expect send("ann", "COMMIT wait=lift:5 wait=plaza:0") == "ERR unknown_id plaza"
    expect send("ann", "COMMIT wait=lift:5 close=plaza") == "ERR unknown_id plaza"
    expect send("ann", "COMMIT close=lift wait=stairs:5 wait=stairs:0") == "ERR conflict stairs"
    expect send("ann", "COMMIT wait=lift:0 wait=beans:5 wait=lift:6") == "ERR conflict lift"
    expect send("ann", "COMMIT if-version=3 wait=nothing:5") == "ERR changed version=0"
    expect send("ann", "CLOSURES") == "OK 0 version=0" and send("ann", "WAITS") == "OK 0 version=0"

    expect send("ann", "COMMIT if-version=0 wait=lift:86400 wait=lift:86400 wait=stairs:0")
      == "OK version=1"
    expect listed_waits() == ["lift:86400"]
  })
}

test "a mistake in a batch's closures or reopenings is reported before one in its waits" {
  with_server(() => {
    sign_in("ann")
    expect send("ann", "COMMIT wait=nowhere:5 close=lift reopen=lift") == "ERR conflict lift"
    expect send("ann", "COMMIT wait=lift:5 wait=lift:6 reopen=nowhere") == "ERR unknown_id nowhere"
    expect send("ann", "WAITS") == "OK 0 version=0"
  })
}

test "a malformed wait is a syntax error, and a kiosk can neither set nor list waits" {
  with_server(() => {
    for i, words in [
      "wait=lift",
      "wait=lift:",
      "wait=:5",
      "wait=lift:-1",
      "wait=lift:1.5",
      "wait=lift:86401",
      "wait=lift:+5",
      "wait=lift:5:5",
      "wait=lift:18446744073709551621",
      "wait=lift:5 if-version=0",
    ] {
      sign_in("ann-{i}")
      expect send("ann-{i}", "COMMIT {words}") == "ERR syntax"
    }

    expect send("kiosk", "WAITS") == "ERR syntax"
    expect send("stranger", "COMMIT wait=lift:5") == "ERR syntax"
    expect listed_waits() == []
  })
}

test "a wait outlasts a power failure, with the name and time of the latest batch that set it" {
  with_server(() => {
    sign_in("ann")
    sign_in("bo", "bo")
    expect send("ann", "COMMIT wait=security:600 wait=lift:30 close=lift") == "OK version=1"
    wait(1m)
    expect send("bo", "COMMIT wait=security:600") == "OK version=2"
    expect send("bo", "COMMIT wait=security:5 wait=plaza:5") == "ERR unknown_id plaza"
    power_loss()
    start([])

    sign_in("after")
    ann_time = send("after", "CLOSURES").words().list()[5].trim_prefix("since=")
    listing = send("after", "WAITS")
    bo_time = listing.words().list()[11].trim_prefix("since=")
    expect listing == """
      OK 2 version=2
      WAIT lift seconds=30 since={ann_time} ann
      WAIT security seconds=600 since={bo_time} bo
      """
    expect time.parse(ann_time) is some(first)
      and time.parse(bo_time) is some(second)
      and 1m <= second - first < 61s
  })
}

test "of waits that are reported at once, the one with the later version stands" {
  with_server(() => {
    names = ["ann", "bo"]
    for name in names { sign_in(name, name) }
    replies =
      simulate(only: [], () => tasks.map_index(2, i => send(names[i], "COMMIT wait=lift:{i + 1}")))
    expect replies.sorted() == ["OK version=1", "OK version=2"]
    expect listed_waits() == [if replies[0] == "OK version=2" { "lift:1" } else { "lift:2" }]
  })
}

test "whatever fails, waits are saved together with their batch, and confirmed ones are kept" {
  with_server(() => {
    sign_in("ann")
    expect send("ann", "COMMIT wait=beans:60") == "OK version=1"
    received = simulate(() => send("ann", "COMMIT wait=lift:30 close=stairs wait=beans:0"))
    reply = received.trim_suffix("BYE shutdown").trim_end()  // One of the faults is a SIGTERM.

    saved = listed_waits() + closed_ids()
    is_unconfirmed = reply is "" | "ERR unconfirmed"
    was_saved = saved == ["lift:30", "stairs"] and (reply == "OK version=2" or is_unconfirmed)
    was_dropped = saved == ["beans:60"] and (reply == "ERR not_saved" or is_unconfirmed)
    expect was_saved or was_dropped
  })
}
