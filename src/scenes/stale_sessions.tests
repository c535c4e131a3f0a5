// Which batches mark a session, and what its kiosk hears, when there are no quiet seconds.
import tasks
import server/scenarios { wait, write_bytes }
import ../main { with_server }
import ./clients { news_of, open, receive, send, sign_in }

with scenarios

test "a batch marks just the sessions that it affects, and those give no directions until refreshed" {
  with_server(() => {
    _ = open("walker", "k-plaza B1", 1h)
    _ = open("wheels", "k-plaza B1", 1h, "step-free")
    sign_in("ann")
    expect send("ann", "COMMIT close=lift") == "OK version=1"
    expect receive("wheels") == "STALE version=1"
    expect receive("walker") == ""
    expect send("walker", "ROUTE").starts_with("OK 3 total=350 ")

    for request in ["FIND 5", "MORE", "ROUTE", "ROUTE beans"] {
      expect send("wheels", request) == "ERR stale"
    }

    expect send("wheels", "REFRESH") == "OK version=1 total=none"

    expect send("ann", "COMMIT reopen=lift") == "OK version=2"
    expect receive("wheels") == "STALE version=2"
    expect receive("walker") == ""
    expect send("wheels", "REFRESH").starts_with("OK version=2 total=400 ")
  })
}

test "a stale session is refused before its shop is looked up, and can refresh with no way left" {
  with_server(() => {
    _ = open("kiosk", "k-plaza A1", 1h)
    sign_in("ann")
    expect news_of("close=a1-way") == "STALE version=1"
    expect send("kiosk", "ROUTE tea") == "ERR stale"
    expect send("kiosk", "REFRESH") == "OK version=1 total=none"
    expect send("kiosk", "FIND 5") == "OK 0 end"
    expect send("kiosk", "ROUTE tea") == "ERR unknown_shop"
    expect send("kiosk", "END") == "OK"
    expect send("kiosk", "REFRESH") == "ERR no_session"
  })
}

test "a refresh keeps the kiosk, gate, boarding time and needs of the latest OPEN" {
  with_server(() => {
    sign_in("ann")
    _ = open("kiosk", "k-hall B1", 1h)
    expect open("kiosk", "k-plaza A1", 20m, "step-free slow") == "OK version=0 total=188 spare=1012"
    _ = send("kiosk", "FIND 1")
    _ = send("ann", "COMMIT close=a-belt")
    wait(1m)
    expect send("kiosk", "REFRESH") == "STALE version=1\nOK version=1 total=255 spare=885"
    expect send("kiosk", "MORE") == "ERR no_listing"
    expect send("kiosk", "ROUTE sky-meds") == """
      OK 5 total=635 spare=505
      LEG 70 elevator lift balcony Plaza balcony
      LEG 240 visit sky-meds balcony Sky Meds
      LEG 70 elevator lift plaza Central plaza
      LEG 180 corridor a-way pier-a Pier A
      LEG 75 corridor a1-way end-a Gate A1
      """
  })
}

test "a kiosk is told once, and undoing the closure doesn't bring its session back" {
  with_server(() => {
    _ = open("kiosk", "k-plaza A1", 1h)
    sign_in("ann")
    for change in ["close=beans", "close=a-belt", "reopen=beans reopen=a-belt"] {
      _ = send("ann", "COMMIT {change}")
    }

    expect send("kiosk", "ROUTE") == "STALE version=1\nERR stale"
  })
}

test "reopening the stairs doesn't affect a step-free session, or one that has ended" {
  with_server(() => {
    sign_in("ann")
    _ = send("ann", "COMMIT close=stairs")
    _ = open("wheels", "k-plaza A1", 1h, "step-free")
    for name in ["walker", "gone"] { _ = open(name, "k-plaza A1", 1h) }
    _ = send("gone", "END")

    _ = send("ann", "COMMIT reopen=stairs")
    expect ["wheels", "gone", "walker"].map(name => receive(name)) == ["", "", "STALE version=2"]
  })
}

test "a session that opens during a commit either sees the batch or is told of it" {
  with_server(() => {
    sign_in("ann")
    change = each("close=a-belt", "wait=a-belt:46")
    (_, heard) = simulate(
      only: [],
      () => tasks.all(
        () => send("ann", "COMMIT {change}"),
        () => tasks.map_index(3, i => open("kiosk-{i}", "k-plaza A1", 1h)),
      ),
    )

    for i, opened in heard {
      next = send("kiosk-{i}", "ROUTE")
      if opened.starts_with("OK version=1 total=170 ") {
        expect next.starts_with("OK 2 total=170 ")
      } else {
        expect "{opened}\n{next}".lines()[1..] == ["STALE version=1", "ERR stale"]
      }
    }
  })
}

test "a batch that arrives in the middle of a request's line doesn't lose the request" {
  with_server(() => {
    _ = open("kiosk", "k-plaza A1", 1h)
    _ = write_bytes("kiosk", "REF", 1s)
    sign_in("ann")
    _ = send("ann", "COMMIT close=a-belt")
    expect receive("kiosk") == "STALE version=1"
    expect send("kiosk", "RESH").starts_with("OK version=1 total=170 ")
  })
}

// ## Waits

test "a kiosk hears nothing of waits that it can't meet, that rise elsewhere or that stay the same" {
  with_server(() => {
    sign_in("ann")
    _ = send("ann", "COMMIT wait=stairs:100 wait=world-care:60")
    _ = open("kiosk", "k-plaza A1", 1h, "step-free")
    for words in ["wait=stairs:0 wait=world-care:0", "wait=a-way:30"] {
      expect send("ann", "COMMIT {words}").starts_with("OK ") and receive("kiosk") == ""
    }

    _ = send("ann", "COMMIT wait=lift:10")
    expect receive("kiosk") == "STALE version=4"
    expect send("kiosk", "FIND 5") == "ERR stale"
    expect send("kiosk", "REFRESH").starts_with("OK version=4 ")
    expect send("ann", "COMMIT wait=lift:10") == "OK version=5"
    expect receive("kiosk") == ""
  })
}

test "a shorter wait at something that's closed only marks a session once that reopens" {
  id = each("beans", "a-belt")
  is_closed_first = each(true, false)
  with_server(() => {
    sign_in("ann")
    _ = send("ann", "COMMIT wait={id}:3600 {if is_closed_first { "close={id}" } else { "" }}")
    _ = open("kiosk", "k-plaza A1", 1h)
    expect send("ann", "COMMIT close={id} wait={id}:0") == "OK version=2"
    expect receive("kiosk") == ""
    _ = send("ann", "COMMIT reopen={id}")
    expect receive("kiosk") == "STALE version=3"
  })
}

test "a shorter wait that a later closure has cut off only marks a session once that reopens" {
  with_server(() => {
    sign_in("ann")
    _ = send("ann", "COMMIT wait=security:1200")
    _ = open("kiosk", "k-plaza A1", 20m)
    _ = send("ann", "COMMIT close=exit")
    _ = send("ann", "COMMIT wait=security:0")
    expect send("kiosk", "ROUTE chemist") == "ERR no_stop"
    _ = send("ann", "COMMIT reopen=exit")
    expect send("kiosk", "REFRESH").starts_with("STALE version=4\nOK version=4 ")
    expect send("kiosk", "ROUTE chemist").starts_with("OK 7 total=810 ")
  })
}

test "a shorter wait marks a session if a later closure has left another way to it" {
  with_server(() => {
    sign_in("ann")
    _ = send("ann", "COMMIT wait=sky-meds:3600")
    _ = open("kiosk", "k-plaza A1", 1h)
    expect news_of("close=escalator") == "" and news_of("wait=sky-meds:0") == "STALE version=3"
  })
}

test "a shorter wait that lets a stop fit marks the session" {
  with_server(() => {
    sign_in("ann")
    _ = send("ann", "COMMIT wait=beans:3600")
    _ = open("kiosk", "k-plaza A1", 1h)
    expect send("kiosk", "FIND 5 coffee") == "OK 0 end"
    _ = send("ann", "COMMIT wait=beans:600")
    expect receive("kiosk") == "STALE version=2"
    _ = send("kiosk", "REFRESH")
    expect send("kiosk", "FIND 5 coffee").contains("STOP beans coffee added=0 total=1025 ")
  })
}
