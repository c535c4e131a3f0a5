// The pages and routes that a kiosk is given.
import server/scenarios { power_loss, start, wait }
import ../main { with_server }
import ../model { World }
import ./clients { open, receive, send, sign_in }

with scenarios

test "stops come in pages, with the least added walking first" {
  with_server(() => {
    _ = open("kiosk", "k-plaza B1", 1h)
    expect send("kiosk", "MORE") == "ERR no_listing"
    expect send("kiosk", "FIND 2 pharmacy") == """
      OK 2 more
      STOP sky-meds pharmacy added=0 total=590 spare=3010 Sky Meds
      STOP world-care pharmacy added=0 total=530 spare=3070 World Care
      """
    expect send("kiosk", "MORE") == """
      OK 1 end
      STOP chemist pharmacy added=445 total=1035 spare=2565 Arrivals Chemist
      """
    expect send("kiosk", "MORE") == "OK 0 end"
    expect send("kiosk", "FIND 4").starts_with("OK 4 end\n")
    expect send("kiosk", "FIND 4 shoes") == "OK 0 end"
  })
}

test "a route lists its legs, with or without a stop" {
  with_server(() => {
    expect open("kiosk", "k-plaza A1", 10m) == "OK version=0 total=125 spare=475"
    expect send("kiosk", "ROUTE") == """
      OK 2 total=125 spare=475
      LEG 75 corridor a-belt pier-a Pier A
      LEG 50 corridor a1-way end-a Gate A1
      """
    expect send("kiosk", "ROUTE sky-meds") == """
      OK 5 total=410 spare=190
      LEG 20 escalator escalator balcony Plaza balcony
      LEG 240 visit sky-meds balcony Sky Meds
      LEG 25 stairs stairs plaza Central plaza
      LEG 75 corridor a-belt pier-a Pier A
      LEG 50 corridor a1-way end-a Gate A1
      """
  })
}

test "a slow, step-free traveler takes the lift both ways" {
  with_server(() => {
    expect open("kiosk", "k-plaza A1", 10m, "step-free slow") == "OK version=0 total=188 spare=412"
    expect send("kiosk", "ROUTE sky-meds") == """
      OK 5 total=568 spare=32
      LEG 70 elevator lift balcony Plaza balcony
      LEG 240 visit sky-meds balcony Sky Meds
      LEG 70 elevator lift plaza Central plaza
      LEG 113 corridor a-belt pier-a Pier A
      LEG 75 corridor a1-way end-a Gate A1
      """
  })
}

test "a traveler who lingers loses the stop, and one who is late still gets the way to the gate" {
  with_server(() => {
    _ = open("kiosk", "k-plaza A1", 7m)
    expect send("kiosk", "ROUTE sky-meds").starts_with("OK 5 total=410 spare=10\n")
    wait(11s)
    expect send("kiosk", "ROUTE sky-meds") == "ERR no_stop"
    expect open("kiosk", "k-plaza A1", -1m) == "OK version=0 total=125 spare=-185"
    expect send("kiosk", "ROUTE").starts_with("OK 2 total=125 spare=-185\n")
  })
}

test "boarding times at the ends of the calendar are handled" {
  with_server(() => {
    expect send("kiosk", "OPEN k-hall B1 0000-01-01T00:00:00Z").contains("total=690 spare=-")
    expect send("kiosk", "ROUTE beans") == "ERR no_stop"
    expect send("kiosk", "OPEN k-hall B1 9999-12-31T23:59:59Z").contains("total=690 spare=2")
    expect send("kiosk", "ROUTE beans").starts_with("OK 8 total=1050 ")
  })
}

test "a session avoids what's closed, and says when there's no way to the gate" {
  with_server(() => {
    sign_in("ann")
    expect send("ann", "COMMIT close=lift close=escalator") == "OK version=1"
    expect open("kiosk", "k-plaza B1", 1h) == "OK version=1 total=355 spare=3245"
    expect open("kiosk", "k-plaza B1", 1h, "step-free") == "OK version=1 total=none"
    expect send("kiosk", "ROUTE") == "ERR no_route"
    expect send("kiosk", "ROUTE beans") == "ERR no_stop"
  })
}

test "a traveler never gets the routes of the one before" {
  with_server(() => {
    expect send("kiosk", "ROUTE") == "ERR no_session"
    _ = open("kiosk", "k-plaza A1", 1h)
    expect send("kiosk", "ROUTE tea") == "ERR unknown_shop"
    expect open("kiosk", "k-plaza Z9", 1h, "step-free") == "ERR unknown_gate"
    expect send("kiosk", "ROUTE") == "ERR no_session"
    expect open("kiosk", "k-roof A1", 1h) == "ERR unknown_kiosk"

    _ = open("kiosk", "k-plaza A1", 1h)
    expect send("kiosk", "END") == "OK"
    expect send("kiosk", "ROUTE") == "ERR no_session"
  })
}

// ## Directions with waits

test "a queue at security rules out the shop outside, but not the way to the gate" {
  with_server(() => {
    sign_in("ann")
    expect send("ann", "COMMIT wait=security:1200") == "OK version=1"
    expect open("kiosk", "k-plaza A1", 20m, "step-free") == "OK version=1 total=125 spare=1075"
    expect send("kiosk", "FIND 5 pharmacy") == """
      OK 1 end
      STOP sky-meds pharmacy added=140 total=505 spare=695 Sky Meds
      """
    expect send("kiosk", "ROUTE chemist") == "ERR no_stop"

    _ = open("kiosk", "k-plaza A1", 1h, "step-free")
    expect send("kiosk", "FIND 5 pharmacy") == """
      OK 2 end
      STOP sky-meds pharmacy added=140 total=505 spare=3095 Sky Meds
      STOP chemist pharmacy added=1645 total=2010 spare=1590 Arrivals Chemist
      """
    expect send("kiosk", "ROUTE chemist") == """
      OK 8 total=2010 spare=1590
      LEG 45 checkpoint exit arrivals Arrivals
      LEG 240 visit chemist arrivals Arrivals Chemist
      LEG 60 corridor hall-way hall Check-in hall
      LEG 1200 wait security hall Check-in hall
      LEG 300 checkpoint security screening After security
      LEG 40 corridor plaza-way plaza Central plaza
      LEG 75 corridor a-belt pier-a Pier A
      LEG 50 corridor a1-way end-a Gate A1
      """

    expect open("kiosk", "k-hall A1", 20m) == "OK version=1 total=1665 spare=-465"
    expect send("kiosk", "ROUTE").starts_with("OK 5 total=1665 spare=-465\n")
    expect send("kiosk", "FIND 5") == "OK 0 end"
  })
}

test "a link's wait is paid each way, a shop's only on a visit, and neither is longer if slow" {
  with_server(() => {
    sign_in("ann")
    _ = send("ann", "COMMIT wait=lift:100 wait=sky-meds:60")
    expect open("kiosk", "k-plaza A1", 1h, "step-free slow") == "OK version=1 total=188 spare=3412"
    expect send("kiosk", "FIND 5").contains("STOP sky-meds pharmacy added=340 total=828 ")
    expect send("kiosk", "ROUTE sky-meds") == """
      OK 8 total=828 spare=2772
      LEG 100 wait lift plaza Central plaza
      LEG 70 elevator lift balcony Plaza balcony
      LEG 60 wait sky-meds balcony Sky Meds
      LEG 240 visit sky-meds balcony Sky Meds
      LEG 100 wait lift balcony Plaza balcony
      LEG 70 elevator lift plaza Central plaza
      LEG 113 corridor a-belt pier-a Pier A
      LEG 75 corridor a1-way end-a Gate A1
      """
    expect open("kiosk", "k-plaza B1", 1h) == "OK version=1 total=350 spare=3250"
  })
}

test "travelers are led round a queue just when that's quicker, and the stops' order follows" {
  with_server(() => {
    sign_in("ann")
    _ = send("ann", "COMMIT wait=a-belt:46")
    expect open("kiosk", "k-plaza A1", 1h) == "OK version=1 total=170 spare=3430"
    expect send("kiosk", "ROUTE").lines()[1..]
      == ["LEG 120 corridor a-way pier-a Pier A", "LEG 50 corridor a1-way end-a Gate A1"]

    _ = send("ann", "COMMIT wait=a-belt:44")
    expect receive("kiosk") == "STALE version=2"
    expect send("kiosk", "REFRESH").starts_with("OK version=2 total=169 ")
    expect send("kiosk", "ROUTE").lines()[1] == "LEG 44 wait a-belt plaza Central plaza"

    _ = send("ann", "COMMIT wait=stairs:500 wait=lift:500")
    expect send("kiosk", "REFRESH").starts_with("STALE version=3\nOK version=3 total=169 ")
    expect send("kiosk", "FIND 5").lines().map(line => "{line.cut_text(" spare=").0}") == [
      "OK 3 end",
      "STOP beans coffee added=0 total=469",
      "STOP chemist pharmacy added=445 total=854",
      "STOP sky-meds pharmacy added=545 total=954",
    ]
  })
}

test "a closed lift keeps its wait through a crash, and has it when it's reopened" {
  with_server(() => {
    sign_in("before")
    _ = send("before", "COMMIT wait=security:600 wait=lift:30 close=lift")
    power_loss()
    start([])
    _ = open("kiosk", "k-plaza A1", 1h, "step-free")
    expect send("kiosk", "ROUTE sky-meds") == "ERR no_stop"

    sign_in("after")
    _ = send("after", "COMMIT reopen=lift")
    expect send("kiosk", "REFRESH").starts_with("STALE version=2\nOK version=2 ")
    expect send("kiosk", "ROUTE sky-meds").starts_with("OK 7 total=565 ")
  })
}
