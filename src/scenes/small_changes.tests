// Small changes of wait, under --quiet-seconds.
import tasks
import server/scenarios { wait }
import ../main { arguments, refusal, with_server }
import ./clients { answer_to, listed_waits, news_of, open, receive, send, sign_in }

with scenarios

// Runs a server with this --quiet-seconds, and signs Ann in.
fn with_quiet(seconds: Str = "60", scenario: fn()) {
  with_server("--quiet-seconds {seconds}", () => {
    sign_in("ann")
    scenario()
  })
}

test "a small change is saved and listed, and the kiosk carries on without hearing of it" {
  with_quiet(() => {
    _ = send("ann", "COMMIT wait=security:600")
    _ = open("kiosk", "k-plaza A1", 1h)
    expect send("ann", "COMMIT wait=security:630") == "OK version=2"
    expect listed_waits() == ["security:630"]
    expect receive("kiosk") == ""
    expect answer_to("ROUTE").starts_with("OK 2 total=125\n")
    expect answer_to("FIND 5 coffee") == "OK 1 end\nSTOP beans coffee added=0 total=425"
    expect answer_to("REFRESH") == "OK version=2 total=125"
    expect answer_to("ROUTE chemist").starts_with("OK 8 total=1440\n")
  })
}

test "after a small change, MORE goes on from where it was, and counts the new wait" {
  with_quiet(() => {
    _ = open("kiosk", "k-plaza A1", 1h)
    expect answer_to("FIND 1") == "OK 1 more\nSTOP beans coffee added=0 total=425"
    expect news_of("wait=security:30") == ""
    expect answer_to("MORE") == "OK 1 more\nSTOP sky-meds pharmacy added=45 total=410"
    expect answer_to("MORE") == "OK 1 end\nSTOP chemist pharmacy added=475 total=840"
    expect answer_to("ROUTE chemist").contains("\nLEG 30 wait security hall ")
  })
}

test "exactly the quiet seconds is small, either way, and a stale session stays so" {
  with_quiet(() => {
    _ = send("ann", "COMMIT wait=security:600")
    _ = open("kiosk", "k-plaza A1", 1h)
    expect news_of("wait=security:660") == "" and news_of("wait=security:540") == ""
    expect news_of("wait=security:{each(661, 539)}") == "STALE version=4"
    expect news_of("wait=security:600") == "" and answer_to("FIND 5") == "ERR stale"
  })
}

test "each wait is measured by itself, from the latest OPEN or REFRESH" {
  with_quiet(() => {
    _ = open("kiosk", "k-plaza A1", 1h)
    expect news_of("wait=beans:40 wait=security:40") == ""
    expect answer_to("ROUTE").starts_with("OK 2 total=125\n")
    expect news_of("wait=beans:80") == "STALE version=2"
    _ = send("kiosk", "REFRESH")
    expect news_of("wait=beans:120 wait=security:0") == ""
  })
}

test "a wait that's lowered off the routes only marks a session once it has fallen far enough" {
  with_quiet(() => {
    _ = send("ann", "COMMIT wait=a-belt:100")
    expect open("kiosk", "k-plaza A1", 1h).starts_with("OK version=1 total=170 ")
    expect news_of("wait=a-belt:50") == ""
    expect answer_to("ROUTE").starts_with("OK 2 total=170\nLEG 120 corridor a-way ")
    expect news_of("wait=a-belt:0") == "STALE version=3"
    expect answer_to("REFRESH") == "OK version=3 total=125"
  })
}

test "a closure or a reopening marks a session, even in one batch with a small change" {
  with_quiet(() => {
    _ = open("kiosk", "k-plaza A1", 1h)
    expect news_of("wait=security:10 close=beans") == "STALE version=1"
    _ = send("kiosk", "REFRESH")
    expect news_of("wait=security:20 reopen=beans") == "STALE version=2"
  })
}

test "with no quiet seconds, a change of one second marks a session" {
  option = each("", "--quiet-seconds 0")
  with_server(option, () => {
    sign_in("ann")
    _ = open("kiosk", "k-plaza A1", 1h)
    expect news_of("wait=security:1") == "STALE version=1"
  })
}

test "the quiet seconds can be 600, at either kind of address" {
  option = "--quiet-seconds {each("600", "0600")} {each("", "--staff-listen 127.0.0.1:7001")}"
  with_server(option, () => {
    sign_in("ann")
    _ = open("kiosk", "k-plaza A1", 1h)
    expect news_of("wait=security:600") == "" and news_of("wait=security:601") == "STALE version=2"
  })
}

test "the server doesn't start with any other quiet seconds" {
  value = each("601", "-1", "1.5", "soon", "+5", "-0", "1_0", "0x10", "5s", "", "9".repeat(30))
  with_server(autostart: false, () => {
    expect refusal("{arguments} --quiet-seconds{each(" ", "=")}{value}").contains("--quiet-seconds")
  })
}

test "a small change can move a route, and closing the old one or the new one reaches the kiosk" {
  with_quiet(() => {
    _ = open("kiosk", "k-plaza A1", 1h)
    expect answer_to("ROUTE").starts_with("OK 2 total=125\nLEG 75 corridor a-belt ")
    expect news_of("wait=a-belt:50") == ""
    expect answer_to("ROUTE").starts_with("OK 2 total=170\nLEG 120 corridor a-way ")
    expect news_of("wait=a-belt:{each(0, 55)}") == ""
    expect news_of("close={each("a-belt", "a-way")}") == "STALE version=3"
  })
}

test "a small change that leaves no time for a stop only marks a session that has offered it" {
  request = each("ROUTE chemist", "FIND 5", "FIND 2")
  with_quiet(() => {
    _ = open("kiosk", "k-plaza A1", 840s)
    expect answer_to(request).starts_with("OK ")
    expect news_of("wait=security:20") == ""
    if request == "FIND 2" {
      expect news_of("wait=security:40") == ""
      expect answer_to("MORE") == "OK 0 end" and answer_to("ROUTE chemist") == "ERR no_stop"
    } else {
      expect news_of("wait=security:40") == "STALE version=2" and answer_to("FIND 5") == "ERR stale"
    }
  })
}

test "a stop that a small change lets fit is offered, and marks a session whose pages had ended" {
  has_ended = each(false, true)
  with_quiet(() => {
    _ = send("ann", "COMMIT wait=security:50")
    _ = open("kiosk", "k-plaza A1", 840s)
    _ = send("kiosk", if has_ended { "FIND 2" } else { "FIND 1" })
    expect news_of("wait=security:0") == if has_ended { "STALE version=2" } else { "" }
    if not has_ended {
      expect answer_to("MORE").starts_with("OK 1 more\nSTOP sky-meds ")
      expect answer_to("MORE") == "OK 1 end\nSTOP chemist pharmacy added=445 total=810"
    }
  })
}

test "a new order only marks a session if an unshown stop has overtaken a shown one" {
  page_size = each(1, 2, 3)
  with_quiet("600", () => {
    _ = open("kiosk", "k-plaza A1", 1h)
    _ = send("kiosk", "FIND {page_size}")
    expect news_of("wait=stairs:500 wait=lift:500") == ["", "STALE version=1", ""][page_size - 1]
    expect answer_to("MORE")
      == ["OK 1 more\nSTOP chemist pharmacy added=445 total=810", "ERR stale", "OK 0 end"][page_size
        - 1]
  })
}

test "small changes that leave no time to reach the gate mark a session that has only opened" {
  with_quiet(() => {
    for name, left in Map.of_pairs([("kiosk", 490s), ("early", 1200s), ("late", 400s)]) {
      expect open(name, "k-hall A1", left).starts_with("OK version=0 total=465 ")
    }

    expect news_of("wait=security:60 wait=plaza-way:60 wait=a1-way:60") == "STALE version=1"
    expect answer_to("ROUTE") == "ERR stale" and answer_to("REFRESH") == "OK version=1 total=645"
    for name in ["early", "late"] {
      expect receive(name) == "" and send(name, "ROUTE").starts_with("OK 7 total=645 ")
    }
  })
}

test "a small change that makes the route by a shop too late marks a session, though another fits" {
  with_quiet(() => {
    _ = send("ann", "COMMIT wait=a-belt:40")
    for name, left in Map.of_pairs([("kiosk", 480s), ("early", 600s)]) {
      _ = open(name, "k-plaza A1", left)
      route = send(name, "ROUTE beans")
      expect route.starts_with("OK 4 total=465 ") and route.contains(" corridor a-belt ")
    }

    expect news_of("wait=a-belt:100") == "STALE version=2" and receive("early") == ""
    expect answer_to("REFRESH") == "OK version=2 total=170"
    for name in ["kiosk", "early"] {
      route = send(name, "ROUTE beans")
      expect route.starts_with("OK 3 total=470 ") and route.contains(" corridor a-way ")
    }
  })
}

test "a small change that makes the direct route too late only marks a session that was given it" {
  with_quiet(() => {
    _ = send("ann", "COMMIT wait=a-belt:40")
    for name in ["kiosk", "unasked"] {
      expect open(name, "k-plaza A1", 190s).starts_with("OK version=1 total=165 ")
    }

    expect answer_to("ROUTE").contains(" corridor a-belt ")
    expect news_of("wait=a-belt:100") == "STALE version=2" and receive("unasked") == ""
    route = send("unasked", "ROUTE")
    expect route.starts_with("OK 2 total=170 ") and route.contains(" corridor a-way ")
  })
}

test "only the latest route counts, until a refresh, and a page or a refusal doesn't replace it" {
  request = each("FIND 5 shoes", "ROUTE chemist", "ROUTE", "REFRESH")
  with_quiet(() => {
    _ = send("ann", "COMMIT wait=a-belt:40")
    _ = open("kiosk", "k-plaza A1", 480s)
    expect answer_to("ROUTE beans").starts_with("OK 4 total=465\n")
    _ = send("kiosk", request)
    is_replaced = request is "ROUTE" | "REFRESH"
    expect news_of("wait=a-belt:100") == if is_replaced { "" } else { "STALE version=2" }
  })
}

test "a route that the clock has made late, or that's only made later, marks nothing" {
  with_quiet(() => {
    _ = open("kiosk", "k-hall A1", 490s)
    expect answer_to("ROUTE").starts_with("OK 4 total=465\n")
    wait(30s)
    expect news_of("wait=security:10") == "" and news_of("wait=security:60") == ""

    // Once it's in time again, it can be made late again.
    _ = open("kiosk", "k-hall A1", 500s)
    expect news_of("wait=security:0") == "" and news_of("wait=security:60") == "STALE version=4"
  })
}

test "a request that arrives together with a small change is answered, with one wait or the other" {
  with_quiet(() => {
    for i in 0..3 { _ = open("kiosk-{i}", "k-hall A1", 1h) }
    (_, routes) = simulate(
      only: [],
      () => tasks.all(
        () => send("ann", "COMMIT wait=security:20\nCOMMIT wait=security:30"),
        () => tasks.map_index(3, i => send("kiosk-{i}", "ROUTE")),
      ),
    )

    wait(1s)
    for i, route in routes {
      expect ["OK 4 total=465 ", "OK 5 total=485 ", "OK 5 total=495 "].any(
        head => route.starts_with(head)
      )
      expect send("kiosk-{i}", "ROUTE").starts_with("OK 5 total=495 ")
    }
  })
}
