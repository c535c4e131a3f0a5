// The whole server against the slow model, on random terminals.
import json
import random
import server/scenarios { wait }
import ../main { with_server }
import ../model { World }
import ../trip { Needs }
import ./clients { closed_ids, listed_waits, receive, send, sign_in }

with scenarios

// Sends a request at the next whole second, and leaves in `world` the time that's left then.
fn ask(edit world: World, boarding: Moment, request: Str) -> Text {
  wait(Duration.from_ms(1000 - Clock.now().ms().floor_mod(1000)))
  world.seconds_left = (boarding - Clock.now()).ms().floor_div(1000)
  send("kiosk", request)
}

fn times(world: World, total: Int) -> Text { "total={total} spare={world.seconds_left - total}" }

// Routes can tie, so the model follows the one that was sent.
fn expect_route(world: World, reply: Str, total: Int, shops: [Text]) {
  lines = reply.lines().map(line => "{line}")
  legs = lines[1..].map(line => line.words().map(word => "{word}"))
  expect lines[0] == "OK {legs.size} {times(world, total)}"
  expect world.leg_lines(legs.filter(leg => leg[2] != "wait").map(leg => leg[3]))
    == some(copy lines[1..])
  expect legs.sum(leg => leg[1].to_int() else panic("not a time")) == total
  expect legs.filter(leg => leg[2] == "visit").map(leg => leg[3]) == shops
}

// Asks for the direct route, a page and a shop's route. Returns how many stops were on the page.
fn expect_directions(edit world: World, edit rng: random.Rng, boarding: Moment) -> Int {
  direct = ask(edit world, boarding, "ROUTE")
  match world.walking_time("p0") {
    some(total) => expect_route(world, direct, total, [])
    none => expect direct == "ERR no_route"
  }

  category = ["food", "pharmacy"][rng.below(2)]
  page = ask(edit world, boarding, "FIND 3 {category}")
  wanted = world.stops().filter(((_, id, _)) => {
    world.file.shops.any(shop => shop.id == id and shop.category == category)
  })

  lines = wanted.first_items(3).map(((added, id, total)) => {
    "STOP {id} {category} added={added} {times(world, total)} Shop"
  })

  heading = "OK {lines.size} {if wanted.size > 3 { "more" } else { "end" }}"
  expect page == ([heading] + lines).join("\n")

  asked = "s{rng.below(world.file.shops.size + 1)}"
  by_shop = ask(edit world, boarding, "ROUTE {asked}")
  if world.stops().first_where(((_, id, _)) => id == asked) is some((_, _, total)) {
    expect_route(world, by_shop, total, [asked])
  } else {
    is_known = world.file.shops.any(shop => shop.id == asked)
    expect by_shop == if is_known { "ERR no_stop" } else { "ERR unknown_shop" }
  }

  lines.size
}

// Closes or reopens a few links and shops, or else sets their waits, in the world and on the
// server.
fn commit_some(edit world: World, edit rng: random.Rng, version: Int, has_waits: Bool) {
  ids = model.link_and_shop_ids(world.file)
  var request = "COMMIT"
  for id in Set.of(List.filled_by(3, _ => ids[rng.below(ids.size)])) {
    if has_waits and rng.below(4) > 0 {
      world.set_wait(id, rng.below(8))
      request.add(" wait={id}:{world.wait(id)}")
    } else if world.closed.add(id) {
      request.add(" close={id}")
    } else {
      world.closed.swap_remove(id)
      request.add(" reopen={id}")
    }
  }

  expect send("ann", request) == "OK version={version}"
  expect closed_ids() == world.closed.keys().sorted()
  expect listed_waits() == world.waits.keys().sorted().map(id => "{id}:{world.wait(id)}")
}

test "whatever staff do, what a kiosk is sent is the model's answer for its latest OPEN" {
  set_time_limit(120s)
  var rng = random.new(each(0..12)), world = model.random_world(edit rng)
  while world.stops().size < 3 { world = model.random_world(edit rng) }
  world.closed = Set()
  (has_waits, quiet) = each((false, "0"), (true, "0"), (true, "5"))

  with_server("--quiet-seconds {quiet}", json.encode(world.file), () => {
    sign_in("ann")
    var boarding = Clock.now(), stops_seen = 0
    for version in 0..9 {
      var search: Text? = none
      if version > 0 { commit_some(edit world, edit rng, version, has_waits) }
      news = receive("kiosk")
      if news != "" {
        expect news == "STALE version={version}" and send("kiosk", "ROUTE") == "ERR stale"
        search = "REFRESH"
      }

      if version % 3 == 0 {
        world.needs = Needs { is_step_free: rng.below(3) == 0, is_slow: rng.below(2) == 0 }

        // Half a second keeps the whole seconds that are left the same while a request travels.
        boarding = Moment.from_seconds(Clock.now().seconds() + 20 + rng.below(40)) + 500ms
        step_free = if world.needs.is_step_free { "step-free" } else { "" }
        search =
          "OPEN kiosk gate {boarding} {step_free} {if world.needs.is_slow { "slow" } else { "" }}"
      }

      if search is some(request) {
        reply = ask(edit world, boarding, request)
        direct = world.walking_time("p0").map(total => times(world, total)) else "total=none"
        expect reply == "OK version={version} {direct}"
      }

      stops_seen += expect_directions(edit world, edit rng, boarding)
    }

    expect stops_seen > 0  // The world isn't trivial.
  })
}
