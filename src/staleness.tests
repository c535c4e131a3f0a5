import random
import ./model
import ./sample
import ./search { expect_right_answers, ids_used_by }
import ./waits { Waits }

// Catches up if it has to, as a kiosk does. Returns whether the session has just been marked.
fn Session.hear(
  edit self,
  airport: Terminal,
  world: model.World,
  now: Moment = Moment.epoch(),
) -> Bool {
  conditions = world.conditions()
  if @is_behind(conditions) { self = @caught_up(airport, conditions, now) }
  has_gone_stale = @notice(airport, conditions)
  expect not @is_behind(conditions)
  has_gone_stale
}

fn is_marked(take session: Session, airport: Terminal, world: model.World) -> Bool {
  session.hear(airport, world)
}

// ## Whether a search still stands

test "a search that isn't affected by a batch still has the right answers" {
  var rng = random.new(2), unaffected = 0
  for _ in 0..3_000 {
    var world = model.random_world(edit rng)
    airport = world.file.to_terminal()
    trip = world.trip(airport)
    search = Search(airport, trip, world.conditions(), Moment.epoch())
    expect not answers_may_differ(search, world.conditions())

    for id in model.link_and_shop_ids(world.file).filter(_ => rng.below(8) == 0) {
      if not world.closed.add(id) { world.closed.swap_remove(id) }
    }

    if answers_may_differ(search, world.conditions()) { continue }
    unaffected += 1
    expect_right_answers(search, world)
  }

  expect unaffected > 1_000
}

test "a search that isn't affected as waits and closures come and go still has the right answers" {
  var rng = random.new(5), unaffected = 0
  for _ in 0..3_000 {
    var world = model.random_world(edit rng, has_waits: true)
    airport = world.file.to_terminal()
    ids = model.link_and_shop_ids(world.file)
    search = Search(airport, world.trip(airport), world.conditions(), Moment.epoch())
    expect not answers_may_differ(search, world.conditions())

    for _ in 0..4 {
      for id in ids {
        if rng.below(ids.size) == 0 { world.set_wait(id, rng.below(2) * rng.below(12)) }
        if rng.below(ids.size) == 0 and not world.closed.add(id) { world.closed.swap_remove(id) }
      }

      if answers_may_differ(search, world.conditions()) { break }
      unaffected += 1
      expect_right_answers(search, world)
    }
  }

  expect unaffected > 1_000
}

test "closing something, or raising its wait, affects a search exactly when one of its routes uses it" {
  var rng = random.new(3)
  has_waits = each(false, true)
  for _ in 0..500 {
    world = model.random_world(edit rng, has_waits)
    airport = world.file.to_terminal()
    search = Search(airport, world.trip(airport), world.conditions(), Moment.epoch())
    used = ids_used_by(search, airport)
    for id in model.link_and_shop_ids(world.file) {
      var changed = copy world
      changed.closed.add(id)
      expect answers_may_differ(search, changed.conditions()) == used.has(id)

      changed = copy world
      changed.set_wait(id, world.wait(id) + 1)
      expect answers_may_differ(search, changed.conditions()) == used.has(id)
    }
  }
}

test "a search that replaces others has the right answers, and watches just their routes and its own" {
  var rng = random.new(8), replaced = 0
  for _ in 0..300 {
    var world = model.random_world(edit rng, has_waits: true)
    airport = world.file.to_terminal()
    ids = model.link_and_shop_ids(world.file)
    var search = Search(airport, world.trip(airport), world.conditions(), Moment.epoch())
    var used = Set.of(ids_used_by(search, airport))
    for _ in 0..2 {
      for id in ids { world.set_wait(id, rng.below(2) * rng.below(12)) }
      search = search.again(airport, world.conditions())
      expect_right_answers(search, world)
      expect not answers_may_differ(search, world.conditions())

      used_now = Set.of(ids_used_by(search, airport))
      used.add_all(used_now)
      replaced += used.size - used_now.size
      expect ids.all(id => search.watches(airport.serials[id]) == used.has(id))
    }
  }

  expect replaced > 100
}

// ## Lowered waits

// Whether lowering the wait at an id that's on none of the routes may interrupt the traveler.
fn is_of_use(lowered: model.World, id: Str) -> Bool {
  if lowered.file.shops.any(shop => shop.id == id) {
    return lowered.stops().any(((_, stop, _)) => stop == id)
  }

  lowered.walking_time(id) is not none
}

test "a lowered wait marks a session just at a link that can be used, or a shop that then fits" {
  var rng = random.new(6), affected = 0, unaffected = 0
  closes_more = each(false, true)
  for _ in 0..1_000 {
    var world = model.random_world(edit rng, has_waits: true)
    airport = world.file.to_terminal()
    session = Session(airport, world.trip(airport), world.conditions(), Moment.epoch())

    // What's closed after the search, without affecting it, may cut a queue off.
    for id in model.link_and_shop_ids(world.file) {
      if closes_more and rng.below(2) == 0 and not session.search.watches(airport.serials[id]) {
        world.closed.add(id)
      }
    }

    for id, seconds in world.waits {
      var lowered = copy world
      lowered.set_wait(id, rng.below(seconds))
      was_marked = is_marked(session, airport, lowered)
      expect was_marked == is_of_use(lowered, id)
      if was_marked { affected += 1 } else { unaffected += 1 }
    }
  }

  expect affected > 1_000 and unaffected > 1_000
}

test "what a session found out about a queue that was cut off never changes what marks it later" {
  set_time_limit(120s)
  var rng = random.new(12), searched = 0, marked_later = 0
  for _ in 0..3_000 {
    var world = model.random_world(edit rng, has_waits: true)
    airport = world.file.to_terminal()
    opened = Session(airport, world.trip(airport), world.conditions(), Moment.epoch())
    var session = copy opened, has_searched = false
    off_routes = model.link_and_shop_ids(world.file).filter(id => {
      not opened.search.watches(airport.serials[id]) and not world.closed.has(id)
    })

    world.closed.extend(off_routes.filter(id => world.wait(id) == 0))
    for _ in 0..24 {
      id = rng.choice(off_routes) else break
      if rng.below(4) > 0 {
        world.set_wait(id, rng.below(world.wait(id) + 2))
      } else if not world.closed.add(id) {
        world.closed.swap_remove(id)
      }

      is_behind = session.is_behind(world.conditions())
      expect session.hear(airport, world) == is_marked(opened, airport, world)
      if is_behind { searched += 1 }
      if session.is_stale {
        if has_searched { marked_later += 1 }
        break
      }

      has_searched = has_searched or is_behind
    }
  }

  expect searched > 200 and marked_later > 50
}

// ## Small changes of wait

test "beyond the quiet seconds, a batch marks a session just as it would without its small changes" {
  var rng = random.new(7), affected = 0, spared = 0
  for _ in 0..5_000 {
    opened = model.random_world(edit rng, has_waits: true)
    airport = opened.file.to_terminal()
    trip = opened.trip(airport)
    quiet: QuietSeconds = rng.below(8)
    strict = Session(airport, trip, opened.conditions(), Moment.epoch())
    var session = Session(airport, trip, opened.conditions(), Moment.epoch(), quiet)

    var world = copy opened
    ids = model.link_and_shop_ids(world.file)
    for id in ids {
      if rng.below(ids.size) < 3 { world.set_wait(id, rng.below(2) * rng.below(12)) }
      if rng.below(ids.size) == 0 and not world.closed.add(id) { world.closed.swap_remove(id) }
    }

    // It hears after boarding time, when small changes can't make its traveler late.
    was_marked = session.hear(airport, world, now: trip.boarding + 1s)
    expect was_marked == is_marked(strict, airport, world.without_small_changes(opened, quiet))
    if was_marked { affected += 1 } else if is_marked(strict, airport, world) { spared += 1 }
  }

  expect affected > 500 and spared > 200
}

// What a kiosk has been sent, as ids. `shown` and `has_ended` are of its latest FIND, and `route`
// of its latest ROUTE.
data Screen {
  category: Text? = none,
  shown: Set<Text> = Set(),
  has_ended: Bool = false,
  offered: Set<Text> = Set(),
  route: List<Text>? = none,
}

// The model's stops that there's time for, as (added time, id, total time).
type Stops = List<(Int, Text, Int)>

fn in_time(stops: Stops, seconds_left: Int) -> Stops {
  stops.filter(((_, _, total)) => total <= seconds_left)
}

fn Screen.wanted(self, stops: Stops, world: model.World) -> Stops {
  category = @category else return stops
  stops.filter(((_, id, _)) => {
    world.file.shops.any(shop => shop.id == id and shop.category == category)
  })
}

fn Screen.loses_offer(self, before: Stops, after: Stops) -> Bool {
  before.any(((_, id, _)) => @offered.has(id) and after.all(((_, left, _)) => left != id))
}

// The pages so far should be the start of the list, or all of it if they've ended.
fn Screen.skips_stop(self, stops: Stops, world: model.World) -> Bool {
  are_shown = @wanted(stops, world).map(((_, id, _)) => @shown.has(id))
  if @has_ended { are_shown.has(false) } else { not are_shown.reversed().is_sorted() }
}

// Whether the change takes the quickest way, or the route on the screen, past the time that's left.
fn Screen.is_made_late(self, before: model.World, after: model.World, seconds_left: Int) -> Bool {
  (was, now) = (before.walking_time("p0") else 0, after.walking_time("p0") else 0)
  was <= seconds_left < now
    or (@route is some(ids) and before.time_along(ids) <= seconds_left < after.time_along(ids))
}

fn ids_on(way: Route) -> List<Text> {
  way.legs.map(leg => match leg.activity {
    :travel(link) => link.id
    :visit(shop) => shop.id
  })
}

// Asks for a route, a first page or the next one, and holds the answer against `stops`.
fn Screen.ask(
  edit self,
  edit session: Session,
  edit rng: random.Rng,
  world: model.World,
  stops: Stops,
  now: Moment,
) {
  airport = world.file.to_terminal()
  if rng.below(4) == 0 and rng.choice(stops) is some((_, id, total)) {
    way = session.route_by(airport, id, world.conditions(), now)
    expect way.total == total
    @offered.add(id)
    @route = ids_on(way)
    return
  }

  if rng.below(4) == 0 {
    @route = ids_on(session.route_to_gate(airport, world.conditions()))
    return
  }

  if session.listing is none or rng.below(4) == 0 {
    category: Text? = if rng.below(2) == 0 { "food" } else { none }
    self = Screen { category, offered: @offered, route: @route }
    session.find(2, @category)
  }

  page = session.next_page(airport, world.conditions(), now)
  unseen = @wanted(stops, world).filter(((_, id, _)) => not @shown.has(id))
  expect page.suggestions.map(each => (each.added, each.shop.id, Int(each.total)))
    == unseen.first_items(2)
  expect page.has_more == (unseen.size > 2)
  @shown.extend(page.suggestions.map(each => each.shop.id))
  @offered.add_all(@shown)
  @has_ended = not page.has_more
}

// It has stops with several added times, so that their order can change.
fn world_with_stops(edit rng: random.Rng) -> model.World {
  loop {
    world = model.random_world(edit rng, has_waits: true)
    if Set.of(world.stops().map(((added, _, _)) => added)).size >= 3 { return world }
  }
}

// Plays one session until it's marked. Returns what came of each batch.
fn play_small_changes(opened: model.World, edit rng: random.Rng) -> List<Text> {
  airport = opened.file.to_terminal()
  quiet: QuietSeconds = 1 + rng.below(8)
  var session = Session(airport, opened.trip(airport), opened.conditions(), Moment.epoch(), quiet)
  var world = copy opened, stops = world.stops(), screen = Screen {}, elapsed = 0
  var outcomes = List<Text>()
  while outcomes.size < 6 and not session.is_stale {
    screen.ask(edit session, edit rng, world, stops, Moment.from_seconds(elapsed))
    elapsed += rng.below(3)
    earlier = copy world
    world.make_small_changes(edit rng, opened, quiet)
    before = in_time(stops, world.seconds_left - elapsed)
    stops = in_time(world.stops(), world.seconds_left - elapsed)

    is_behind = session.is_behind(world.conditions())
    if is_behind {
      session = session.caught_up(airport, world.conditions(), Moment.from_seconds(elapsed))
    }

    loses_offer = screen.loses_offer(before, stops)
    skips_stop = screen.skips_stop(stops, world)
    is_late = screen.is_made_late(earlier, world, world.seconds_left - elapsed)
    expect session.notice(airport, world.conditions()) == (loses_offer or skips_stop or is_late)
    if session.is_stale {
      outcomes.push(if loses_offer { "lost" } else if skips_stop { "skipped" } else { "late" })
    } else {
      outcomes.push(if is_behind { "spared" } else { "untouched" })
      expect world.walking_time("p0") == session.direct_route(airport, world.conditions()).total
    }
  }

  outcomes
}

test "small changes only mark a session that's made late, loses an offer or skips a stop" {
  set_time_limit(120s)
  var rng = random.new(9), counts = Map<Text, Int>()
  for _ in 0..100 {
    opened = world_with_stops(edit rng)
    for _ in 0..8 {
      for outcome in play_small_changes(opened, edit rng) { counts.increment(outcome) }
    }
  }

  expect counts["spared"] > 1_000 and counts["lost"] > 50 and counts["skipped"] > 50
}

test "with little time to spare, or none, small changes mark just the travelers that they make late" {
  set_time_limit(120s)
  var rng = random.new(11), counts = Map<Text, Int>()
  for _ in 0..600 {
    var opened = model.random_world(edit rng, has_waits: true)
    direct = opened.walking_time("p0") else continue
    if direct == 0 { continue }
    for _ in 0..4 {
      opened.seconds_left = direct - 2 + rng.below(14)
      for outcome in play_small_changes(opened, edit rng) { counts.increment(outcome) }
    }
  }

  expect counts["spared"] > 1_000 and counts["late"] > 100
}

fn queue_at_security(airport: Terminal, seconds: u32) -> Conditions {
  var waits = Waits()
  waits.set(airport.serials["security"], seconds)
  Conditions { waits: Frozen.of(waits) }
}

test "a traveler who was made late is still told, however long the session takes to catch up" {
  airport = sample.airport()
  trip = sample.trip_to("A1", "k-hall")
  spare = each(-1, 0, 25)
  reported = trip.boarding - Duration.from_seconds(465 + spare)
  var session = Session(airport, trip, Conditions {}, Moment.epoch(), 60)
  session = session.fallen_behind(reported).fallen_behind(reported + 1m)

  // The queue may have gone again by then, and the clock alone marks nothing.
  wait: u32 = each(0, 30)
  conditions = queue_at_security(airport, wait)
  expect session.is_behind(conditions)
  session = session.caught_up(airport, conditions, reported + 2m)
  expect session.notice(airport, conditions) == (spare >= 0 and wait > 0)
  expect not session.is_behind(conditions)
}

// The ids on each route that the session would give.
fn ids_on_routes(take session: Session, world: model.World) -> List<Text> {
  airport = world.file.to_terminal()
  var routes: List<Route> = [session.direct_route(airport, world.conditions())]
  for (_, id, _) in world.stops() {
    routes.push(session.route_by(airport, id, world.conditions(), Moment.epoch()))
  }

  routes.flat_map(ids_on)
}

test "after small changes, another batch marks a session as before, and on any route it has had" {
  set_time_limit(120s)
  var rng = random.new(10), on_later_routes = 0
  for _ in 0..120 {
    opened = world_with_stops(edit rng)
    airport = opened.file.to_terminal()
    quiet: QuietSeconds = 1 + rng.below(8)
    trip = opened.trip(airport)
    strict = Session(airport, trip, opened.conditions(), Moment.epoch())
    var session = Session(airport, trip, opened.conditions(), Moment.epoch(), quiet)
    var world = copy opened, used = Set.of(ids_on_routes(session, world))
    for _ in 0..3 {
      world.make_small_changes(edit rng, opened, quiet)
      if session.is_behind(world.conditions()) {
        session = session.caught_up(airport, world.conditions(), Moment.epoch())
      }

      used.extend(ids_on_routes(session, world))
    }

    for id in model.link_and_shop_ids(world.file) {
      var changed = copy world
      wait = opened.wait(id) + [quiet + 1, -quiet - 1][rng.below(2)]
      if wait >= 0 and rng.below(2) == 0 {
        changed.set_wait(id, wait)
      } else if not changed.closed.add(id) {
        changed.closed.swap_remove(id)
      }

      as_before = is_marked(strict, airport, changed.without_small_changes(opened, quiet))
      expect is_marked(session, airport, changed) == (as_before or used.has(id))
      if used.has(id) and not as_before { on_later_routes += 1 }
    }
  }

  expect on_later_routes > 50
}
