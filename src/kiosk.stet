// Carries out a kiosk's requests. A kiosk serves one traveler at a time, so its session is kept
// with its connection. What a batch means for that session is decided in staleness.stet.
import cores
import runtime
import tasks
import server/listener
import ./conditions { Conditions, QuietSeconds }
import ./protocol { SessionRequest }
import ./route { Outline, Route }
import ./session { Listing, Page, Refusal, Session }
import ./snapshots { Snapshot }
import ./terminal { Terminal }
import ./trip { Trip }

pub type Kiosk {
  quiet_seconds: QuietSeconds,
  session: Session? = none,
  pub readonly seen_version: Int,  // of the conditions that it last looked at
}

pub type Answer =
  | searched(direct: Route?)
  | stops(trip: Trip, page: Page)
  | legs(Route)
  | ended
  | refused(Refusal)

// `has_gone_stale` is news, since a batch may have arrived together with the request.
pub data Reply { has_gone_stale: Bool, answer: Answer }

pub fn Kiosk.new(version: Int, quiet_seconds: QuietSeconds = 0) -> Kiosk {
  Kiosk { quiet_seconds, seen_version: version }
}

// Whether it takes a search to tell what the conditions mean for the session. If so, call
// `catch_up` before `notice`, and before asking for directions.
pub fn Kiosk.is_behind(self, conditions: Conditions) -> Bool {
  @session is some(current) and current.is_behind(conditions)
}

pub fn Kiosk.catch_up(edit self, airport: Terminal, conditions: Conditions) {
  proved require @is_on(airport) and @is_behind(conditions)
  claim @is_on(airport) and @trip() == (old self).trip()
  claim if fails { fails :draining }
  claim old @session is some(before)
    and @session is some(after)
    and if succeeds {
      after.follows(before, conditions)
    } else {
      after.has_only_fallen_behind(before)
    }

  now = Clock.now()
  current = (@session else panic("only a session can be behind")).fallen_behind(now)
  @session = current
  prove current.is_on(airport)
  @session = search_on_helper(() => current.caught_up(airport, conditions, now))
}

// Whether `notice` would return true.
pub fn Kiosk.goes_stale(self, conditions: Conditions) -> Bool {
  claim result == @is_newly_affected_by(conditions)

  @session is some(current) and current.goes_stale(conditions)
}

// Returns true if the session has just gone out of date.
pub fn Kiosk.notice(edit self, airport: Terminal, snapshot: Snapshot) -> Bool {
  proved require @is_on(airport)
  claim @is_on(airport) and @seen_version == snapshot.version
  claim @trip() == (old self).trip() and @listing() == (old self).listing()
  claim result == (old self).is_newly_affected_by(snapshot.conditions)
  claim @is_stale() == ((old self).is_stale() or result)

  @seen_version = snapshot.version
  edit current = @session else return false
  current.notice(airport, snapshot.conditions)
}

pub fn Kiosk.respond(
  edit self,
  airport: Terminal,
  snapshot: Snapshot,
  request: SessionRequest,
  now: Moment,
) -> Reply {
  proved require @is_on(airport)
  claim @is_on(airport) and @seen_version == snapshot.version

  // A request that gets no answer is put down to a shutdown. Only the listener, which gives out the
  // slots, can tell a kiosk that the server is full or that it was idle.
  claim if fails { fails :draining }

  // The session is that of the latest OPEN, and the answer is for it and for this request.
  claim if succeeds { @trip() == trip_after((old self).trip(), request, airport) }
  claim if succeeds {
    @may_answer(request, result.answer, airport, snapshot.conditions, now)
  }

  // The conditions are noticed first. A kiosk that they affect is told, and gets no directions.
  claim if succeeds {
    result.has_gone_stale == (old self).is_newly_affected_by(snapshot.conditions)
  }

  claim if succeeds and request is :find(_, _) | :more | :route | :route_by(_) {
    @is_stale() == ((old self).is_stale() or result.has_gone_stale)
  }

  // They're also safe after any later batch that doesn't affect the session.
  claim every later: Conditions {
    if succeeds and not (old self).is_newly_affected_by(later) { result.avoids(later) }
  }

  // A search is given these conditions and this time.
  claim before Session.new(_, _, conditions, at, quiet) {
    identical(conditions, snapshot.conditions) and at == now and quiet == old @quiet_seconds
  }

  // The session remembers the latest route that was given, until an OPEN, a REFRESH or an END.
  claim if succeeds {
    match (request, result.answer) {
      (_, :legs(way)) => @session is some(current) and current.remembers(way)
      (:open(_, _, _, _) | :refresh | :end, _) => @latest_route() is none
      else => identical(@latest_route(), (old self).latest_route())
    }
  }

  // MORE goes on from the last page, whatever routes were asked for in between.
  claim if succeeds and request is :route | :route_by(_) { @listing() == (old self).listing() }
  claim if succeeds and request is :more and result.answer is :stops(_, page) {
    (old self).listing() is some(before)
      and @session is some(current)
      and current.has_turned(before, page, airport, now)
  }

  has_gone_stale = @notice(airport, snapshot)
  answer = @carry_out(airport, snapshot.conditions, request, now) catch Refusal(reason) {
    :refused(reason)
  }

  Reply { has_gone_stale, answer }
}

fn Kiosk.carry_out(
  edit self,
  airport: Terminal,
  conditions: Conditions,
  request: SessionRequest,
  now: Moment,
) -> Answer {
  proved require @is_on(airport)
  claim @is_on(airport)
  claim if succeeds { @may_answer(request, result, airport, conditions, now) }
  claim if fails Refusal(reason) {
    @may_answer(request, :refused(reason), airport, conditions, now)
  }

  match request {
    :open(kiosk_id, gate_id, boarding, needs) => {
      @session = none  // If this is refused, the traveler mustn't get the last one's routes.
      start = airport.kiosks.get(kiosk_id) else fail Refusal.unknown_kiosk
      gate = airport.gates.get(gate_id) else fail Refusal.unknown_gate
      @begin(airport, conditions, Trip { start, gate, boarding, needs }, now)
    }
    :find(page_size, category) => {
      @current().find(page_size, category)
      @next_page(airport, conditions, now)
    }
    :more => @next_page(airport, conditions, now)
    :route => :legs(@current().route_to_gate(airport, conditions))
    :route_by(id) => :legs(@current().route_by(airport, id, conditions, now))
    :refresh => @begin(airport, conditions, @current().trip, now)
    :end => {
      @session = none
      :ended
    }
  }
}

fn Kiosk.current(self) -> edit Session fails Refusal {
  edit current = @session else fail Refusal.no_session
  current
}

fn Kiosk.next_page(edit self, airport: Terminal, conditions: Conditions, now: Moment) -> Answer {
  proved require @is_on(airport)

  page = @current().next_page(airport, conditions, now)
  :stops(@current().trip, page)
}

fn Kiosk.begin(
  edit self,
  airport: Terminal,
  conditions: Conditions,
  trip: Trip,
  now: Moment,
) -> Answer {
  @session = search_on_helper(() => Session(airport, trip, conditions, now, @quiet_seconds))
  direct = @current().direct_route(airport, conditions) catch :no_route { return :searched(none) }
  :searched(direct)
}

// On a helper thread, a search of a large map doesn't hold up other kiosks or staff. A connection
// has no deadline, so its search is only dropped for a shutdown, or if its caller cancels it.
fn search_on_helper(search: pure fn() -> Session) -> Session {
  tasks.cancel_when(() => cores.compute(search), wait_for_end_of_searches)
    else fail listener.EndReason.draining
}

// Searches get the first half of a shutdown's 4 seconds. One that ran on to the listener's deadline
// could be killed there, and its kiosk would get no goodbye.
fn wait_for_end_of_searches() {
  :stop = Signal.wait_for_term() else return
  _ = tasks.sleep(2s - Duration.from_ms(runtime.read(:since_sigterm_ms) else 0))
}

// ## The rules, as the claims state them

// It has no route or stop that uses anything that's closed.
pub spec fn Reply.avoids(self, conditions: Conditions) -> Bool {
  match @answer {
    :legs(way) => way.avoids(conditions)
    :stops(_, page) => every each in page.suggestions { each.route.avoids(conditions) }
    :searched(_) | :ended | :refused(_) => true
  }
}

// Any session was opened on this map.
pub spec fn Kiosk.is_on(self, airport: Terminal) -> Bool {
  if @session is some(current) { current.is_on(airport) }
}

pub spec fn Kiosk.trip(self) -> Trip? { @session?.trip }

spec fn Kiosk.listing(self) -> Listing? { (try @session).listing }

spec fn Kiosk.latest_route(self) -> Outline? { (try @session).latest_route }

spec fn Kiosk.is_stale(self) -> Bool { @session is some(current) and current.is_stale }

spec fn Kiosk.is_newly_affected_by(self, conditions: Conditions) -> Bool {
  @session is some(current) and not current.is_stale and current.is_affected_by(conditions)
}

pub spec fn trip_after(before: Trip?, request: SessionRequest, airport: Terminal) -> Trip? {
  match request {
    :open(kiosk, gate, boarding, needs) => Trip {
      start: try airport.kiosks.get(kiosk),
      gate: try airport.gates.get(gate),
      boarding,
      needs,
    }
    :end => none
    else => before
  }
}

// Whether a kiosk may be given this answer, judging by how the request left it.
spec fn Kiosk.may_answer(
  self,
  request: SessionRequest,
  answer: Answer,
  airport: Terminal,
  conditions: Conditions,
  now: Moment,
) -> Bool {
  current = @session else return match request {
    :open(kiosk, _, _, _) if not airport.kiosks.has(kiosk) => answer is :refused(:unknown_kiosk)
    :open(_, _, _, _) => answer is :refused(:unknown_gate)
    :end => answer is :ended
    else => answer is :refused(:no_session)
  }

  if current.is_stale {
    return answer is :refused(:stale) and request is :find(_, _) | :more | :route | :route_by(_)
  }

  match (request, answer) {
    (:open(_, _, _, _) | :refresh, :searched(none)) | (:route, :refused(:no_route)) =>
      current.search.direct_total is none
    (:open(_, _, _, _) | :refresh, :searched(some(way))) | (:route, :legs(way)) =>
      current.is_direct(way, airport, conditions)
    (:route_by(id), :legs(way)) => current.is_by(id, way, airport, conditions, now)
    (:route_by(id), :refused(:unknown_shop)) => not airport.shops.any(shop => shop.id == id)
    (:route_by(id), :refused(:no_stop)) => not current.has_stop_at(id, airport, now)
    (:find(page_size, category), :stops(trip, page)) => trip == current.trip
      and current.may_show(page, airport, conditions, now)
      and current.has_turned(Listing { page_size, category }, page, airport, now)
    (:more, :stops(trip, page)) =>
      trip == current.trip and current.may_show(page, airport, conditions, now)
    (:more, :refused(:no_listing)) => current.listing is none
    else => false
  }
}
