// Carries out a kiosk's requests. A kiosk serves one traveler at a time, so its session is kept
// with its connection.
import cores
import server/listener
import ./closures { Snapshot }
import ./protocol { SessionRequest }
import ./route { Route }
import ./session { Page, Refusal, Session }
import ./terminal { Terminal }
import ./trip { Trip }

pub type Kiosk {
  session: Session? = none,
  pub readonly seen_version: Int,  // of the closures that it last looked at
}

pub type Answer =
  | searched(direct: Route?)
  | stops(trip: Trip, page: Page)
  | legs(Route)
  | ended
  | refused(Refusal)

// `has_gone_stale` is news, since a batch may have arrived together with the request.
pub data Reply { has_gone_stale: Bool, answer: Answer }

pub fn Kiosk.new(version: Int) -> Kiosk { Kiosk { seen_version: version } }

// Returns true if the session has just gone out of date.
pub fn Kiosk.notice(edit self, airport: Terminal, snapshot: Snapshot) -> Bool {
  proved require @is_on(airport)
  claim @is_on(airport)

  @seen_version = snapshot.version
  edit current = @session else return false
  current.notice(airport, snapshot.closed)
}

pub fn Kiosk.respond(
  edit self,
  airport: Terminal,
  snapshot: Snapshot,
  request: SessionRequest,
  now: Moment,
) -> Reply {
  proved require @is_on(airport)
  claim @is_on(airport)

  has_gone_stale = @notice(airport, snapshot)
  answer = @carry_out(airport, snapshot.closed, request, now) catch Refusal(reason) {
    :refused(reason)
  }

  Reply { has_gone_stale, answer }
}

fn Kiosk.carry_out(
  edit self,
  airport: Terminal,
  closed: Set<Text>,
  request: SessionRequest,
  now: Moment,
) -> Answer {
  proved require @is_on(airport)
  claim @is_on(airport)

  match request {
    :open(kiosk_id, gate_id, boarding, needs) => {
      @session = none  // If this is refused, the traveler mustn't get the last one's routes.
      start = airport.kiosks.get(kiosk_id) else fail Refusal.unknown_kiosk
      gate = airport.gates.get(gate_id) else fail Refusal.unknown_gate
      @begin(airport, closed, Trip { start, gate, boarding, needs }, now)
    }
    :find(page_size, category) => {
      @current().find(page_size, category)
      @next_page(airport, closed, now)
    }
    :more => @next_page(airport, closed, now)
    :route => :legs(@current().direct_route(airport, closed))
    :route_by(id) => :legs(@current().route_by(airport, id, closed, now))
    :refresh => @begin(airport, closed, @current().trip, now)
    :end => {
      @session = none
      :ended
    }
  }
}

fn Kiosk.current(self) -> edit Session fails Refusal {
  edit current = @session else fail Refusal.no_session
  current
}

fn Kiosk.next_page(edit self, airport: Terminal, closed: Set<Text>, now: Moment) -> Answer {
  proved require @is_on(airport)

  page = @current().next_page(airport, closed, now)
  :stops(@current().trip, page)
}

fn Kiosk.begin(edit self, airport: Terminal, closed: Set<Text>, trip: Trip, now: Moment) -> Answer {
  // On a helper thread, a search of a large map doesn't hold up other kiosks or staff.
  @session =
    cores.compute(() => Session(airport, trip, closed, now)) else fail listener.EndReason.full
  direct = @current().direct_route(airport, closed) catch :no_route { return :searched(none) }
  :searched(direct)
}

// ## The rules, as the claims state them

// Any session was opened on this map.
pub spec fn Kiosk.is_on(self, airport: Terminal) -> Bool {
  if @session is some(current) { current.is_on(airport) }
}
