// Carries out a kiosk's requests. A kiosk serves one traveler at a time, so its session is kept
// with its connection.
import cores
import server/listener
import ./closures { Snapshot }
import ./protocol { SessionRequest }
import ./replies
import ./session { Refusal, Session }
import ./terminal { Terminal }
import ./trip { Trip }

pub type Kiosk { session: Session? = none }

pub fn Kiosk.new() -> Kiosk { Kiosk {} }

// The line that tells the kiosk that its session has just gone out of date, or else nothing.
pub fn Kiosk.news(edit self, airport: Terminal, snapshot: Snapshot) -> Text {
  proved require @is_on(airport)
  claim @is_on(airport)

  edit current = @session else return ""
  if current.notice(airport, snapshot.closed) { "STALE version={snapshot.version}\n" } else { "" }
}

// The reply comes after any news, since a batch may have arrived together with the request.
pub fn Kiosk.respond(
  edit self,
  airport: Terminal,
  snapshot: Snapshot,
  request: SessionRequest,
) -> Text {
  proved require @is_on(airport)
  claim @is_on(airport)

  news = @news(airport, snapshot)
  reply = @carry_out(airport, snapshot, request) catch Refusal(reason) { "ERR {reason.name}\n" }
  news + reply
}

fn Kiosk.carry_out(
  edit self,
  airport: Terminal,
  snapshot: Snapshot,
  request: SessionRequest,
) -> Text {
  proved require @is_on(airport)
  claim @is_on(airport)

  now = Clock.now()
  match request {
    :open(kiosk_id, gate_id, boarding, needs) => {
      @session = none  // If this is refused, the traveler mustn't get the last one's routes.
      start = airport.kiosks.get(kiosk_id) else fail Refusal.unknown_kiosk
      gate = airport.gates.get(gate_id) else fail Refusal.unknown_gate
      @begin(airport, snapshot, Trip { start, gate, boarding, needs }, now)
    }
    :find(page_size, category) => {
      @current().find(page_size, category)
      @next_page(airport, snapshot, now)
    }
    :more => @next_page(airport, snapshot, now)
    :route => replies.legs(airport, @current().direct_route(airport, snapshot.closed), now)
    :route_by(id) => {
      replies.legs(airport, @current().route_by(airport, id, snapshot.closed, now), now)
    }
    :refresh => @begin(airport, snapshot, @current().trip, now)
    :end => {
      @session = none
      "OK\n"
    }
  }
}

fn Kiosk.current(self) -> edit Session fails Refusal {
  edit current = @session else fail Refusal.no_session
  current
}

fn Kiosk.next_page(edit self, airport: Terminal, snapshot: Snapshot, now: Moment) -> Text {
  proved require @is_on(airport)

  page = @current().next_page(airport, snapshot.closed, now)
  replies.stops(@current().trip, page, now)
}

fn Kiosk.begin(edit self, airport: Terminal, snapshot: Snapshot, trip: Trip, now: Moment) -> Text {
  // On a helper thread, a search of a large map doesn't hold up other kiosks or staff.
  @session = cores.compute(() => Session(airport, trip, snapshot.closed, now))
    else fail listener.EndReason.full
  direct = @current().direct_route(airport, snapshot.closed) catch :no_route {
    return "OK version={snapshot.version} total=none\n"
  }

  "OK version={snapshot.version} {replies.times(trip, direct.total, now)}\n"
}

// Any session was opened on this map.
pub spec fn Kiosk.is_on(self, airport: Terminal) -> Bool {
  if @session is some(current) { current.is_on(airport) }
}
