// Handles a kiosk's connection: it reads each line, carries it out and sends the reply, and between
// replies it sends the news that a batch has made the session stale.
import tasks
import server/config
import server/listener
import ./conditions { QuietSeconds }
import ./interruptible
import ./kiosk { Kiosk, trip_after }
import ./protocol { SessionRequest }
import ./replies
import ./snapshots { Snapshot }
import ./staff
import ./state { database }
import ./terminal { Terminal }
import ./trip { Trip }

pub fn handle_connection(
  edit connection: listener.Connection,
  airport: Terminal,
  tokens: config.Tokens,
  quiet_seconds: QuietSeconds,
) {
  // What's answered is the request that was just read.
  claim before protocol.parse_kiosk(line) {
    last interruptible.read_line_or_batch returned some(read) and read == line
  }

  claim before answer(_, _, _, request) {
    last protocol.parse_kiosk returned some(:session(parsed)) and parsed == request
  }

  spec var latest_trip: Trip? = none
  var kiosk = Kiosk(database.state().version, quiet_seconds)
  loop {
    // Whatever batches have come between, the session is for the latest OPEN.
    invariant kiosk.is_on(airport) and kiosk.trip() == latest_trip

    // The next request may be here already, and a STALE mustn't wait for its search.
    if has_news(kiosk, airport) { send_news(edit connection, edit kiosk, airport) }

    line = interruptible.read_line_or_batch(edit connection, kiosk.seen_version) else {
      send_news(edit connection, edit kiosk, airport)
      continue
    }

    // A bad line closes the connection, since the client may be speaking some other protocol.
    parsed = protocol.parse_kiosk(line) else return connection.send(replies.bad_syntax)
    match parsed {
      :session(request) => {
        spec latest_trip = trip_after(latest_trip, request, airport)
        answer(edit connection, edit kiosk, airport, request)
      }
      :sign_in(token) => return staff.sign_in(edit connection, airport, token, tokens)
    }
  }
}

fn answer(
  edit connection: listener.Connection,
  edit kiosk: Kiosk,
  airport: Terminal,
  request: SessionRequest,
) {
  proved require kiosk.is_on(airport)
  claim kiosk.is_on(airport)
  claim if succeeds {
    kiosk.trip() == trip_after((old kiosk).trip(), request, airport)
  }

  // The closures, the waits and the clock are read after the request has arrived.
  claim before Kiosk.respond(_, _, snapshot, asked, now) {
    asked == request and was_read(snapshot) and last Clock.now returned time and time == now
  }

  // The kiosk is sent that reply, and nothing else.
  claim before replies.to_kiosk(_, version, reply, at) {
    last Kiosk.respond(_, _, snapshot, _, now) returned given
      and identical(given, reply)
      and version == snapshot.version
      and at == now
  }

  claim before listener.Connection.send(_, bytes) {
    last replies.to_kiosk returned text and bytes == text.bytes
  }

  // However long the request has waited, no route or stop goes through what has been closed since.
  claim before replies.to_kiosk(_, _, reply, _) {
    last snapshots.latest returned newest and reply.avoids(newest.conditions)
  }

  claim before replies.to_kiosk(_, _, _, _) {
    after interruptible.catch_up_until returned _ { snapshots.latest called }
  }

  claim never uses Kiosk.catch_up except [interruptible.catch_up_until]

  // Nor is the reply held back for later requests, which may have to wait.
  claim if succeeds {
    listener.Connection.send.calls.size == 1 and listener.Connection.flush called
  }

  snapshot = if request is :find(_, _) | :more | :route | :route_by(_) {
    interruptible.catch_up_for_request(edit kiosk, airport)
  } else {
    snapshots.latest(airport)
  }

  now = Clock.now()
  reply = kiosk.respond(airport, snapshot, request, now)
  connection.send(replies.to_kiosk(airport, snapshot.version, reply, now))
  connection.flush()
}

// Whether a batch that the kiosk hasn't seen marks its session, with no need for a search.
fn has_news(kiosk: Kiosk, airport: Terminal) -> Bool {
  snapshot = snapshots.latest(airport)
  snapshot.version != kiosk.seen_version and kiosk.goes_stale(snapshot.conditions)
}

fn send_news(edit connection: listener.Connection, edit kiosk: Kiosk, airport: Terminal) {
  proved require kiosk.is_on(airport)
  claim kiosk.is_on(airport) and kiosk.trip() == (old kiosk).trip()

  claim before interruptible.catch_up_until(_, _, snapshot, _) { is_latest(snapshot) }
  claim before Kiosk.notice(_, _, snapshot) { is_latest(snapshot) }
  claim if succeeds { Kiosk.notice called }
  claim if succeeds {
    (listener.Connection.send called) == (Kiosk.notice returned true)
  }

  snapshot = snapshots.latest(airport)
  interruptible.catch_up_until_batch(edit kiosk, airport, snapshot)
  if kiosk.notice(airport, snapshot) {
    connection.send(replies.stale(snapshot.version))
    connection.flush()
  }
}

// ## The rules, as the claims state them

// It's the snapshot that this call has just read.
spec fn is_latest(snapshot: Snapshot) -> Bool {
  last snapshots.latest returned read and identical(read, snapshot)
}

// It's one of those that this call has read.
spec fn was_read(snapshot: Snapshot) -> Bool {
  any snapshots.latest returned read { identical(read, snapshot) }
}
