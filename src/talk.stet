// Handles one connection: it reads each line, carries it out, and sends the reply.
import net
import server/auth_throttle
import server/config
import server/listener
import server/saved_state
import ./closures { database }
import ./kiosk { Kiosk }
import ./protocol { SessionRequest }
import ./replies
import ./staff
import ./terminal { Terminal }

const max_line_size = 512

pub fn options(airport: Terminal) -> listener.Options {
  listener.Options {
    idle_timeout: 15m,
    request_read_timeout: 30s,
    shutdown_timeout: 4s,
    files_per_connection: 0,
    // A session keeps its search, which measured about 5 MB on the largest map.
    memory_per_connection: (32 << 10) + 32 * airport.search_size() + 64 * airport.shops.size,
  }
}

pub fn handle_connection(
  edit connection: listener.Connection,
  airport: Terminal,
  tokens: config.Tokens,
) {
  // Nothing is saved for a client that hasn't given a valid token.
  claim before saved_state.Database.change(_, _, _) {
    auth_throttle.verify_token_text returned :valid(_)
  }

  var kiosk = Kiosk(database.state().version)
  loop {
    invariant kiosk.is_on(airport)

    line = read_line_or_batch(edit connection, kiosk.seen_version) else {
      send_news(edit connection, edit kiosk, airport)
      continue
    }

    // A bad line closes the connection, since the client may be speaking some other protocol.
    parsed = protocol.parse_kiosk(line) else return connection.send(replies.bad_syntax)
    match parsed {
      :session(request) => answer(edit connection, edit kiosk, airport, request)
      :sign_in(token) => return sign_in(edit connection, airport, token, tokens)
    }
  }
}

fn answer(
  edit connection: listener.Connection,
  edit kiosk: Kiosk,
  airport: Terminal,
  request: SessionRequest,
) {
  proved require kiosk.is_on(airport)
  claim kiosk.is_on(airport)

  snapshot = database.state().snapshot()
  now = Clock.now()
  reply = kiosk.respond(airport, snapshot, request, now)
  connection.send(replies.to_kiosk(airport, snapshot.version, reply, now))
}

fn send_news(edit connection: listener.Connection, edit kiosk: Kiosk, airport: Terminal) {
  proved require kiosk.is_on(airport)
  claim kiosk.is_on(airport)

  snapshot = database.state().snapshot()
  if kiosk.notice(airport, snapshot) { connection.send(replies.stale(snapshot.version)) }
}

// Returns none if a batch after `seen_version` is committed first.
fn read_line_or_batch(edit connection: listener.Connection, seen_version: Int) -> List<u8>? {
  batch = database.watch(state => state.version != seen_version) catch e {
    Log.line("can't watch for closures: {e}")
    fail listener.EndReason.aborted
  }

  connection.mark_idle()  // A shutdown doesn't wait for a connection that is between requests.
  connection.read_line_or(max_line_size, batch.key, () => batch.is_due())
}

// The connection belongs to staff from here on, or else ends.
fn sign_in(
  edit connection: listener.Connection,
  airport: Terminal,
  token: Str,
  tokens: config.Tokens,
) {
  match auth_throttle.verify_token_text(connection.socket, token, tokens) {
    :valid(name) => {
      connection.send("OK\n")
      staff.serve(edit connection, airport, name)
    }
    :invalid => connection.send("ERR denied\n")
    :try_later => connection.send("ERR try_later\n")
  }
}

// The listener calls this whenever a connection ends, unless handle_connection returned normally.
pub fn send_goodbye(socket: net.Conn, reason: listener.EndReason) {
  match reason {
    :full => _ = Net.write(socket, "BYE full\n")
    :idle => _ = Net.write(socket, "BYE idle\n")
    :draining => _ = Net.write(socket, "BYE shutdown\n")
    :too_long => _ = Net.write(socket, "BYE too_long\n")
    :stopped(_) | :closed | :aborted => {}
  }
}
