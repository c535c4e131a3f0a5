// Signs staff in, and serves their connections.
import error
import server/auth_throttle
import server/config
import server/listener
import server/rules
import server/saved_state
import ./protocol
import ./replies
import ./state { Batch, Rejection, Stamp, State, database }
import ./terminal { Terminal }

// At the staff address, the first line has to sign in.
pub fn handle_connection(
  edit connection: listener.Connection,
  airport: Terminal,
  tokens: config.Tokens,
) {
  connection.mark_idle()  // A shutdown doesn't wait for a client that has yet to speak.
  match protocol.parse_kiosk(connection.read_line(protocol.max_line_size)) {
    some(:sign_in(token)) => sign_in(edit connection, airport, token, tokens)
    else => connection.send(replies.bad_syntax)
  }
}

// The connection belongs to staff from here on, or else ends.
pub fn sign_in(
  edit connection: listener.Connection,
  airport: Terminal,
  token: Str,
  tokens: config.Tokens,
) {
  // The client is served as staff only if its own token is valid, and under that token's name.
  claim before auth_throttle.verify_token_text(_, given, known) {
    given == token and identical(known, tokens)
  }

  claim before serve(_, _, name) {
    last auth_throttle.verify_token_text returned :valid(owner) and owner == name
  }

  // Until then it hears one of two refusals, which say nothing about any token.
  claim before listener.Connection.send(_, bytes) {
    bytes == "ERR denied\n"
      or bytes == "ERR try_later\n"
      or auth_throttle.verify_token_text returned :valid(_)
  }

  match auth_throttle.verify_token_text(connection.socket, token, tokens) {
    :valid(name) => {
      connection.send("OK\n")
      serve(edit connection, airport, name)
    }
    :invalid => connection.send("ERR denied\n")
    :try_later => connection.send("ERR try_later\n")
  }
}

fn serve(edit connection: listener.Connection, airport: Terminal, name: Str) {
  // What's committed is the batch that was just read, under the name that signed in.
  claim before protocol.parse_staff(line) {
    last listener.Connection.read_line returned read and read == line
  }

  claim before commit(_, batch, by) {
    last protocol.parse_staff returned some(:commit(parsed)) and parsed == batch and by == name
  }

  // A batch's reply is the one that its commit gave.
  claim before listener.Connection.send(_, bytes) {
    if last protocol.parse_staff returned some(:commit(asked)) {
      last commit(_, batch, _) returned reply and batch == asked and bytes == reply.bytes
    }
  }

  loop {
    connection.mark_idle()
    line = connection.read_line(protocol.max_staff_line_size)
    request = protocol.parse_staff(line) else return connection.send(replies.bad_syntax)
    match request {
      :commit(batch) => connection.send(commit(airport, batch, name))
      :closures => connection.send(replies.closure_list(database.state()))
      :waits => connection.send(replies.wait_list(database.state()))
    }
  }
}

// Replies OK only once the batch is on disk.
fn commit(airport: Terminal, batch: Batch, name: Str) -> Text {
  claim saved_state.Database.change.calls.size == 1
  claim if result.starts_with("OK") {
    last saved_state.Database<State>.change<Int> returned saved and result == "OK version={saved}\n"
  }

  claim before State.apply(_, _, applied, stamp) { applied == batch and stamp.by == name }

  version = database.change(rules.no_caller(), (state, tx) => {
    // What's saved has the whole batch in it, and the version that staff are told.
    claim if succeeds {
      result == state.version
        and (every id in batch.close { state.closures.row(id) is not none })
        and (every id in batch.reopen { state.closures.row(id) is none })
        and every report in batch.waits { state.waits.row(report.id)?.seconds == report.seconds }
    }

    // A batch that names a version is saved as the very next one, so no other came between.
    claim if succeeds and batch.expected is :version(named) { state.version == named + 1 }

    tx.allow_when_full()  // Travelers mustn't be sent to a closed lift because memory is short.
    state.apply(airport, batch, Stamp { by: name, at: tx.now })
  }) catch e {
    return match e {
      Rejection(:changed(current)) => "ERR changed version={current}\n"
      Rejection(:unknown_id(id)) => "ERR unknown_id {id}\n"
      Rejection(:conflict(id)) => "ERR conflict {id}\n"
      error.Error(failure) => {
        Log.line("can't save a batch: {failure}")
        if failure.had_no_effect() { "ERR not_saved\n" } else { "ERR unconfirmed\n" }
      }
    }
  }

  Log.line(
    "version {version} by {name}: closed {batch.close.join(" ")}, reopened {batch.reopen.join(" ")}"
  )
  if not batch.waits.is_empty() {
    waits = batch.waits.map(report => "{report.id}:{report.seconds else 0}")
    Log.line("version {version} by {name}: waits {waits.join(" ")}")
  }

  "OK version={version}\n"
}
