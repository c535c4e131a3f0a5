import tasks
import ./sample
import ./trip { Needs }

// A shutdown cancels the connections that are still busy when its time is up.
test "a search that's canceled ends the connection as a shutdown" {
  airport = sample.airport()
  snapshot = Snapshot { version: 0, conditions: Conditions {} }
  open = SessionRequest.open("k-hall", "A1", Moment.epoch() + 1h, Needs {})
  var kiosk = Kiosk(snapshot.version)
  expect kiosk.respond(airport, snapshot, open, Moment.epoch()).answer is :searched(some(_))

  request = each(open, :refresh)
  expect tasks.cancel_when(
    () => {
      _ = tasks.sleep(forever)
      kiosk.respond(airport, snapshot, request, Moment.epoch())
    },
    () => {},
  ) fails listener.EndReason.draining
}
