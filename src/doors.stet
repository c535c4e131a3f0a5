// The addresses that the server listens at: how many clients each has room for, who serves them,
// and what they're told when the server ends a connection.
import net
import runtime
import tasks
import server/config
import server/listener
import ./conditions { QuietSeconds }
import ./staff
import ./talk
import ./terminal { Terminal }

// What every connection is served with. None of it changes while the server runs.
pub data Service { airport: Terminal, tokens: config.Tokens, quiet_seconds: QuietSeconds }

const staff_slots = 16  // One public address may hold half of them, which is 8.

// Which address a client came to. It's the `only` one if staff have none of their own.
type Door = only | kiosks | staff

// ## Listening

pub fn Service.listen_at_one(self, address: net.Address) {
  @listen(address, :only, port => announce(address, port))
}

// Neither address is announced, and no kiosk is served, until both are listening.
pub fn Service.listen_at_both(self, address: net.Address, staff_address: net.Address) {
  staff_ready = tasks.Notify.new()
  with StaffPort = PortSlot {} {
    _ = tasks.all(
      () => @listen(address, :kiosks, port => {
        :ok(staff_port) = staff_ready.wait_for_item(() => StaffPort.get()) else return
        announce(address, port)
        Console.line("staff listening on {staff_address.line_with_port(staff_port)}")
      }),
      () => @listen(staff_address, :staff, port => {
        StaffPort.set(port)
        staff_ready.wake_all()
      }),
    )
  }
}

// The staff address's port, once it's listening.
type PortSlot { number: Int? = none }
shared port StaffPort = PortSlot { get, set }

fn PortSlot.get(self) -> Int? { @number }
fn PortSlot.set(edit self, number: Int) { @number = number }

fn announce(address: net.Address, port: Int) {
  Console.line("listening on {address.line_with_port(port)}")
}

fn Service.listen(self, address: net.Address, door: Door, on_ready: concurrent fn(Int)) {
  has_listened = listener.serve(
    address.host,
    address.port,
    @options(door),
    on_ready,
    connection => match door {
      :only | :kiosks => talk.handle_connection(edit connection, @airport, @tokens, @quiet_seconds)
      :staff => staff.handle_connection(edit connection, @airport, @tokens)
    },
    (socket, reason) => send_goodbye(door, socket, reason),
  )
  if not has_listened { tasks.quit(1) }
}

// ## Slots

// What one search may keep, which measured about 5 MB on the largest map. These are allowances,
// and test/memory.py checks that they're enough on maps of several shapes.
//
// Each step that a search can try, so each end of a link, pays for its share of the paths from the
// kiosk and to the gate, and for half of the link's queue, wait, closure and leg of the latest
// route.
const bytes_per_search_step = 32

// Each shop pays for its stop or its queue, its wait, and the bits that say that it has been shown.
const bytes_per_shop = 64

const bytes_per_kiosk = 32 << 10  // for the connection itself, with its task and buffers

fn Service.options(self, door: Door) -> listener.Options {
  // A session keeps its first search, and after a small change it keeps a second.
  searches = if @quiet_seconds > 0 { 2 } else { 1 }
  search_bytes =
    bytes_per_search_step * @airport.search_size() + bytes_per_shop * @airport.shops.size
  for_kiosks = listener.Options {
    idle_timeout: 15m,
    request_read_timeout: 30s,
    shutdown_timeout: 4s,
    files_per_connection: 0,
    memory_per_connection: bytes_per_kiosk + searches * search_bytes,
  }

  if door is not :staff { return for_kiosks }

  listener.Options {
    ..for_kiosks,
    max_connections: staff_slots,  // These come out of the kiosks' share.
    memory_per_connection: 512 << 10,
    // Staff aren't held back or turned away because kiosks keep the server busy.
    queues_new_callers: false,
    accept_queue_timeout: forever,
    http: true,  // A browser's first line is refused like any other that isn't a sign-in.
  }
}

// ## Goodbyes

// The listener calls this whenever a connection ends, unless its handler returned normally.
fn send_goodbye(door: Door, socket: net.Conn, reason: listener.EndReason) {
  match reason {
    :full => {
      _ = Net.write(socket, "BYE full\n")

      // The listener would wait a while for this client to hang up, so a stream of them could hold
      // the files that staff need to connect.
      if door is :kiosks and is_short_of_files() { hang_up(socket) }
    }
    :idle => _ = Net.write(socket, "BYE idle\n")
    :draining => _ = Net.write(socket, "BYE shutdown\n")
    :too_long => _ = Net.write(socket, "BYE too_long\n")
    :stopped(_) | :closed | :aborted => {}
  }
}

fn is_short_of_files() -> Bool {
  runtime.read(:handles) is some(limit)
    and runtime.read(:handles_open) is some(open)
    and limit - open < staff_slots
}

fn hang_up(socket: net.Conn) {
  var unread = List<u8>()
  _ = Net.read_some(socket, edit unread, 4 << 10)  // Closing with input unread would be a reset.
  Net.close(socket)
}
