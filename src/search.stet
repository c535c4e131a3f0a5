// Finds the quickest way to the gate, and the quickest by way of each shop.
//
// A node of the graph is a Position and not a place, since where a traveler can go next depends on
// their clearance. One search goes out from the kiosk and another back from the gate, so a shop's
// time is the sum of two lookups.
//
// A search also records what its answers depend on. staleness.stet holds batches against that.
import graph { Network, ShortestPath, ShortestPaths }
import ./conditions { Conditions }
import ./terminal { Position, Serial, Shop, Terminal }
import ./trip { Trip }

const kiosk_node = 0

// A wait that the traveler could meet at the node `from`, and go on from at `to`. It can only do
// them any good by falling below `limit`.
pub data Queue { serial: Serial, limit: u32, from: u32, to: u32 }

// All that the traveler can reach. `seconds` and `links` have an item for each edge.
data Reach {
  nodes: List<Position>,
  edges: List<(Int, Int)> = [],
  seconds: List<u32> = [],
  links: List<Serial> = [],
  blocked_by: Set<Serial> = Set(),
  queues: List<Queue> = [],
}

fn explore(airport: Terminal, trip: Trip, conditions: Conditions) -> Reach {
  var reach = Reach { nodes: [trip.start] }, numbers = Map<Position, Int>(), next = kiosk_node
  numbers[trip.start] = kiosk_node
  while next < reach.nodes.size {
    from = reach.nodes[next]
    for serial in airport.links_at[from.place.number] {
      link = airport.link(serial)
      to = trip.cross(from, link) else continue
      if conditions.closed.has(link.serial) {
        reach.blocked_by.add(link.serial)
        continue
      }

      target: Int = numbers.get_or_insert(to, reach.nodes.size)
      if target == reach.nodes.size { reach.nodes.push(to) }
      reach.edges.push((next, target))
      wait = conditions.wait_at(link.serial)
      reach.seconds.push(wait + trip.seconds_on(link))
      reach.links.push(link.serial)
      if wait > 0 {
        reach.queues.push(Queue {
          serial: link.serial,
          limit: wait,
          from: u32(next),
          to: u32(target),
        })
      }
    }

    next += 1
  }

  reach
}

// The queues from which there's a way on to the gate. A link is met at several nodes, and just the
// first is kept, so that a session stays small.
fn passable(queues: [Queue], to_gate: ShortestPaths, airport: Terminal) -> List<Queue> {
  var kept = List<Queue>(), is_kept = List.filled(airport.serials.size, false)
  for queue in queues {
    if is_kept[queue.serial] or to_gate.cost(queue.to) is none { continue }
    is_kept[queue.serial] = true
    kept.push(queue)
  }

  kept
}

// `added` is the time that the stop adds to the way to the gate, and `total` includes the visit and
// the shop's `wait`.
pub data Stop { shop: Serial, node: Size, added: Int, wait: u32, total: Size }

pub type Search {
  pub readonly airport: ProofOnly<Terminal>,  // the map that its serials refer to
  pub readonly direct_total: Int?,            // the time to the gate with no stop
  pub readonly counted: Conditions,           // the waits that it counted, without the closures
  trip: Trip,
  made_at: Moment,
  from_kiosk: ShortestPaths,
  to_gate: ShortestPaths,
  edge_links: List<Serial>,
  // The closed links and shops that it would otherwise have tried.
  pub readonly blocked_by: Set<Serial>,
  // The queues on some way to the gate, and those that keep a stop from fitting.
  pub readonly queues: List<Queue>,
  is_used: List<Bool>,  // by serial, whether it's on any of its routes, or of those it replaced
  // The stops that there was time for, by added time and then by id.
  pub readonly stops: List<Stop> = [],
}
  claim @stops.is_empty()
    or (@direct_total is some(direct) and are_ranked(@stops, @airport, direct))
  claim (@direct_total is not none) == @to_gate.has_path(kiosk_node)
  claim @is_used.size == @airport.serials.size
  claim every stop in @stops { @airport.is_shop(stop.shop) and @watches(stop.shop) }

pub fn Search.new(airport: Terminal, trip: Trip, conditions: Conditions, now: Moment) -> Search {
  claim identical(result.airport, airport) and identical(result.counted.waits, conditions.waits)

  Reach { nodes, edges, seconds, links, blocked_by, queues } = explore(airport, trip, conditions)
  network = Network.from_edges(nodes.size, edges) else panic("the map's size is limited")
  var gate_nodes = List<Int>()
  for node, position in nodes {
    if position.place == trip.gate.place { gate_nodes.push(node) }
  }

  to_gate = network.reversed().shortest_paths(gate_nodes, seconds)
  passable_queues = passable(queues, to_gate, airport)
  var search = Search {
    airport: proof_only(airport),
    direct_total: to_gate.cost(kiosk_node),
    counted: Conditions { waits: conditions.waits },
    trip,
    made_at: now,
    // allow(slow-guard): the guard's loop is over a list of one node.
    from_kiosk: network.shortest_paths([kiosk_node], seconds),
    to_gate,
    edge_links: links,
    blocked_by,
    queues: passable_queues,
    is_used: List.filled(airport.serials.size, false),
  }

  direct = search.direct_total else return search
  passes = search.quickest_passes(airport, nodes)
  var stops = List<Stop>()
  for at, shop in airport.shops {
    invariant every stop in stops {
      stop.shop < airport.links.size + at and stop.adds_to(direct, airport)
    }

    // Without this, the proof that every stop is watched takes the longer search.
    invariant every stop in stops { search.is_used.get(stop.shop) == some(true) }

    pass = passes[shop.place.number] else continue
    wait = conditions.wait_at(shop.serial)
    total: Size = pass.seconds + wait + shop.visit_seconds
    if not trip.has_time_for(total, now) {
      // This goes for a closed shop too, which may be reopened with a shorter wait.
      longest_wait = trip.seconds_left(now) - (total - wait)
      if longest_wait >= 0 {
        node = u32(pass.node)
        search.queues.push(Queue {
          serial: shop.serial,
          limit: u32(longest_wait + 1),
          from: node,
          to: node,
        })
      }

      continue
    }

    if conditions.closed.has(shop.serial) {
      search.blocked_by.add(shop.serial)
      continue
    }

    search.is_used[shop.serial] = true
    stops.push(Stop {
      shop: shop.serial,
      node: pass.node,
      added: pass.seconds - direct,
      wait,
      total,
    })
  }

  search.stops = ranked(stops, airport, direct)
  ends = search.stops.map(stop => stop.node) + [kiosk_node]
  mark_links(edit search.is_used, search.from_kiosk, search.edge_links, ends)
  mark_links(edit search.is_used, search.to_gate, search.edge_links, ends)
  search
}

// A search to replace this one. It goes on watching this one's routes, since the traveler may have
// been given them.
pub fn Search.again(self, airport: Terminal, conditions: Conditions) -> Search {
  proved require identical(@airport, airport)
  claim identical(result.airport, airport) and identical(result.counted.waits, conditions.waits)
  claim every serial: Serial {
    if @watches(serial) { result.watches(serial) }
  }

  search = Search(airport, @trip, conditions, @made_at)
  is_used = either(search.is_used, @is_used)
  Search { ..search, is_used }
}

// The search that it would have been, with the same waits, if these had been closed.
pub fn Search.with_closures(self, airport: Terminal, closed: Frozen<Set<Serial>>) -> Search {
  Search(airport, @trip, Conditions { ..@counted, closed }, @made_at)
}

fn either(these: [Bool], those: [Bool]) -> List<Bool> {
  proved require these.size == those.size

  List.filled_by(these.size, i => these[i] or those[i])
}

fn ranked(take stops: List<Stop>, airport: Terminal, direct: Int) -> List<Stop> {
  proved require are_distinct(stops) and every stop in stops { stop.adds_to(direct, airport) }
  claim are_ranked(result, airport, direct) and is_permutation(result, old stops)

  stops.sort_by(stop => (stop.added, airport.shop(stop.shop).id[..]))
  stops
}

// Marks the links on the paths to these nodes. The paths form a tree, so each is only followed back
// until it meets an earlier one.
fn mark_links(edit is_used: List<Bool>, paths: ShortestPaths, edge_links: [Serial], ends: [Size]) {
  var is_done = List.filled(paths.node_count, false)
  for end in ends {
    var node = end
    while not is_done[node] {
      is_done[node] = true
      (previous, edge) = paths.last_step(node) else break
      is_used[edge_links[edge]] = true
      node = previous
    }
  }
}

// Whether this link or shop is on one of its routes, so that closing it would affect the search.
pub fn Search.watches(self, serial: Serial) -> Bool { @is_used.get(serial) == some(true) }

// A way from the kiosk to the gate that passes through a node.
data Pass { node: Size, seconds: Int }

// For each place, the quickest way through it. That needn't be the one that gets there first, which
// may lack the clearance to go on.
fn Search.quickest_passes(self, airport: Terminal, nodes: [Position]) -> List<Pass?> {
  var passes = List<Pass?>.filled(airport.labels.size, none)
  for node, position in nodes {
    onward = @to_gate.cost(node) else continue
    seconds = onward + (@from_kiosk.cost(node) else panic("every node was reached from the kiosk"))
    if passes[position.place.number] is some(best) and best.seconds <= seconds { continue }
    passes[position.place.number] = Pass { node, seconds }
  }

  passes
}

// The links of the quickest way to the gate, or none if there's no permitted way.
pub fn Search.direct_steps(self) -> List<Serial>? {
  @links_of(try @to_gate.path(kiosk_node)).reversed()
}

// The same by way of a stop, with its shop among the links.
pub fn Search.steps_by(self, stop: Stop) -> List<Serial> {
  there = @from_kiosk.path(stop.node) else panic("a stop can be reached")
  onward = @to_gate.path(stop.node) else panic("a stop has a way to the gate")
  @links_of(there) + [stop.shop] + @links_of(onward).reversed()
}

// The links of its quickest way from the kiosk to a queue, and from there to the gate.
pub fn Search.links_around(self, queue: Queue) -> List<Serial> {
  there = @from_kiosk.path(queue.from) else panic("a queue can be reached")
  onward = @to_gate.path(queue.to) else panic("a queue has a way to the gate")
  @links_of(there) + @links_of(onward)
}

fn Search.links_of(self, path: ShortestPath) -> List<Serial> {
  path.edges.map(edge => @edge_links[edge])
}

// ## The rules, as the claims state them

// A stop adds what its route takes, less the visit, the shop's wait and the direct route.
spec fn Stop.adds_to(self, direct: Int, airport: Terminal) -> Bool {
  airport.is_shop(@shop) and @added == @total - @wait - airport.shop(@shop).visit_seconds - direct
}

spec fn are_distinct(stops: [Stop]) -> Bool {
  every i in 0..stops.size {
    every j in 0..stops.size { i == j or stops[i].shop != stops[j].shop }
  }
}

// The least added time comes first, and then the least id.
pub spec fn is_in_order(added: Int, shop: Shop, next_added: Int, next_shop: Shop) -> Bool {
  added < next_added or (added == next_added and shop.id < next_shop.id)
}

spec fn are_ranked(stops: [Stop], airport: Terminal, direct: Int) -> Bool {
  (every stop in stops { stop.adds_to(direct, airport) })
    and are_distinct(stops)
    and every i in 0..stops.size {
      every j in i + 1..stops.size {
        is_in_order(
          stops[i].added,
          airport.shop(stops[i].shop),
          stops[j].added,
          airport.shop(stops[j].shop),
        )
      }
    }
}
