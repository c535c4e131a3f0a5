# Notes

## Open questions
None.

## Rules that always hold
1. If I'm offered a stop, I can visit it and still reach my gate by boarding time, counting the
   reported queues.
2. I'm never sent through something that's closed, the wrong way through a checkpoint or along an
   escalator or a one-way link, or into a secure area that I may not enter.
3. If I asked for a step-free route, it has no stairs and no escalators.
4. The times of my route's legs, waits included, add up exactly to the total that I'm quoted.
5. I'm offered every stop that fits, once each, with the least added walking first.
6. When a batch affects my session, my kiosk is told, and gets no more directions until it refreshes.
   Batches that land together and cancel out needn't mark it, so long as its answers are right.
7. Only staff can close or reopen anything, or set a wait. A batch takes effect whole or not at all,
   and once it's confirmed, it survives a crash.
8. My directions are for the kiosk, gate, boarding time and needs that I gave last, and go by the
   shop that I asked for.
9. The server never serves travelers while the id of a closure or a wait is missing from the map,
   unless the map retires it.
10. If I name a version, my batch takes effect only on exactly that version, even when a colleague
    commits at the same moment.
11. However many kiosks and waits there are, I can close something at the staff address, and the
    kiosks hear at once. A kiosk that there's no room for gets `BYE full`.
12. The server doesn't start with a token of under 16 or over 506 bytes, and never prints a token.
13. Every time that I'm quoted includes each wait now in force on that route, once for each time that
    I'd meet it.
14. A wait that's raised off my routes, or set to what it was, doesn't interrupt me. Nor does one
    that's lowered where I couldn't go.
15. A queue that has barely moved isn't in itself a reason to interrupt me. With `--quiet-seconds` at
    0, no change is that small.
16. A closure on one of my routes reaches my kiosk at once, whatever the queues have done.
17. If a reported queue makes me late for my gate, or makes the route on my screen too late, my kiosk
    is told.
18. Once a closure is confirmed, no route through it begins to be sent to me.

## Other rules
- "In time" means that the traveler leaves the kiosk now, spends the shop's wait and its usual visit
  time there, and is at the gate no later than the boarding time. There's no further margin.
- The map, and not the kiosk, says which secure areas a traveler may enter. It takes both a boarding
  pass that admits them, which follows from their gate, and clearance from the last checkpoint that
  they passed. Stepping into a public area loses that clearance.
- Rides, and queues at links, count as walking time. Added walking time is all that a stop adds to
  the quickest way to the gate, apart from the visit itself and the shop's own wait.
- A batch affects the sessions with a route or a stop that it closes, shown yet or not, and those
  whose search was turned away by something that it reopens. So a reopening can mark a session whose
  answers turn out the same.
- A wait has had a small change if it's within `--quiet-seconds` of what it was at the session's latest
  `OPEN` or `REFRESH`. Each link and shop is measured by itself, and no wait counts as 0.
- A batch also affects a session if it makes a larger change to a wait on one of its routes, or a
  larger change downward elsewhere. That has to be at a link that's on some open and permitted way from
  the kiosk to the gate, however long, or at an open shop on such a way that would then have fitted.
  If something's closed that keeps the traveler from it, the session is marked when that reopens.
- After a small change, a session's answers are those of a new search, so its times, routes and stops
  can change without a `STALE`. `MORE` gives the stops that haven't been shown since the `FIND`.
- A session's routes are all that it has had since its `OPEN` or `REFRESH`, including those that a
  small change has replaced. Reopenings, and waits lowered elsewhere, are judged by the search that
  the `OPEN` or `REFRESH` made.
- A small change marks a session if it leaves no time for a stop that was still in time, and that a
  page or a `ROUTE` has offered since the `OPEN` or `REFRESH`.
- It also marks one if the latest `FIND`'s pages would have passed over a stop: one that fits and
  hasn't been shown now comes before one that has and still fits, or the pages have said `end`.
  A new order among just the shown stops, or just the others, doesn't mark it.
- Small changes that come before a session has caught up are judged together. They've made a way late
  if it was in time when the first of them came, and is now longer and too late.
- A `ROUTE` that's refused leaves the one before it as the route on the screen.
- A request that waits for a search is answered with the waits from when that wait began, unless a
  batch has marked the session since. Later small changes are judged after the answer.
- `--quiet-seconds` can have leading zeros, but no sign.
- Stops with the same added time are in the order of their ids.
- Each page and route is judged by the clock when it's asked for, so a stop can drop out between two
  pages. That doesn't make the session stale. `spare` doesn't count the wait for the reply.
- The direct route is given even if it's too late, with a negative `spare`.
- A traveler whose kiosk is in an area that their boarding pass doesn't admit may move about in it and
  leave it, but not come back.
- An `OPEN` that's refused still ends the session before it.
- After a `REFRESH`, the pages start again with a `FIND`.
- Once a session has been marked, it stays stale even if the batch is undone.
- Sessions aren't saved. They end with their connections.
- Closing a shop doesn't close the place that it's at.
- Closing what's already closed keeps its first name and time. Every accepted batch raises the version.
- A batch's closures and reopenings are checked before its waits, so their mistake is the one that's
  reported. A wait's seconds can have leading zeros.
- `wait=ID:0` for a retired id that has no wait gets `ERR unknown_id`, as reopening an open one does.
- `if-version` takes any number of decimal digits. Leading zeros don't count, and a number that's too
  large to be a version gets `ERR changed`.
- The staff address has the same `BYE`s as the kiosks', so a first line of over 512 bytes gets
  `BYE too_long` there, and not `ERR syntax`.
- With a staff address, and fewer than 16 files to spare, a client that gets `BYE full` at the kiosks'
  address is disconnected at once, so it may see a reset after that line.
- At a shutdown, a search that isn't done within 2 seconds is dropped, and its kiosk gets just
  `BYE shutdown`.
- A retired closure or wait applies again if its id returns to the map before staff have reopened or
  cleared it.
