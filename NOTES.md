# Notes

## Open questions
None.

## Rules that always hold
For a traveler:
1. My directions are for the kiosk, gate, boarding time and needs that I gave last, and go by the
   shop that I asked for.
2. I'm never sent through something that's closed, the wrong way through a checkpoint or along an
   escalator or a one-way link, or into a secure area that I may not enter. Something counts as
   closed for every route that begins to be sent after its closure was confirmed.
3. If I asked for a step-free route, it has no stairs and no escalators.
4. Every time that I'm quoted includes each wait in force on that route, once for each time that I'd
   meet it, and the times of the route's legs add up exactly to its total.
5. I'm offered just the stops that I can visit and still reach my gate in time, once each, with the
   least added walking first.
6. When a batch affects my session, my kiosk is told, and gets no more directions until it refreshes.
   That includes a queue that makes me late for my gate, or makes the route on my screen too late. It
   hears of a closure on one of my routes at once, however many kiosks there are and whatever the
   queues have done. Batches that land together and cancel out needn't mark the session, so long as
   its answers are right.
7. I'm not interrupted for a wait that's raised off my routes, set to what it was, or lowered where I
   couldn't go, nor just because a queue has barely moved. With `--quiet-seconds` at 0, no change is
   that small.

For staff:

8. Only staff can close or reopen anything, or set a wait. They can do so at the staff address
   however many kiosks and waits there are, since a kiosk that there's no room for gets `BYE full`.
9. A batch takes effect whole or not at all, and once it's confirmed, it survives a crash. If it
   names a version, it takes effect only on exactly that one, even when a colleague commits at the
   same moment.
10. The server never serves travelers while the id of a closure or a wait is missing from the map,
    unless the map retires it.
11. The server doesn't start with a token of under 16 or over 506 bytes, and never prints a token.

## Other rules
Routes and stops:
- "In time" means that the traveler leaves the kiosk now, spends the shop's wait and its usual visit
  time there, and is at the gate no later than the boarding time. There's no further margin.
- Rides, and queues at links, count as walking time.
- Each page and route is judged by the clock when it's asked for, so a stop can drop out between two
  pages. That doesn't make the session stale. `spare` doesn't count the wait for the reply.
- The direct route is given even if it's too late, with a negative `spare`.
- Stepping into a public area loses a traveler's clearance. One whose kiosk is in an area that their
  boarding pass doesn't admit may move about in it and leave it, but not come back.
- Closing a shop doesn't close the place that it's at.

Sessions:
- Sessions aren't saved. One ends with its connection, or when that signs in as staff.
- After a `REFRESH`, the pages start again with a `FIND`.
- `ERR stale` comes before any other reason for refusing a `FIND`, a `MORE` or a `ROUTE`.
- A reopening affects the sessions whose search was turned away by what it reopens, even if their
  answers turn out the same.
- A traveler "could use" a lowered wait if it's at a link on some open and permitted way from the
  kiosk to the gate, however long, or at an open shop on such a way that would then have fitted. If
  something's closed that keeps them from it, the session is marked when that reopens.
- Reopenings, and waits lowered off the routes, are judged by the search that the latest `OPEN` or
  `REFRESH` made.
- Small changes that come before a session has caught up are judged together. They've made a way late
  if it was in time when the first of them came, and is now longer and too late.
- A `ROUTE` that's refused leaves the one before it as the route on the screen.
- A request that waits for a search is answered with the waits from when that wait began, unless a
  batch has marked the session since. Later small changes are judged after the answer.

Batches:
- Closing what's already closed keeps its first name and time.
- A batch's closures and reopenings are checked before its waits, so their mistake is the one that's
  reported.
- `if-version`, a wait's seconds and `--quiet-seconds` can have leading zeros, but no sign. A number
  that's too large to be a version gets `ERR changed`.
- `wait=ID:0` for a retired id that has no wait gets `ERR unknown_id`, as reopening an open one does.
- A retired closure or wait applies again if its id returns to the map before staff have reopened or
  cleared it.

Connections:
- At the staff address, a first line of over 512 bytes gets `BYE too_long`, and not `ERR syntax`.
- With a staff address, and fewer than 16 files to spare, a client that gets `BYE full` at the kiosks'
  address is disconnected at once, so it may see a reset after that line.
- At a shutdown, a search that isn't done within 2 seconds is dropped, and its kiosk gets just
  `BYE shutdown`.
