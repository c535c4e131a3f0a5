# Reviews

## 2027-01-07, at cb60837

Two bugs, both in how soon a closure takes effect on a large map. Times are from the built server on 4 cores.

### What I tried
- About 320,000 answers on 1,500 random maps, with 0 to 60 quiet seconds, against a model written for this review. Every route, total and page was right, and no session was answered after a closure on its routes, a lost offer or a stop that its pages had passed over.
- Odd times, lines and `--quiet-seconds`; a closure in the middle of a line; strangers filling the staff address; 9,000 kiosks; a corridor of 125,000 links; and memory over 24,000 small changes.
- 15 kills during commits, a second server on the same data, and data that's reached by a link, cut short, removed or replaced while in use.

### Bug 1: kiosks are sent through a link seconds after its closure was confirmed
**Input.** Use `--quiet-seconds 60`, and the map of `small_changes_on_the_largest_grid` in test/largest.py. 500 kiosks send `OPEN kiosk gate 9999-01-01T00:00:00Z`, and get their replies. Then, half a second apart:
1. Staff send `COMMIT wait=l124500:10`.
2. Each kiosk sends `ROUTE`.
3. Staff send `COMMIT wait=l124500:20`.
4. Staff send `COMMIT close=l3`, which is on that route. They get `OK version=3` in 5 ms.

**Right answer.** Each kiosk that's still waiting gets `STALE version=3` at once, and then `ERR stale`. The ticket and rule 16 say that a closure reaches a kiosk at once, and rule 2 that nobody is sent through what's closed. README.md says that any new batch cuts these searches short.

**What it did.** About 420 kiosks got a route through `l3` after that `OK`, the last of them 5.4 to 5.8 s after it. Each got `STALE` only after its route. With 100 kiosks and steps 0.1 s apart, it was about 85 kiosks and 1.1 s. On a 50 by 50 grid, with 500 kiosks and steps 0.03 s apart, it was 0.14 s. Without step 2 or step 3, all were told within 0.03 s.

### Bug 2: a wait that falls by 10 seconds, where nobody can go, holds up a closure for 21 seconds
**Input.** Use `--quiet-seconds 60` and the same map, with a dead end of two corridors added at the kiosk's place: `near` and then `far`, with no shop. After `COMMIT wait=far:300`, 500 kiosks open sessions as above, and send nothing more. Staff send `COMMIT close=near`, then `COMMIT wait=far:290`, and 0.1 s later `COMMIT close=s5000`, which is a stop of every session.

**Right answer.** `OK` and each `STALE` come at once. Rule 16 says so "whatever the queues have done", and README.md says that a closure doesn't wait for the searches after a small change.

**What it did.** The `OK` and the `STALE`s came after 21 s. With 100 kiosks it was about 4 s, also with `--quiet-seconds 0`, and it happened again at the next report, `wait=far:291`. README.md says that such a session costs a search at each batch, but not that staff and closures wait for all of them.

### For the owner to decide
The first two are gaps that README.md names. They're on the sample map, with `--quiet-seconds 60`.
- **Should a traveler be told when small changes make them late for the gate?** With boarding 490 s away, `OPEN k-hall A1 …` and `ROUTE` give `spare=25`. The kiosk hears nothing of `COMMIT wait=security:60 wait=plaza-way:60 wait=a1-way:60`, though asking again gives `spare=-155`.
- **Or when the route on their screen is too late, and only another one is in time?** After `COMMIT wait=a-belt:40`, with boarding 480 s away, `ROUTE beans` from `k-plaza` goes by `a-belt` with `spare=15`. The kiosk hears nothing of `COMMIT wait=a-belt:100`, since `a-way` still fits. A traveler who follows the screen is 45 s late.
- **Should the server start on a data file that has lost its end?** I closed `lift`, `stairs` and `beans` in three batches, killed the server, and cut `state.1` to 1,450 bytes. With `DATA_THERE=1` it started at version 0, and sent a step-free traveler to the lift. Its log said only that 52 bytes weren't complete lines. That's how the store recovers from a crash during a write, and it takes outside damage, such as a partial copy, to lose a confirmed batch. A cut before the first batch is refused with code 4.

## 2027-01-07, second review, at 8921374

Two new bugs: one that keeps staff from closing anything, and a small one. The code hasn't changed since the review above, and I didn't run its bugs again.

### What I tried
- Filling the kiosks' slots under a memory limit, on maps of several shapes, with and without waits. Also 14,000 kiosks, pipelined floods, clients that half-close or never read, and signals during searches.
- About 64,000 answers on 400 random maps with no quiet seconds, against the build from before the ticket, and 5,000 pages with small changes and the clock running, against new sessions. None differed. The ticket's 60 reports to 18 sessions now make about 55 interruptions.
- Data from the build before waits, going back to that build, writes that fail and then recover, other files in the data folder, and 320,000 batches followed by a kill. Nothing was lost.
- Mistyped and oddly encoded maps, and odd tokens and staff names. A token that ends in ` HTTP/1.1` only signs in at the staff address, which I don't count as a bug.

### Bug 1: with many waits and many kiosks, staff can't close anything
**Input.** Use `STET_MEMORY=1G`, `--staff-listen`, and the map of `busy_airport` in test/largest.py, which has 4,900 links and 500 shops.
1. Staff send one `COMMIT` with `wait=l0:20` to `wait=l2999:20`.
2. Kiosks connect one at a time, send `OPEN kiosk gate 9999-01-01T00:00:00Z` and stay, until one gets `BYE full`. That's 1,402 sessions.
3. Staff sign in at the staff address, and send `COMMIT close=l0`, which is on the kiosks' route.

**Right answer.** `OK version=2`, and a `STALE` for each kiosk. Rule 11 says "However many kiosks are connected, I can sign in at the staff address and close something." README.md warns that the number of slots doesn't allow for a wait at every link and shop, but not that closures can then be refused.

**What it did.** `ERR not_saved`, and the same 3 s later. The log said "memory is full, so nothing was saved". No kiosk was told, and `ROUTE` still went through `l0`. With 2,000 waits, the closure worked.

With a wait at all 5,400 links and shops, it took about 230 kiosks at 256M, 470 at 512M, 960 at 1G and 1,980 at 2G, and the next kiosk was reset with no `BYE full`. At 1G, closures were refused until 50 kiosks had left. Kiosks that already have a session can be reset too: with `--quiet-seconds 60` and 725 sessions at 1G, `COMMIT wait=s1:21` and then a closure, which was refused, left 264 of them reset with no `STALE` or `BYE`.

### Bug 2: a session isn't marked if a colleague undoes the batch at the same moment
**Input.** On the sample map, a kiosk sends `OPEN k-plaza A1 9999-01-01T00:00:00Z`. Two staff connections then send `COMMIT close=a-belt` and `COMMIT reopen=a-belt` together, and the closure gets the earlier version. After both `OK`s, the kiosk sends `ROUTE`.

**Right answer.** `STALE`, and then `ERR stale`, as when the batches come one after the other. Rule 6 says that a kiosk is told when a batch affects its session, and NOTES.md that it stays stale even if the batch is undone.

**What it did.** In 77 of 200 tries, the kiosk heard nothing and got its route. The same happens with `wait=security:61` and `wait=security:0` under `--quiet-seconds 60`. The route is right, since the link is open again, so the owner may prefer to change the rule.

### For the owner to decide
- **Should a traveler wait a minute or more to hear that their stop no longer fits?** README.md names this gap. Use `--quiet-seconds 600` and the map of `small_changes_on_the_largest_grid`, with 500 idle sessions. Five more kiosks get `ROUTE s5000` with `spare=299`. Staff then set `l124500` to 500 and 510 seconds by turns, every 5 s, so that stop would make them over 200 s late. Four were told in 0.1 s. The fifth heard nothing until the reports stopped, after a minute. With 100 idle sessions and a report each second, it took 19 s.
