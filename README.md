# Terminal walking directions

A TCP server for airport kiosks. It lists the shops that a traveler can visit on the way to a gate, least added walking first, and gives the route leg by leg. It respects one-way checkpoints, secure areas, closures and step-free needs, and counts the queues that staff report.

## Running it

    stet build
    TOKEN=$(openssl rand -hex 16)
    STAFF_TOKENS=ann:$TOKEN tmp/main --listen 127.0.0.1:7000 --staff-listen 127.0.0.1:7001 --map maps/sample.json

`STAFF_TOKENS` is `name:token` pairs with commas between them. If any token is under 16 or over 506 bytes, the server exits with code 2 before it listens. Closures and waits are saved in `./data`, or the folder that `--data` names. After the first start, set `DATA_THERE=1`, or a missing folder means that the server starts with everything open and no waits. The map and the tokens are read at startup, so it takes a restart to withdraw a token. Kiosks don't sign in and nothing is encrypted, so keep the server on a private network, where nobody else can read a token as it's sent.

**A data file that's cut short from outside can lose confirmed batches,** as after a partial copy or restore. The server can't tell that from a crash during a write, so it starts with what's left, and something that staff closed may be open again. After moving or restoring the data, check `CLOSURES` and `WAITS` before kiosks connect.

**`--staff-listen` gives staff an address of their own,** with room for 16 connections however full the kiosks' address is. It's optional, but without it kiosks can hold every slot. Its first line must be `STAFF token`, and any other gets `ERR syntax`. `STAFF` works at the kiosks' address too. Once both are ready, the server prints `listening on …` and then `staff listening on …`. If either can't be used, it exits with code 1.

The staff's slots come out of the kiosks'. A process that's short of files or memory has fewer of both, so allow it at least 48 open files and 32 MB for staff to have 8 or more. Staff share the processor with kiosks, so on a very busy server their replies are slower.

**`--quiet-seconds N` keeps a kiosk from being interrupted for a queue that has barely moved.** N is decimal digits, from 0 to 600, and is 0 if it's left out. With any other value, the server exits with code 2 before it listens. See [Small changes of wait](#small-changes-of-wait).

**Only its randomness keeps a token from being guessed,** so make each from 16 random bytes, as above. Anyone on a private or loopback address, or behind a proxy that has one, can guess without limit. A public address gets 30 wrong tries and then one every 2 seconds, but only guesses of under 16 bytes are held to that. Wrong guesses aren't logged.

Connect with any line client, such as `nc 127.0.0.1 7000`. Here `>` marks what you send, and it's 09:40 UTC:

    > OPEN k-plaza A1 2027-01-07T10:00:00Z step-free
    OK version=0 total=125 spare=1075
    > FIND 5 pharmacy
    OK 2 end
    STOP sky-meds pharmacy added=140 total=505 spare=695 Sky Meds
    STOP chemist pharmacy added=445 total=810 spare=390 Arrivals Chemist
    > ROUTE sky-meds
    OK 5 total=505 spare=695
    LEG 70 elevator lift balcony Plaza balcony
    LEG 240 visit sky-meds balcony Sky Meds
    LEG 70 elevator lift plaza Central plaza
    LEG 75 corridor a-belt pier-a Pier A
    LEG 50 corridor a1-way end-a Gate A1

Staff then close the lift, on another connection:

    > STAFF <ann's token>
    OK
    > COMMIT close=lift
    OK version=1

The kiosk is told at once:

    STALE version=1
    > REFRESH
    OK version=1 total=125 spare=1075
    > FIND 5 pharmacy
    OK 1 end
    STOP chemist pharmacy added=445 total=810 spare=390 Arrivals Chemist

The queue at security is 5 minutes longer than the map allows for, so staff report a **wait**:

    > COMMIT wait=security:300
    OK version=2
    > WAITS
    OK 1 version=2
    WAIT security seconds=300 since=2027-01-07T09:40:00Z ann

The way back from the chemist goes through it:

    STALE version=2
    > REFRESH
    OK version=2 total=125 spare=1075
    > ROUTE chemist
    OK 8 total=1110 spare=90
    LEG 45 checkpoint exit arrivals Arrivals
    LEG 240 visit chemist arrivals Arrivals Chemist
    LEG 60 corridor hall-way hall Check-in hall
    LEG 300 wait security hall Check-in hall
    LEG 300 checkpoint security screening After security
    LEG 40 corridor plaza-way plaza Central plaza
    LEG 75 corridor a-belt pier-a Pier A
    LEG 50 corridor a1-way end-a Gate A1

A wait lasts until staff change it, so they clear it when the queue has gone:

    > COMMIT wait=security:0
    OK version=3
    > WAITS
    OK 0 version=3

## The protocol

A request is one line of words. A reply is `ERR reason`, `OK …`, or for a list `OK n …` and then n lines. Times are in seconds. `total` includes the visit and any wait at the shop, `added` doesn't, and `spare` is how long before boarding the traveler would arrive. `version` counts the staff's batches.

A kiosk's connection holds one session at a time.

| Request | Reply |
|-|-|
| `OPEN kiosk gate boarding [step-free] [slow]` | Starts a session, and gives the times of the quickest way to the gate, or `total=none`. `boarding` is in RFC 3339. `slow` takes half as long again on corridors and stairs |
| `FIND size [category]` | The first page of 1 to 50 stops: `OK n more` or `OK n end`, and n of `STOP shop category added= total= spare= name` |
| `MORE` | The next page |
| `ROUTE [shop]` | The way to the gate, direct or by that shop: n of `LEG seconds kind id place name`, where `place` is where the leg ends. A wait is a leg of the kind `wait`, just before the one that it delays |
| `REFRESH` | Searches again with the latest closures and waits, and replies as `OPEN` does |
| `END` | Ends the session |
| `STAFF token` | Makes this a staff connection, which takes only the three requests below. The token is the rest of the line, so it can have spaces |
| `COMMIT [if-version=N] close=id reopen=id wait=id:seconds …` | Closes, reopens and sets the waits of any links and shops, as one batch. A wait is 0 to 86400 seconds, and 0 clears it. `OK` means that it's on disk. With `if-version`, which has to come first, the batch takes effect only on exactly that version |
| `CLOSURES` | n of `CLOSED id since=time name`, with the name of who closed it |
| `WAITS` | n of `WAIT id seconds= since=time name`, in order of id, with the time and name of the latest batch that set it |

A wait is on top of the map's time, and `slow` doesn't lengthen it. A link's is paid each time that it's taken, in either direction, and a shop's only on a visit. Routes go round a queue when that's quicker. Closing or reopening something leaves its wait as it is.

If a `COMMIT` with `if-version` gets `ERR unconfirmed` or no reply, it's safe to send again. `ERR changed` then means that some batch got there first, yours or a colleague's, and `CLOSURES` and `WAITS` show how things stand. Without `if-version`, a repeat is a new batch, so it undoes what anyone else has done to its ids in between.

A closure affects a session if it's on one of its routes or at one of its stops, shown yet or not. When a batch affects a session, the server sends `STALE version=n` between replies, once. `FIND`, `MORE` and `ROUTE` then get `ERR stale` until a `REFRESH` or an `OPEN`, even one that was already waiting for its answer. A reply that's already being sent may finish. An `OPEN` or a `REFRESH` that's under way may answer with the older version, and `STALE` then follows at once. Batches that land together and cancel out needn't mark a session. A wait affects a session if it changes on one of its routes, or is lowered somewhere that this traveler could use, by more than `--quiet-seconds`.

| Reason | Meaning |
|-|-|
| `unknown_kiosk`, `unknown_gate`, `unknown_shop`, `unknown_id ID` | It's not on the map |
| `no_session`, `no_listing` | Send `OPEN`, or `FIND`, first |
| `no_route` | There's no permitted way to the gate |
| `no_stop` | The shop is closed or out of reach, or there's no time for it |
| `changed version=n` | The version is n, and not the one that the batch named. Nothing changes. This comes before `unknown_id` and `conflict` |
| `conflict ID` | The batch both closes and reopens it, or gives it two different waits |
| `not_saved`, `unconfirmed` | The batch wasn't saved, or may not have been |
| `syntax`, `denied` | The line isn't a request, or the token is wrong. The connection closes |
| `try_later` | The token is under 16 bytes, so it's wrong, and comes from a public address that's out of tries. The connection closes |

The server may also end a connection with `BYE idle` (after 15 minutes, or 30 seconds in the middle of a line), `BYE shutdown`, `BYE full` or `BYE too_long` (a line of over 512 bytes, or 128 KiB for staff).

### Small changes of wait

For a session, a wait has had a **small change** if it's within `--quiet-seconds`, up or down, of what it was at the latest `OPEN` or `REFRESH`. Each link and shop is measured by itself, and no wait counts as 0. Staff see no difference.

The kiosk gets no `STALE` for that in itself. The server searches again instead, so the next answer counts the new wait, and `MORE` goes on with the stops that haven't been shown. With `--quiet-seconds 60`:

    > FIND 2
    OK 2 more
    STOP beans coffee added=0 total=425 spare=775 Beans & Co
    STOP sky-meds pharmacy added=140 total=505 spare=695 Sky Meds

Staff send `COMMIT wait=security:30`, and the kiosk hears nothing:

    > MORE
    OK 1 end
    STOP chemist pharmacy added=475 total=840 spare=360 Arrivals Chemist

A session is still marked by:
- A larger change, a closure or a reopening, as without the option. Its routes include any that a small change has replaced.
- A small change after which no way to the gate is in time, if the quickest was before. That holds even if the kiosk has only sent `OPEN`.
- A small change after which the latest route that `ROUTE` gave is too late, if it was in time before and is walked just as it was given. This and the last are judged as leaving now, so the clock alone marks nothing, and nor does making a late route later.
- A small change that leaves no time for a stop that was still in time, and that a page or a `ROUTE` has offered since the `OPEN` or `REFRESH`.
- A small change after which the latest `FIND`'s pages would have passed over a stop: one that fits and hasn't been shown now comes before one that has and still fits, or the pages had ended.

Otherwise a time or a route that's already on the screen isn't corrected. It can be out by up to twice N for each queue that it meets, and a quicker route may have taken its place, so keep N well under the margin that travelers leave.

## The map

maps/sample.json shows every field but `retired`, which is described below.

- A **place** is in the area `public`, or in one of up to 64 `secure_areas`.
- A **link** joins two places. It's a `corridor`, `elevator`, `stairs`, `escalator` or `checkpoint`, and its `seconds` include the usual queue. The last two are always one-way, and the others can be `one_way`.
- A **checkpoint** clears a traveler for the area that it leads to and those in `also_clears`, in place of any earlier clearance. It's taken to be step-free, so map any steps as a link of their own. A **kiosk** starts them cleared for its own area and `also_cleared`.
- A **gate**'s boarding pass admits them to its own area and `also_admits`. To enter a secure area, they have to be both cleared and admitted.
- A **shop** is at a place, and has a category and a usual `visit_seconds`.

There can be 10,000 shops and 125,000 links. A link in a secure area counts once for each different set of areas, given by a checkpoint or a kiosk, that includes that area. At that size, a search takes tens of milliseconds and a session holds about 5 MB.

**Memory limits the number of kiosks, and waits and closures don't change that limit.** Each slot has room for the largest session that the map allows, with a wait at every link and shop: 32 KB, and 64 bytes for each link and shop, counting links as above. The slots share a little under half of the memory limit, which is `STET_MEMORY`, or else the container's or the machine's. So 1 GB has about 1,400 slots on a map of 4,900 links and 500 shops, and 45 on the largest. The next kiosk gets `BYE full`. With 500 kiosks on the largest map, a batch keeps the server busy for under 0.1 s, or 0.4 s if every wait has changed since their sessions opened. A kiosk that stops reading in the middle of a large reply may be reset if memory is short.

If a wait is lowered where a closure may have cut a traveler off since their search, it costs that session a search to find out. It costs another only if the wait falls further, or something reopens. No closure waits for these.

With `--quiet-seconds`, a small change costs a search for each session that it would otherwise have marked, and the session then holds two. So where memory sets the number of slots, a large map has about half as many. On the largest, 50 kiosks take 0.9 s to catch up. Any new batch cuts those searches short, so a closure doesn't wait for them. If a request is waiting for the search, only a batch that marks the session does. While batches come faster than the map can be searched, a kiosk may not hear what its search would find until its next request.

### Changing a map while something is closed or has a wait

Closures and waits go by id, and the server can't tell a renaming from a removal. So if such an id isn't a link or a shop of the map, it exits with code 2 before it listens, and changes nothing. It logs how many such ids there are, and the first 20 in order.

**To remove something that's closed,** put its id in the map's optional list, as in `"retired": ["lift"]`. Its closure stays listed until staff reopen it, and after that the map needn't retire it. A wait stays listed in the same way, and can be cleared but not set. Retiring an id that has neither does nothing. A map that retires one of its own links or shops is refused.

**To rename something that's closed,** retiring the old id isn't enough, since the new id starts open. Close it before any kiosk can connect:

1. Stop the server. In the map, change `lift` to `lift-1`, and add `"retired": ["lift"]`.
2. Start the server on the same data, at an address that no kiosk uses, such as `--listen 127.0.0.1:7999`.
3. Sign in there, send `COMMIT close=lift-1 reopen=lift`, and wait for `OK`.
4. Take `lift` out of `retired`, and restart at the usual address.

If it has a wait, move that in step 3 too, as in `wait=lift-1:30 wait=lift:0`.

## What's proved, checked and tested

The proofs begin at a parsed request and a loaded map. They end at the values in a reply, before those are written as text. They take the store, the listener, the token check and the graph library at their word, and don't rule out a panic, which ends that kiosk's connection.

Two gaps apply to the rules below:
- **Nothing is proved about how soon.** That a `STALE` comes at once is only tested. A wait "in force" is one from when the server took up the request. On a large, busy map, the answer can come seconds later, and so miss a small change.
- **With `--quiet-seconds` above 0, it's only tested that a larger change of wait marks a session.** What's proved is that it does unless the session has searched again since that change.

**Proved:**
- The times of a route's legs, waits included, add up exactly to its total, and each is the map's time at the traveler's pace, or a wait.
- Every route and stop that's given out counts the wait in force at each link that it takes and the shop that it visits, once for each time, and no other.
- What a kiosk is sent is for the kiosk, gate, boarding time and needs of its latest `OPEN`, also after a `REFRESH`. An `END` or a refused `OPEN` leaves no session.
- The closures, the waits and the clock are read after each request arrives, and the session is held against them before it answers. Kiosks share one copy of each version, and that the shared copy is handed out unchanged is only tested.
- If a `FIND`, `MORE` or `ROUTE` has waited for a search, the closures are read again, and no route or stop in its reply uses anything that's closed by then. No reply is held back for the requests after it.
- A session is marked stale if any of its stops, shown yet or not, is closed or has more than a small change of wait. With no quiet seconds, any change of that wait marks it.
- It's also marked if something reopens that the search at its `OPEN` or `REFRESH` recorded as being in its way.
- A stale session gives no directions until an `OPEN` or a `REFRESH`.
- Waits mark a session for just three reasons: a larger change on a route that its searches recorded, a larger change downward, or what a new search finds after a small change. If the kiosk has asked for no page or route, the last marks it only when the quickest way has got longer and is too late.
- When a session searches again after a small change, it keeps its trip, the stops that it has shown and the latest route that `ROUTE` gave. It still measures changes from its `OPEN` or `REFRESH`, and closing one of its earlier routes still marks it.
- That new search marks the session if the quickest way to the gate, or that route as it was given, is in time with the waits of the search before, and isn't with the new ones. It also does if it leaves no time for an offered stop that was in time, or finds a stop that the pages have passed over. That the search is made when it has to be is only tested.
- Of the stops that the latest search found, the pages give each one that's in the category and still in time, once, by added time and then by id. A page is full if more follow, and is never larger than was asked.
- A kiosk's request is refused only for the reason that's given. For `no_route` and `no_stop`, that means that the search found none, or that time has run out for the stop.
- Applying a batch changes just the ids that it names, and raises the version by one. A wait gets that batch's seconds, name and time. A batch is refused, with no change, exactly when it names another version, or has an unknown id or a conflict.
- A batch that names a version is only ever saved as the next one after it, whatever else is being committed.
- The server serves travelers only if each closure and wait that it loaded is at a link or a shop of the map, or is retired by it. The check at startup refuses no other map, and no batch makes that untrue.
- A `COMMIT` gets `OK` only after the store has saved that batch, with all that it closes and reopens and each of its waits, at the version in the reply.
- No change to the closures or the waits leaves the version as it was, and the version never goes back.
- A connection commits nothing, and isn't shown the closures or the waits, before it has given a valid token. A wrong token gets just `denied` or `try_later`.

**Checked on every call.** The search isn't proved. It proposes a route, which is then followed step by step, and it's proved that no route or stop is given out unless these hold:
- The legs join up from the kiosk to the gate, use nothing closed, go the right way along one-way links, and enter only secure areas that the traveler is cleared for and admitted to.
- No leg goes backward through a checkpoint or against an escalator, even if the link isn't marked one-way.
- A step-free route has no stairs or escalators.
- A suggested stop has such a route, which visits that shop and ends by boarding time, waits included. For `ROUTE shop`, it's the shop with that id.
- A stop's `added` is its route's total, less the visit, the shop's wait and the direct route's total.
- Closing any leg of the route, or making more than a small change to its wait, will mark the session stale.

So if the search proposed a forbidden route, the kiosk would lose its connection, and the traveler wouldn't be sent along it.

**Only tested:**
- Against a slow model, on thousands of random terminals, with and without waits: that routes are the quickest, that the search finds every stop that fits, and that a session that isn't marked stale still has the right answers. That covers the routes that haven't been shown, and what the search records as being in its way. Also that a closure or a raised wait that's on none of a session's routes leaves it alone, and that a lowered wait marks it just when it's at a link that the traveler could use, or a shop that then fits, also as closures come and go.
- Against that model, with small changes: that a session searches again whenever it has to, that small changes mark it just when they make the traveler late, lose an offer or pass a stop over, and that other batches mark it as they did.
- Against that model, through the whole server: `spare`, and the text of routes and pages, with their wait legs, across batches, refreshes and new sessions.
- On a simulated network and disk: that a waiting kiosk is woken and told of a batch, and that a batch is saved whole through crashes and power failures. Also that of two batches for the same version, just one takes effect.
- Which ids the server names when it refuses a map, and the steps for renaming something that's closed.
- The staff address: its replies, its start and its shutdown. On the built server, that 8 staff can sign in and commit while crowds of kiosks leave it short of files or memory.
- The limits on a token's size, that every message gives the right ones, that a valid token signs in, that no token reaches the log or the disk, when guesses are limited, and the longest lines.
- Reading the map, the requests and `--quiet-seconds`, and the text of the other replies.
- On the built server (test/largest.py): the largest maps and batches, the longest wait at every link and shop, 500 kiosks at once, `BYE full`, and a shutdown during searches.
- On the built server (test/memory.py): that a closure is saved and told within a second when the largest sessions fill every slot, on maps of several shapes.
- On the built server (test/at_once.py): that a closure is confirmed and told within a second while 500 kiosks are in line to search, with or without requests waiting. Also that a stream of reports doesn't keep a request from being answered.
