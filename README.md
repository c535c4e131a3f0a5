# Terminal walking directions

This is a TCP server for airport kiosks. A traveler wants a pharmacy and still has to reach the gate, so the server lists the shops that there's time for, least added walking first, and gives the route leg by leg. It respects one-way checkpoints, secure areas and step-free needs. Staff tell it what's closed and how long the queues are, and it tells each kiosk whose directions that puts out of date.

## A first route

Build the server, and start it on the sample map with an empty data folder:

    stet build
    STAFF_TOKENS=ann:only-for-this-example tmp/main --listen 127.0.0.1:7000 --map maps/sample.json --data "$(mktemp -d)"

In another terminal, connect as a kiosk with any line client, such as `nc 127.0.0.1 7000`, and type what follows `kiosk>`. This traveler is in the plaza, needs a step-free route to gate A1, and boards far in the future. Times are in seconds. `spare` is how early the traveler would arrive, and it's shown here as `…` because it depends on the clock.

    kiosk> OPEN k-plaza A1 9999-01-01T00:00:00Z step-free
    OK version=0 total=125 spare=…
    kiosk> FIND 5 pharmacy
    OK 2 end
    STOP sky-meds pharmacy added=140 total=505 spare=… Sky Meds
    STOP chemist pharmacy added=445 total=810 spare=… Arrivals Chemist
    kiosk> ROUTE sky-meds
    OK 5 total=505 spare=…
    LEG 70 elevator lift balcony Plaza balcony
    LEG 240 visit sky-meds balcony Sky Meds
    LEG 70 elevator lift plaza Central plaza
    LEG 75 corridor a-belt pier-a Pier A
    LEG 50 corridor a1-way end-a Gate A1

Now connect again as staff. In one **batch**, close the lift and report a **wait**, which says that the queue at security is 5 minutes longer than the map allows for:

    staff> STAFF only-for-this-example
    OK
    staff> COMMIT close=lift wait=security:300
    OK version=1

That marks the kiosk's session as **stale**, and the kiosk is told without asking. Once it has refreshed, only the chemist outside security is left:

    STALE version=1
    kiosk> REFRESH
    OK version=1 total=125 spare=…
    kiosk> FIND 5 pharmacy
    OK 1 end
    STOP chemist pharmacy added=745 total=1110 spare=… Arrivals Chemist

Both last until staff undo them, with `COMMIT reopen=lift wait=security:0`. Read [Running it in an airport](#running-it-in-an-airport) before real kiosks connect.

## What's proved and what's only tested

`stet prove` checks the proofs, and `stet test --scripts` runs the tests. The proofs begin at a parsed request and a loaded map, and end at the values in a reply, before those are written as text. They take the store, the listener, the token check and the graph library at their word. They don't rule out a panic, which ends that kiosk's connection.

**These rules are checked on every call.** The search isn't proved, so each route that it proposes is followed again step by step, and it's proved that none is given out unless they hold. If the search went wrong, the kiosk would lose its connection, and the traveler wouldn't be sent that way.
- A route joins up from the kiosk to the gate and uses nothing that's closed. It never goes the wrong way through a checkpoint, an escalator or a one-way link, or into a secure area that the traveler may not enter.
- A step-free route has no stairs or escalators.
- A suggested stop has such a route, which visits that shop, adds the time that it says, and ends by boarding time.
- Closing any leg of the route will mark the session stale.

**These are proved for a traveler:**
- The directions are for the kiosk, gate, boarding time and needs of the latest `OPEN`. A kiosk's request is refused only for the reason that's given, though for `no_route` and `no_stop` that rests on what the search found.
- The times of a route's legs add up exactly to its total. Each is the map's time at the traveler's pace, or the wait in force there, and no wait on the route is left out.
- Of the stops that the latest search found, the pages give each one that's in the category and still in time, once, in order.
- A session is held against the closures, the waits and the clock after each request arrives, and against the closures again if the request has waited to search again. Closing one of its stops marks it, and so does reopening something that the search at its `OPEN` or `REFRESH` recorded as being in its way. A stale session gives no directions until an `OPEN` or a `REFRESH`.
- With no `--quiet-seconds`, any change of wait at one of its stops, or on a route that it has given, marks it too. When it searches again after a [small change](#small-changes-of-wait), that search marks it if the new waits make the quickest way, the route on the screen or an offered stop too late, or if the pages have passed over a stop.
- A wait marks a session for no other reason than a larger change on a route that its searches recorded, a larger change downward, or what that new search finds.

**These are proved for staff:**
- Nobody commits a batch, or sees the closures or the waits, without a valid token.
- A batch changes just what it names, and raises the version by one. It's refused, with no change, exactly when it names another version, or has an unknown id or a conflict. One that names a version is only ever saved as the next one after it.
- A `COMMIT` gets `OK` only after the store has saved the whole batch.
- The server serves travelers only if each closure and wait is at a link or a shop of the map, or is retired by it.

**These are only tested:**
- **That the search is right.** A slow model checks on thousands of random terminals that routes are the quickest, that every stop that fits is found, and that a session that isn't stale still has the right answers. It also checks which closures and lowered waits leave a session alone.
- **How soon anything happens.** On the built server, a closure is saved and told within a second, with every slot taken or with 500 kiosks in line to search. A wait "in force" is one from when the server took up the request, so on a large, busy map an answer can come seconds later, and miss a small change.
- **That a session searches again whenever it has to.** With `--quiet-seconds` above 0, it's also only tested that a larger change of wait marks a session. What's proved is that it does unless the session has searched again since that change.
- **That the copy of the closures and waits that kiosks share is the right one.** It's proved to be a true copy of some state that has the latest version, and every change is proved to raise the version. That the copy therefore matches the state that was just read is only tested.
- **That batches survive** crashes and power failures, on a simulated disk.
- **The rest:** reading the map, the options and the requests, the text of the replies, the limits on tokens and guesses, the staff address, shutdowns, and the largest maps and batches.

## Running it in an airport

    TOKEN=$(openssl rand -hex 16)
    STAFF_TOKENS=ann:$TOKEN tmp/main --listen 127.0.0.1:7000 --staff-listen 127.0.0.1:7001 --map maps/sample.json

The server prints `listening on …` and then `staff listening on …` once both addresses are ready. It exits before it listens with code 2 for a bad setting or map, 3 if another server is using the data, 4 if the data is damaged, and 1 if an address can't be used. It reads the map and the tokens at startup, so it takes a restart to withdraw a token.

**Keep the server on a private network.** Kiosks don't sign in and nothing is encrypted, so anyone who can watch the network can read a token as it's sent.

**Only its randomness keeps a token from being guessed,** so make each from 16 random bytes, as above. `STAFF_TOKENS` is `name:token` pairs with commas between them, and a token has 16 to 506 bytes. Anyone on a private or loopback address, or behind a proxy that has one, can guess without limit. A public address gets 30 wrong tries and then one every 2 seconds, but only guesses of under 16 bytes are held to that. Wrong guesses aren't logged.

**After the first start, set `DATA_THERE=1`.** Closures and waits are saved in `./data`, or the folder that `--data` names. If that's missing, the server starts with everything open and no waits, but with this setting it exits with code 2.

**A data file that's cut short from outside can lose confirmed batches,** as after a partial copy or restore. The server can't tell that from a crash during a write, so it starts with what's left, and something that staff closed may be open again. After moving or restoring the data, check `CLOSURES` and `WAITS` before kiosks connect.

**Without `--staff-listen`, kiosks can hold every slot.** It gives staff an address of their own, with room for 16 connections however full the kiosks' address is. The first line there must be `STAFF token`, and any other gets `ERR syntax`. `STAFF` works at the kiosks' address too. The staff's slots come out of the kiosks', and a process that's short of files or memory has fewer of both, so allow it at least 48 open files and 32 MB for staff to have 8 or more. Staff share the processor with kiosks, so on a very busy server their replies are slower.

**`--quiet-seconds N` keeps a kiosk from being interrupted for a queue that has barely moved.** N is decimal digits, from 0 to 600, and is 0 if it's left out. See [Small changes of wait](#small-changes-of-wait).

### Memory and searches

**Memory limits the number of kiosks, and waits and closures don't change that limit.** Each slot has room for the largest session that the map allows, with a wait at every link and shop: 32 KB, and 64 bytes for each link and shop, counting links as [the map](#the-map) does. The slots share a little under half of the memory limit, which is `STET_MEMORY`, or else the container's or the machine's. So 1 GB has about 1,400 slots on a map of 4,900 links and 500 shops, and 45 on the largest. The next kiosk gets `BYE full`. With 500 kiosks on the largest map, a batch keeps the server busy for under 0.1 s, or 0.4 s if every wait has changed since their sessions opened. A kiosk that stops reading in the middle of a large reply may be reset if memory is short.

If a wait is lowered where a closure may have cut a traveler off since their search, it costs that session a search to find out. It costs another only if the wait falls further, or something reopens. No closure waits for these.

With `--quiet-seconds`, a small change costs a search for each session that it would otherwise have marked, and the session then holds two. So where memory sets the number of slots, a large map has about half as many. On the largest, 50 kiosks take 0.9 s to catch up. Any new batch cuts those searches short, so a closure doesn't wait for them. If a request is waiting for the search, only a batch that marks the session does. While batches come faster than the map can be searched, a kiosk may not hear what its search would find until its next request.

## The protocol

A request is one line of words. A reply is `ERR reason`, `OK …`, or for a list `OK n …` and then n lines. Times are in seconds. `total` includes the visit and any wait at the shop, `added` doesn't, and `spare` is how long before boarding the traveler would arrive. `version` counts the staff's batches.

A kiosk's connection holds one session at a time.

| Request | Reply |
|-|-|
| `OPEN kiosk gate boarding [step-free] [slow]` | Starts a session, and gives the times of the quickest way to the gate, or `total=none`. `boarding` is in RFC 3339. `slow` takes half as long again on corridors and stairs. Any earlier session ends, even if this one is refused |
| `FIND size [category]` | The first page of 1 to 50 stops, by added time and then by id: `OK n more` or `OK n end`, and n of `STOP shop category added= total= spare= name` |
| `MORE` | The next page |
| `ROUTE [shop]` | The way to the gate, direct or by that shop: n of `LEG seconds kind id place name`, where `place` is where the leg ends. A wait is a leg of the kind `wait`, just before the one that it delays |
| `REFRESH` | Searches again with the latest closures and waits, and replies as `OPEN` does |
| `END` | Ends the session |
| `STAFF token` | Makes this a staff connection, which takes only the three requests below. The token is the rest of the line, so it can have spaces |
| `COMMIT [if-version=N] close=id reopen=id wait=id:seconds …` | Closes, reopens and sets the waits of any links and shops, as one batch. A wait is 0 to 86400 seconds, and 0 clears it. `OK` means that it's on disk. With `if-version`, which has to come first, the batch takes effect only on exactly that version |
| `CLOSURES` | n of `CLOSED id since=time name`, with the name of who closed it |
| `WAITS` | n of `WAIT id seconds= since=time name`, in order of id, with the time and name of the latest batch that set it |

A wait is on top of the map's time, and `slow` doesn't lengthen it. A link's is paid each time that it's taken, in either direction, and a shop's only on a visit. Routes go round a queue when that's quicker. Closing or reopening something leaves its wait as it is.

If a `COMMIT` with `if-version` gets `ERR unconfirmed` or no reply, it's safe to send again. `ERR changed` then means that some batch got there first, yours or a colleague's, and `CLOSURES` and `WAITS` show how things stand. Without `if-version`, a repeat is a new batch, so it undoes what anyone else has done to its ids in between.

| Reason | Meaning |
|-|-|
| `unknown_kiosk`, `unknown_gate`, `unknown_shop`, `unknown_id ID` | It's not on the map |
| `no_session`, `no_listing` | Send `OPEN`, or `FIND`, first |
| `no_route` | There's no permitted way to the gate |
| `no_stop` | The shop is closed or out of reach, or there's no time for it |
| `changed version=n` | The version is n, and not the one that the batch named. Nothing changes. This comes before `unknown_id` and `conflict` |
| `conflict ID` | The batch both closes and reopens it, or gives it two different waits |
| `not_saved`, `unconfirmed` | The batch wasn't saved, or may not have been |
| `syntax`, `denied` | The line isn't a request, or the token is wrong. The connection closes |
| `try_later` | The token is under 16 bytes, so it's wrong, and comes from a public address that's out of tries. The connection closes |

The server may also end a connection with `BYE idle` (after 15 minutes, or 30 seconds in the middle of a line), `BYE shutdown`, `BYE full` or `BYE too_long` (a line of over 512 bytes, or 128 KiB for staff).

### Stale sessions

A closure affects a session if it's on one of its routes or at one of its stops, shown yet or not. So does reopening something that was in its way. A wait affects a session if it changes on one of its routes, or is lowered somewhere that this traveler could use, by more than `--quiet-seconds`. Batches that land together and cancel out needn't mark a session.

When a batch affects a session, the server sends `STALE version=n` between replies, once. `FIND`, `MORE` and `ROUTE` then get `ERR stale` until a `REFRESH` or an `OPEN`, even one that was already waiting for its answer, and even if the batch is undone. A reply that's already being sent may finish. An `OPEN` or a `REFRESH` that's under way may answer with the older version, and `STALE` then follows at once.

### Small changes of wait

For a session, a wait has had a **small change** if it's within `--quiet-seconds`, up or down, of what it was at the latest `OPEN` or `REFRESH`. Each link and shop is measured by itself, and no wait counts as 0. Staff see no difference.

The kiosk gets no `STALE` for that in itself. The server searches again instead, so the next answer counts the new wait, and `MORE` goes on with the stops that haven't been shown.

A session is still marked by:
- A larger change, a closure or a reopening that affects it. Its routes include any that a small change has replaced.
- A small change after which no way to the gate is in time, if the quickest was before. That holds even if the kiosk has only sent `OPEN`.
- A small change after which the latest route that `ROUTE` gave is too late, if it was in time before and is walked just as it was given. This and the last are judged as leaving now, so the clock alone marks nothing, and nor does making a late route later.
- A small change that leaves no time for a stop that was still in time, and that a page or a `ROUTE` has offered since the `OPEN` or `REFRESH`.
- A small change after which the latest `FIND`'s pages would have passed over a stop: one that fits and hasn't been shown now comes before one that has and still fits, or the pages had ended.

Otherwise a time or a route that's already on the screen isn't corrected. It can be out by up to twice N for each queue that it meets, and a quicker route may have taken its place, so keep N well under the margin that travelers leave.

## The map

maps/sample.json shows every field but `retired`, which is described below.

- A **place** is in the area `public`, or in one of up to 64 `secure_areas`.
- A **link** joins two places. It's a `corridor`, `elevator`, `stairs`, `escalator` or `checkpoint`, and its `seconds` include the usual queue. The last two are always one-way, and the others can be `one_way`.
- A **checkpoint** clears a traveler for the area that it leads to and those in `also_clears`, in place of any earlier clearance. It's taken to be step-free, so map any steps as a link of their own. A **kiosk** starts them cleared for its own area and `also_cleared`.
- A **gate**'s boarding pass admits them to its own area and `also_admits`. To enter a secure area, they have to be both cleared and admitted.
- A **shop** is at a place, and has a category and a usual `visit_seconds`.

There can be 10,000 shops and 125,000 links. A link in a secure area counts once for each different set of areas, given by a checkpoint or a kiosk, that includes that area. At that size, a search takes tens of milliseconds and a session holds about 5 MB.

### Changing a map while something is closed or has a wait

Closures and waits go by id, and the server can't tell a renaming from a removal. So if such an id isn't a link or a shop of the map, it exits with code 2 before it listens, and changes nothing. It logs how many such ids there are, and the first 20 in order.

**To remove something that's closed,** put its id in the map's optional list, as in `"retired": ["lift"]`. Its closure stays listed until staff reopen it, and after that the map needn't retire it. A wait stays listed in the same way, and can be cleared but not set. Retiring an id that has neither does nothing. A map that retires one of its own links or shops is refused.

**To rename something that's closed,** retiring the old id isn't enough, since the new id starts open. Close it before any kiosk can connect:

1. Stop the server. In the map, change `lift` to `lift-1`, and add `"retired": ["lift"]`.
2. Start the server on the same data, at an address that no kiosk uses, such as `--listen 127.0.0.1:7999`.
3. Sign in there, send `COMMIT close=lift-1 reopen=lift`, and wait for `OK`.
4. Take `lift` out of `retired`, and restart at the usual address.

If it has a wait, move that in step 3 too, as in `wait=lift-1:30 wait=lift:0`.
