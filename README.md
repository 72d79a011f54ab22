# Furniture container loading

This server helps a furniture exporter's salespeople fill shipping containers before an order closes. You send it the containers and the cartons, and it tells you where each carton goes, in which order to load them, and what's left behind. You can then ask how many more chairs would fit without moving anything.

## Getting started
Build the server and start it:

    stet build
    tmp/main --listen 127.0.0.1:9000

It has no accounts and no encryption, so listen only where the salespeople can reach it.

Clients talk to it over TCP, and each message is one line of JSON. Lengths are whole millimeters, and weights are whole grams. This Python program packs six beds and forty chairs into a 20-foot container, and asks how many more chairs would fit:

```python
import json, socket

server = socket.create_connection(("127.0.0.1", 9000)).makefile("rw")

def call(**request):
    """Sends a request, and returns its last reply."""
    print(json.dumps(request), file=server, flush=True)
    for line in server:
        reply = json.loads(line)
        if request["type"] != "pack" or reply["type"] != "arrangement":
            return reply

order = {
    "containers": [{"length": 5898, "width": 2352, "height": 2393, "payload": 28200000}],
    "pieces": [
        {"name": "bed", "quantity": 6, "cartons": [
            {"name": "headboard", "length": 1680, "width": 1150, "height": 120,
             "weight": 32000, "max_load": 250000, "orientations": ["lwh", "wlh", "lhw", "hlw"]},
            {"name": "rails", "length": 2080, "width": 260, "height": 140,
             "weight": 18000, "max_load": 300000}]},
        {"name": "chair", "quantity": 40, "cartons": [
            {"name": "chair", "length": 560, "width": 520, "height": 920,
             "weight": 8000, "max_load": 30000}]}]}

handle = call(type="pack", id="1", order=order, tries=1000)["handle"]
best = call(type="show", id="2", handle=handle)["arrangement"]
for step in best["containers"][0]["sequence"][:3]:
    print("Load {piece} {number}, carton {carton}, at ({x}, {y}, {z})".format(**step))
print("Left behind:", best["left_behind"])
print("Free at the door:", best["containers"][0]["free_length"], "mm")
print("More chairs that fit:", call(type="fit", id="3", handle=handle, piece="chair")["extra"])
```

It prints:

```text
Load chair 1, carton chair, at (0, 0, 0)
Load chair 2, carton chair, at (0, 0, 920)
Load chair 3, carton chair, at (0, 560, 0)
Left behind: []
Free at the door: 3298 mm
More chairs that fit: 48
```

A place is `x` from the front wall toward the door, `y` across and `z` up.

## Everyday use
**Pack an order.** An order lists its containers, by their inside measurements, and its *pieces*. A piece is a product such as a bed, whose cartons all travel in one container. `pack` starts a search, which sends an `arrangement` each time that it finds a better one, and then `done`. Each arrangement has a *handle*, by which you can ask about it even while the search goes on.

**Ask what else fits.** `fit` says how many more of a piece an arrangement could take. Give `up_to` if you want no more than some number, and the piece's `cartons` if it isn't in the order. The answer's own handle holds the arrangement with the extra pieces in it.

**Keep a set together, and mark what's sold.** A *set* travels whole in one container, or stays behind whole. A piece or a set may say how many are *firm*, or already sold, and those go in first. This part of an order asks for twenty dining sets, of which eight are sold:

```json
"sets": [{"name": "dining", "quantity": 20, "firm": 8,
          "members": [{"piece": "table", "quantity": 1}, {"piece": "chair", "quantity": 6}]}]
```

A piece's own `quantity` and `firm` count only *loose* ones, on top of those in sets. To count whole sets, give `fit` a `set` in place of a `piece`.

**Start loading when pieces are late.** `delay` gives each container a new sequence, with as many cartons as possible before the first late one. No carton moves.

```json
{"type": "delay", "id": "4", "handle": "…", "pieces": ["table"]}
```

## What's proved, and what's only tested
The packer itself isn't proved. Instead, **every arrangement is checked before it gets a handle,** and the check is proved to accept exactly those that keep these rules:
- No cartons overlap or stick out, and no container is over its payload.
- Each carton has its ordered size and weight, stands a permitted way, has its support and carries no more than its `max_load`.
- No carton is loaded under or directly behind one that's already in.
- Each piece and each set is whole in one container, and no more are loaded than were ordered. Names tell them apart.

The rules don't consider the door frame or the balance of the load. If a check failed, the call would end with `internal_error`, and only tests say that this doesn't happen.

These are **proved** of the replies that are made:
- An order passes validation exactly if its counts, names and members keep the rules below, and so does a `delay`'s list. Each field's range is checked as it's read.
- A reply gives a checked arrangement's true places, loads and totals. Its numbers pick out whole pieces and sets, and `left_behind` is exactly the rest, with the true count of firm ones.
- Each arrangement that a search sends is of your order, and better than the one before. `done` names the last, which is as good as the top-up's result unless the search was stopped. The count of firm volume is checked on every call.
- A `fit`'s counts and `is_at_limit` are true of the arrangement under its handle, and the order changes only as described below. That nothing moved or changed its set, nothing else was added and no limit was passed is checked on every call.
- A `delay` changes only the sequence and the pieces' numbers. No safe sequence has more cartons before the first late one, and those before it keep their order, as do the rest.
- For as long as a handle is kept, it shows the arrangement that it was given for.
- Searches can't use up the allowance for other calls, nor one address another's. Waiting replies keep their order, and only a newer one with the same `id` replaces one.

The proofs assume that Stet's library works, and that a handle's 128 random bits don't come up twice.

The rest is **only tested**:
- A search fills containers well, ends when it should, repeats for the same `seed`, and leaves nothing behind that `fit` finds room for. It may leave a firm piece that some other packing would take.
- `fit` finds the room that there is. For a single carton, it missed a place in 2 of 40,000 random cases. A piece of several cartons is tried in only some ways, so more might fit.
- The answers with and without `up_to` agree, a full count leaves no room, and empty containers at the end lower no count.
- The server carries, spells and stops calls correctly, counts each against the right limits, answers questions during searches, and forgets the right handles.

## The protocol
Each message has a `type`. A request has an `id` of your choosing, which its replies carry. Calls run at the same time, so replies to different calls may come in any order. A request that reuses a running call's `id` is refused, and that call goes on. Closing a connection, even just its sending side, stops its calls.

| Request | Fields, with defaults in brackets | Replies |
|-|-|-|
| `pack` | `order`, `seconds` (10), `tries` (no limit) and `seed` (0) | An `arrangement` for each improvement, and then `done` |
| `fit` | `handle`, `up_to` (no limit), and either a `set`, or a `piece` with its `cartons` if it's new | `room` |
| `delay` | `handle`, and the names of the late `pieces` | One `arrangement` |
| `show` | `handle` | One `arrangement` |
| `stop` | Only the `id` of the call to stop | A search ends with `done`, and another call with the error `stopped` |

An order has the fields that the examples show, and `sets` and `firm` may be left out. A piece needs at least one carton, and a set at least one member, which is a piece of the order with a `quantity` of 1 or more. A piece may be in several sets. A piece's or a set's own `quantity` may be 0, and `firm` may not exceed it. No name may be repeated among the pieces, among the sets or within one of them.

| A carton's field | Meaning |
|-|-|
| `max_load` | The most weight that may rest on it, whichever way it stands. With 0, nothing may |
| `min_support` | The percentage of its base that has to rest on the floor or on cartons. The default is 75 |
| `orientations` | One to six of `lwh`, `wlh`, `lhw`, `hlw`, `whl` and `hwl`, which name its sides along x, y and z. The default is the first two, which keep it upright |

| Reply | Fields |
|-|-|
| `arrangement` | A `handle`, and an `arrangement` with its `volume`, `containers` and `left_behind` |
| `done` | A `reason` (`out_of_time`, `out_of_tries` or `stopped`), the number of `tries`, and the best `handle`, unless it was stopped before it had one |
| `room` | How many `extra` fit, the same `by_container`, a `handle`, and `is_at_limit`, which says that one more would pass `up_to` or 10,000 cartons |
| `error` | A `code` and a `message`. It ends its call, and one with no `id` ends the connection |

The codes are `bad_request`, `unknown_handle`, `id_in_use`, `busy`, `stopped`, `too_long`, `idle`, `shutting_down` and `internal_error`.

Each container has its `volume`, `weight`, `free_length` at the door, and `sequence` of cartons in the order of loading. A carton there has its `piece`, `number` and `carton`, as in bed, 3, headboard, and in a set also its `set` and `set_number`. It has its `orientation`, its corner `x`, `y` and `z`, its `length`, `width` and `height` as it stands, and the `load` on it.

Both kinds of number run from 1 for each name, without gaps. A piece's `number` runs over loose ones and those in sets together, and its cartons are all in one set or all loose.

`left_behind` lists the loose pieces and then the sets, in the order given. An entry has `firm` only if firm ones stayed behind, as in `{"set": "dining", "quantity": 13, "firm": 1}`.

### Limits
- A line may be 1 MiB, a name 64 bytes, a length 20 m, a weight 100 t and a search 600 seconds.
- An order may have 20 containers, 100 entries in `sets`, and 10,000 cartons of 500 kinds, counting those in sets. A piece or a set may have 100 cartons.
- A connection may run 16 searches and 16 other calls, and an address 64 of each. A call counts until its last reply is sent.

## Fine points
### Searches
**What's better.** One arrangement is better than another if it loads more firm volume, or else as much of that and more volume. The first ones loaded count as the firm ones. So a better arrangement may have less `volume`, and one large firm piece may go in place of several small ones. If the firm ones don't all fit, the remaining room is still filled.

Ties go to the one that leaves more containers empty at the end of the list, then less in the last one that's used, and then more room at that one's door. Of equally good arrangements, a search keeps the first. The same order and `seed`, with `done`'s `tries`, give the same plan.

**Making way.** While something is left behind, one try in ten takes a container that it could go in, offers that container's pieces to some of the others, firm or not, and packs it again. The result is kept if it's no worse. This is random, so it may take a few thousand tries, or more if many containers are nearly full. It can miss a packing that needs several containers rearranged at once.

**The top-up.** When a search runs out of time or tries, it adds whatever is left behind that `fit` finds room for, firm ones first, and sends the result if any went in. So a `fit` on `done`'s handle finds no room for what's still left, unless that's only for more than were left, which hold each other up. The top-up runs past `seconds`, and a `stop` ends the search at once without it.

A huge order's top-up is limited to 20 million steps, usually about half a second, and skips what they don't cover. An order is huge if its kinds of carton and entries in `sets` come to 200 or more, or if it has 2,000 cartons or more and one container holds over 1,000. Looking for room for a piece or set of *c* cartons, in a container that holds *n*, costs *c* × (*n* + 100)² steps.

### Questions
**What changes.** Extra pieces are always loose, and extra sets take the next numbers. They come out of those that were left behind, firm ones first, and raise the order's `quantity` only beyond that. No question raises `firm` or changes a carton's set or `set_number`, but the loading sequence may change. If nothing fits, the answer has the handle that you asked about.

**Asking for fewer.** What `fit` gives without `up_to` is the *full count*, and asking again about its handle gives 0. An `up_to` at or above it gets the full count, and a smaller one gets exactly `up_to`.

The exception is where extra ones hold each other up, as when two counters' tops each need both bases. Then the answer may be fewer, with `is_at_limit` false, but never fewer than a smaller `up_to` gets. You do get each count that's reached by taking extra ones with nothing else on them out of the full count, one after another. Whatever count a handle gives, it gives again if you ask for just that many.

**Which container.** Earlier containers are filled first. Empty containers at the end of the list never lower the count in an earlier one, not even to reach `up_to` exactly.

**Limited work.** `fit` may stop short in searching the gaps among thousands of cartons, or in taking extra ones out of a deep pile of hundreds.

### Delays
Every carton of the named pieces is late, loose or in a set. A carton also has to wait if it's above a late one or between it and the door, or is in the way of another that waits.

The reply has a new handle, unless no sequence changed. The delay isn't remembered, so a later `fit` or `delay` may change the sequence again. If a second truck is late too, name the pieces of both.

You may name a piece that wasn't loaded, or one that a `fit` added. An empty list, a name given twice, or a name that's no piece of the order is a `bad_request`.

### Handles
A handle works on any connection. Arrangements are kept in memory, in the *archive*, and a restart forgets them all. `--archive-mb` says how much memory they and their orders may use, which is 512 by default. When that's full, a new handle pushes out older ones, which may include a finished search's or the one that you just asked about.

### How long it takes
- Mixed furniture typically fills 75 to 90% of a container in five seconds. Thousands of small, odd cartons fill far less, and a first arrangement can take half a minute, or over a minute in large sets.
- The top-up takes under a second for a few kinds of furniture. In 20 containers, it can take ten seconds for 199 kinds of carton, and a minute or more if 100 large sets are left behind.
- A `fit` of furniture takes well under a second in one container, and about a second in twenty. It has no time limit, and a piece of 100 small cartons in 20 containers can take half a minute or more.
- A `delay` takes about half a second for 10,000 cartons in one container.

## The source
Several types hold a container's cartons, each for its own job:
- A **Cargo** is one finished container, which has passed the proved check. An **Arrangement** is an order with a Cargo for each container, and is all that a client is ever shown.
- A **Stack** is a container that's being loaded, a carton at a time. It keeps the loads and the sequence up to date, and becomes a Cargo by passing the check.
- A **Hold** is a Stack together with its empty spaces, where the packer looks for the next place.
- A **Pile** is made from a Stack to take extra cartons back out. It knows what rests on what.
- A **Plan** is a search's draft of an Arrangement. It has a Stack for each container, and counts of the pieces and sets in each.

| In src/ | Job |
|-|-|
| order, geometry | What clients describe, and boxes |
| cargo, arrangement | The rules, and their proved checks |
| stack, spaces, hold, catalog, tally, packer, labels | Packing one container, and giving its cartons to sets |
| search, plan, ranking, leftovers | A search's tries, what better means, and the top-up |
| extra, loader, pile | Answering a `fit`, finding the room, and taking extra ones back out |
| delay | A new sequence for when pieces are late |
| protocol, report | The messages |
| main, talk, session, archive, quota | The server |
| calls, turns | Carrying out a call, and running a search in turns |
| proofs/ | Lemmas for arrangement, report, extra and delay |

A module's tests are beside it, in a .tests file. Those in src/scenes/ run the whole server on a simulated network, and the scripts in test/ run the real build. Before a change lands, run `stet prove --thorough` and `stet test --thorough --scripts`.
