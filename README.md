# Furniture container loading

A TCP server that fits cartons into shipping containers. It keeps the cartons of each bed or table together, and the pieces of each set. It loads what's already sold first, streams better arrangements as it finds them, and says how many more chairs an arrangement could take while the searches go on. If some pieces are late on loading day, it changes the sequence so that the crew can start on the rest.

    stet build
    tmp/main --listen 127.0.0.1:9000

It has no accounts and no encryption, so listen only where the salespeople can reach it. Arrangements are kept in memory, and `--archive-mb` (512 by default) says how much they may use.

## Try it
This packs six beds and forty chairs into a 20-foot container, and asks how many more chairs would fit.

```python
import json, socket

server = socket.create_connection(("127.0.0.1", 9000)).makefile("rw")

def call(**request):
    print(json.dumps(request), file=server, flush=True)
    for line in server:
        reply = json.loads(line)
        if reply["type"] != "arrangement":
            return reply
        best = reply["arrangement"]
        print("free at the door:", best["containers"][0]["free_length"], "left:", best["left_behind"])

order = {
    "containers": [{"length": 5898, "width": 2352, "height": 2393, "payload": 28200000}],
    "pieces": [
        {"name": "bed", "quantity": 6, "cartons": [
            {"name": "headboard", "length": 1680, "width": 1150, "height": 120,
             "weight": 32000, "max_load": 250000, "orientations": ["lwh", "wlh", "lhw", "hlw"]},
            {"name": "rails", "length": 2080, "width": 260, "height": 140,
             "weight": 18000, "max_load": 300000}]},
        {"name": "chair", "quantity": 40, "cartons": [
            {"name": "chair", "length": 560, "width": 520, "height": 920,
             "weight": 8000, "max_load": 30000}]}]}

done = call(type="pack", id="1", order=order, seconds=2)
print(call(type="fit", id="2", handle=done["handle"], piece="chair"))
```

## The protocol
Each message is one line of JSON, with a `type`. A request has an `id` of your choosing, which its replies carry. Calls run at the same time, so replies to different calls may come in any order. Closing the connection, even just its sending side, stops its calls. Handles outlast it, and work on any connection.

Lengths are whole millimeters, and weights are whole grams. `x` runs from the front wall to the door, `y` across and `z` up.

| Request | Fields | Replies |
|-|-|-|
| `pack` | `order`, and optionally `seconds` (10), `tries` (no limit) and `seed` (0) | An `arrangement` for each improvement, and then `done` |
| `fit` | `handle`, and optionally `up_to`. Then either the name of a `piece`, with its `cartons` if it isn't in the order, or the name of one of the order's sets as `set` | `room` |
| `delay` | `handle`, and `pieces`, a list of the names of those that are late | One `arrangement` |
| `show` | `handle` | `arrangement` |
| `stop` | Only the `id` of the call to stop | None of its own. A search ends with `done`, and another call with the error `stopped` |

An **order** has `containers` and `pieces`, as in the example, and may have `sets`. A container has its inside `length`, `width` and `height`, and a `payload`. A piece has a `name`, a `quantity`, and the `cartons` that make up one of it.

| A carton's field | Meaning |
|-|-|
| `name`, `length`, `width`, `height`, `weight` | No two cartons of a piece may have the same name |
| `max_load` | The most weight that may rest on it, whichever way it stands. With 0, nothing may |
| `min_support` | The percentage of its base that has to rest on the floor or on cartons (75) |
| `orientations` | One to six of `lwh`, `wlh`, `lhw`, `hlw`, `whl` and `hwl`, which name its sides along x, y and z. The default is the first two, which keep it upright |

| Reply | Fields |
|-|-|
| `arrangement` | A `handle`, and an `arrangement` with its `volume`, its `containers`, and a `left_behind` list of `piece` or `set`, `quantity`, and `firm` if any of those are |
| `done` | A `reason` (`out_of_time`, `out_of_tries` or `stopped`), the number of `tries`, and the best `handle`, unless it was stopped before it had one |
| `room` | How many `extra` pieces or sets fit, the same `by_container`, and the `handle` of the arrangement that has them. `is_at_limit` says that the count ended at `up_to` or at 10,000 cartons |
| `error` | A `code` and a `message`. It ends its call. One with no `id` ends the connection |

Each container of an arrangement has its `volume`, `weight`, `free_length` at the door, and `sequence` of cartons in the order of loading. A carton there has its `piece`, `number` and `carton` (as in bed, 3, headboard), its `orientation`, its corner `x`, `y` and `z`, its `length`, `width` and `height` as it stands, and the `load` on it. If it's in a set, it also has that `set` and its `set_number`.

The codes are `bad_request`, `unknown_handle`, `id_in_use`, `busy`, `stopped`, `too_long`, `idle`, `shutting_down` and `internal_error`. A request that reuses a running call's id is refused, and that call goes on.

One arrangement is better than another if it loads more firm volume, or else as much of that and more volume. Ties go to the one that leaves more containers empty at the end of the list, then less in the last one that's used, and then more room at that one's door.

**Sets.** A set travels whole in one container, or stays behind whole. This is twenty tables with six chairs each, of which eight are sold:

```json
"sets": [{"name": "dining", "quantity": 20, "firm": 8,
          "members": [{"piece": "table", "quantity": 1}, {"piece": "chair", "quantity": 6}]}]
```

Its `members` name pieces of the order, each once and with a `quantity` of 1 or more. A piece may be in several sets. Its own `quantity` counts only *loose* ones, on top of those in sets, and may be 0. `set_number` runs from 1 for each set's name, and a piece's `number` runs over loose ones and those in sets together. `left_behind` lists the loose pieces and then the sets, in the order given.

**Firm quantities.** A piece or a set may have `firm`, from 0 (the default) to its `quantity`, which says how many are already sold. A piece's counts only loose ones. The first ones loaded count as the firm ones, and *firm volume* is the volume of their cartons. It counts ahead of all else, so a better arrangement may have less `volume`. If the firm ones don't all fit, the remaining room is still filled, and `left_behind` says how many stayed, as in `{"set": "dining", "quantity": 13, "firm": 1}`.

**Making way.** While something is left behind, one try in ten takes a container that it could go in, offers that container's pieces to some of the others, firm or not, and packs it again. So a piece gets in if the container that it needs holds pieces that others have room for. The limit is that this is tried at random, for one container at a time, and is kept only if the result is no worse. It may take a few thousand tries, and more in a long list of containers that are nearly full. It can miss a packing that needs several containers rearranged at once.

**How a search ends.** When it runs out of time or tries, it *tops up* its best arrangement with whatever is left behind that `fit` finds room for, firm ones first, and sends that if any went in. So a `fit` on `done`'s handle finds no room for what's still left behind, unless it's only for more than were left, which hold each other up. This runs past `seconds`, by under a second for a few kinds of furniture. In 20 containers, it can be ten seconds for 199 kinds of carton, and a minute or more if 100 large sets are left behind. A `stop` ends it at once, without the top-up. The same order and `seed`, with `done`'s `tries`, give the same plan.

The top-up's work is limited, usually to about half a second, in two cases: if the order's kinds of carton and entries in `sets` come to 200 or more, or if it has 2,000 cartons or more and one container holds over 1,000. It then has 20 million steps, and skips what they don't cover. Looking for room for a piece or set of *c* cartons, in a container that holds *n*, costs *c* × (*n* + 100)² steps.

**Asking about a set.** `extra`, `by_container`, `up_to` and `is_at_limit` then count whole sets, and all that's said here of extra pieces holds for them. The set's `quantity` may be 0. Extra sets come out of those that were left behind, firm ones first, and take the next numbers. Extra pieces are always loose, and come out of the loose ones in the same way. No question raises `firm`, or changes a carton's set or `set_number`.

**Asking for fewer.** What `fit` gives without `up_to` is the *full count*, and asking again about its handle gives 0. An `up_to` at or above it gets the full count, and a smaller one gets exactly `up_to`. There is one exception: extra pieces may so hold each other up that no safe arrangement of the smaller number is found, as when two counters' tops each need both bases. Then the answer is fewer, with `is_at_limit` false, but never fewer than a smaller `up_to` gets. You do get each count that's reached by taking extra ones with nothing else on them out of the full count, one after another. Whatever count a handle gives, it gives again if you ask for just that many.

Earlier containers are filled first. Empty containers at the end of the list never lower the count in an earlier one, not even to reach `up_to` exactly.

**Late pieces.** A `delay` gives each container a new `sequence`, with as many cartons as possible before the first late one:

```json
{"type": "delay", "id": "3", "handle": "…", "pieces": ["table"]}
```

Every carton of the named pieces is late, loose or in a set. A carton also has to wait if it's above a late one or between it and the door, or is in the way of another that waits. The cartons that can go first keep their order among themselves, and so do the rest. Nothing else changes, except that like pieces may be numbered differently. The reply has a new handle, or the one that you asked about if no sequence changed, and the old handle goes on showing the old sequence. The delay isn't remembered, so a later `fit` or `delay` may change the sequence again. If a second truck is late too, name the pieces of both.

You may name a piece that wasn't loaded, or one that a `fit` added. An empty list, a name given twice, or a name that's no piece of the order is a `bad_request`.

**Limits.** A line may be 1 MiB, a name 64 bytes, a length 20 m, a weight 100 t and a search 600 seconds. An order may have 20 containers and 10,000 cartons of 500 kinds, counting those in sets, with 100 to a piece or a set. It may have 100 entries in `sets`. A connection may run 16 searches and 16 other calls, and an address 64 of each. A call counts until its last reply has been sent.

## What's proved, and what's tested
The packer isn't proved. Every arrangement is **checked before it gets a handle**, and the check is proved to accept exactly those that keep these rules:
- No cartons overlap or stick out, and no container is over its payload.
- Each carton has its ordered size and weight, stands a permitted way and has its support. None carries more than its `max_load`.
- No carton is loaded under or directly behind one that's already in.
- Each container holds only whole pieces, and no more loose ones are loaded than were ordered. Each piece has cartons, and their names tell them apart.
- Each set that's loaded has just its members' cartons, all in one container, and no more sets are loaded than were ordered.

The rules don't consider the door frame or the balance of the load.

If a check failed, the call would end with `internal_error`. No proof says that this can't happen, so what follows is proved of the replies that are made.

**Orders.** An order passes validation exactly if it's within the limits on containers, cartons and sets, each piece has a carton, each set has members that are pieces of the order, and no name is repeated among the pieces, among the sets or within one of them. That `firm` is at most `quantity` is checked as each request is read.

**What's in a reply.** The JSON of an `arrangement` gives a checked arrangement's cartons in order, with their names, places and loads, and its true `volume`, `weight` and `free_length`. The cartons with one `piece` and `number` are one whole piece, in one container. They're all in the same set, or all loose. The cartons with one `set` and `set_number` are one whole set, in one container. Both kinds of number run from 1 without gaps. `left_behind` lists exactly the rest of the order, pieces first, and an entry has `firm` exactly if firm ones stayed behind, with their true count.

**Searches.** Each arrangement that a search sends is of the order that was asked for, and is better than the one before, as defined above with its three ties. So none has less firm volume than the one before. That the search counted its firm volume rightly is **checked on every call**. `done` names the last one. Unless the search was stopped, it has run its top-up, and that last one is as good as the result. What the top-up finds is only tested. A search never replaces its best arrangement with a tie.

**Questions.** A `room` is about the arrangement that the question's handle holds. If nothing fits it has that same handle, and otherwise one that holds the result:
- `by_container` is how many of the piece or set each container gained, and `extra` is their sum.
- `extra` is at most `up_to`, and doesn't take the arrangement past 10,000 cartons. `is_at_limit` is true exactly if one more would pass either limit.
- No carton has moved, and no other was added. The loading sequence may change, even among the cartons that were there.
- Each carton keeps its set and `set_number`, or stays loose. Extra pieces are loose, and extra sets take the next numbers.
- The order is as it was, except that it gains the piece if that's new, and the piece's or set's quantity grows by what wasn't left behind. No `firm` changes.

That the packer moved nothing, added nothing else and kept within those limits is **checked on every call**, by proved checks. The rest is proved from that.

**Delays.** The reply to a `delay` is about the arrangement that its handle holds. If no sequence changes it has that same handle, and otherwise a new one that holds the result:
- Each container has the same cartons, with the same places, orientations, loads, sets and `set_number`s. What was ordered, the totals and `left_behind` are the same. A piece's `number` may change.
- No sequence that keeps the loading rules has more cartons before the first late one.
- The cartons before the first late one keep their order among themselves, and so do the rest.
- A list of names passes validation exactly if it isn't empty, has no name twice, and names only pieces of the order.
- The handle that you asked about shows its old sequence for as long as it's kept.

That the new sequence keeps the loading rules is **checked on every call**, as for any arrangement.

**Handles.** The server keeps arrangements in memory, in its *archive*. For as long as a handle is kept, `show` describes the arrangement that it was given for, and never another. If a search brings its newest handle back after it was forgotten, it has the same arrangement. An order's names and lists count toward `--archive-mb`.

No proof says how long a handle is kept. A restart forgets them all. When the archive is full, any new handle pushes out older ones, which may include a finished search's or the one that a `fit` or a `delay` was asked about.

**Sharing the server.** Searches and other calls count against separate limits, so searches can't use up the allowance for questions. Nor can one address use up another's. That each call is counted against the right limits, until its last reply is sent, is only tested. A reply that's waiting to be sent is only replaced by a newer one with the same `id`, and the rest leave the connection's queue in order.

The proofs stop at the lines that a call makes, and at each single change to the archive or to a connection's queue. They assume that Stet's library carries out those changes, and that a forgotten handle's 128 random bits don't come up again. These are **only tested**:
- That the packer's arrangements pass the checks, and how full they are. Mixed furniture typically fills 75 to 90% of a container in five seconds. Thousands of small, odd cartons in one container fill far less, and can take half a minute to give a first arrangement, or over a minute if they're in large sets.
- That a search makes way for what's left behind. In 30,000 tiny orders, 2,000 tries left no piece behind that moving one container's pieces would have let in.
- How much of what's firm gets in. The search tries it first, but may leave a firm one behind that some other packing would take.
- That a search makes its tries, finds improvements, ends when it should, and leaves nothing behind that `fit` finds room for.
- That `fit` finds the room that there is. It ends by searching every gap for one more piece, within a limit on its work that thousands of cartons can reach. For a single carton, it left a place unused in 2 of 40,000 random cases. A piece or a set of several cartons is tried in only some ways, so more might fit.
- How long `fit` takes. For ordinary furniture it's well under a second in one container, and about a second in twenty. It has no time limit, and a piece of 100 small cartons in 20 containers can take half a minute or more.
- That a `delay`'s sequence passes the checks, and how long it takes. For 10,000 cartons in one container it's about half a second.
- That the answers with and without `up_to` agree, that a full count leaves no room for a second question, and that empty containers lower no count. The search for extra ones to take out has a limit on its work, which a deep pile of hundreds of cartons could reach.
- That the same order, `seed` and `tries` end with the same arrangement.
- That the archive counts the rest of an arrangement's memory, which handle it forgets when it's full, and that a search's newest handle works until it ends.
- Carrying lines between the socket and the calls, the spelling of the messages, errors, stops and timeouts, and that questions and delays are answered during searches.

## The source
| In src/ | Job |
|-|-|
| order, geometry | What clients describe, and boxes |
| cargo, arrangement | The rules, and their proved checks |
| stack, spaces, hold, catalog, tally, packer, labels | Packing one container, and giving its cartons to sets |
| search, plan, leftovers, ranking | Improving an arrangement, topping it up, and what better means |
| extra, loader, pile | Finding room in an arrangement, and taking extra ones back out |
| delay | A new sequence for when pieces are late |
| protocol, report | The messages |
| main, talk, session, calls, archive, quota | The server |
| proofs/ | Lemmas for arrangement, report, extra and delay |
