# Notes

## Open questions about the spec
None.

## Rules that must always hold
**Loading**

1. Cartons never overlap, and never stick out of the container, to the millimeter.
2. Every carton stands a way that I permitted, and has the support that it needs.
3. No carton is crushed, and no container is overweight.
4. All the cartons of one bed or table travel in the same container or not at all, and so do all the pieces of one set. Whatever isn't loaded is listed, with exactly how many of those are firm.
5. The crew can follow the loading sequence: no carton has to go under or behind one that's already in.

**Searches**

6. A search only sends me better arrangements, so it never trades firm volume for filler.
7. The same order, `seed` and `tries` end with the same arrangement, if the time suffices.
8. A search that runs out of time or tries leaves nothing behind that `fit` finds room for in its last arrangement. README.md gives the limit for huge orders, and the exception for pieces that hold each other up.
9. Nobody's search keeps my question from being answered.

**Questions, delays and handles**

10. If I'm told that more pieces fit, they do, whole and within every loading rule, and nothing that was there has moved.
11. A full count leaves no room that asking again would find. A larger `up_to` never gets me fewer, and asking for the full count or more gets me exactly the full count.
12. Listing more empty containers never lowers what `fit` finds in an earlier one.
13. A delay moves, adds and loses no carton.
14. A handle shows the arrangement and the sequence that it was given for, for as long as it's kept, even after a delay.

## Other rules
**Loading and numbering**
- A carton's weight, and all that's on it, is shared among the cartons right under it by contact area. Each share is rounded up to a whole gram, so a reported `load` may be slightly high, and never low.
- In each container, the pieces that are in sets are numbered before the loose ones. After a `fit`, like pieces may be numbered differently.
- A set may have the same name as a piece. In a `delay`, that name means the piece.

**Searches**
- A search always finishes its first arrangement, even if that takes longer than its `seconds`. A later try is dropped when the time is up.
- A search goes on when everything is loaded, to make more room at the door.
- The top-up isn't counted in `tries`. After putting the firm ones first, it takes the largest pieces and sets first.
- A search repeats however busy the server is and however slowly the client reads. The handles, and the arrangements on the way, may differ.

**Questions and delays**
- An extra carton may come anywhere in the loading sequence, since the container isn't loaded while its order is open. It may go right under an overhang, and then takes its share of that weight.
- The same question about an arrangement gets the same count. A question spends less work on each container than on the one before, so a later one may take fewer than a like one earlier in the list.
- Room is left in an earlier container only if `up_to` can't be reached otherwise, and can by taking extra ones out of the full count. Rule 12 comes first.
- A question may give the cartons of a piece that's in the order only if they're the same. Questions may add new pieces until an arrangement has 1,000 kinds of carton.
- A piece counts as added by a `fit` only under that answer's handle and those that come from it, and only if at least one fitted.
- A `delay` with an empty list or a repeated name is a `bad_request` even if its handle is wrong too.

**Handles and connections**
- When the archive is full, the address that holds the most loses a handle: first one that was bettered ten minutes ago or more and hasn't been used since, or else the one that was used longest ago.
- A search uses its newest handle as it runs and when it ends, and brings it back if it was forgotten meanwhile.
- A client that reads slowly skips to each search's newest arrangement. One that reads nothing for a minute while replies wait, or sends nothing for half an hour, is disconnected.
- A request with an unknown field is refused, so that a misspelled limit isn't ignored. Blank lines are skipped, and so is a `stop` for a call that isn't running.
