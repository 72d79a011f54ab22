# Notes

## Open questions about the spec
None.

## Rules that must always hold
1. Cartons never overlap, and never stick out of the container, to the millimeter.
2. Every carton stands a way that I permitted, and has the support that it needs.
3. No carton is crushed, and no container is overweight.
4. All the cartons of one bed or table travel in the same container, and whatever isn't loaded is listed.
5. The crew can follow the loading sequence: no carton has to go under or behind one that's already in.
6. If I'm told that more pieces fit, they do, whole and within every loading rule, and nothing that was there has moved.
7. A search only sends me better arrangements, and nobody's search keeps my question from being answered.
8. Giving `up_to` never gets me more than the full count, and asking for the full count or more gets me exactly the full count.
9. The same order, `seed` and `tries` end with the same arrangement, if the time suffices.
10. A handle shows the arrangement that it was given for, for as long as it's kept.
11. All the pieces of one set travel in the same container, or none goes, and whatever isn't loaded is listed.
12. A search never trades firm volume for filler: no arrangement that it sends has less firm volume than the one before.
13. If anything firm is left behind, I'm told exactly how many.
14. A delay moves, adds and loses no carton.
15. After a delay, the handle that I asked about still shows the sequence that it had, for as long as it's kept.
16. Listing more empty containers never lowers what `fit` finds in an earlier one.
17. A full count leaves no room that asking again would find, and a larger `up_to` never gets me fewer.
18. A search that runs out of time or tries leaves nothing behind that `fit` finds room for in its last arrangement. README.md gives the limit for huge orders, and the exception for pieces that hold each other up.

## Other rules
- Extra pieces may come anywhere in the loading sequence, since the container isn't loaded while its order is open.
- An extra carton may go right under an overhang, and then takes its share of that weight.
- A stacking limit is a weight, and not a number of layers. A carton's weight, and all that's on it, is shared among the cartons right under it by contact area.
- A carton needs 75% of its base supported, unless it gives another figure.
- Better means more firm volume and then more volume, and not more value or more pieces. So one large firm piece may go in place of several small firm ones.
- A set may have the same name as a piece.
- In each container, the pieces that are in sets are numbered before the loose ones. All the cartons of one numbered piece are in the same set, or are all loose.
- The door frame and the balance aren't considered.
- Handles needn't outlast a restart.
- A question has no time limit, and a search always finishes its first arrangement, even if that takes longer than its `seconds`. A later try is dropped when the time is up. Topping up at the end isn't counted in `tries`, and takes the largest pieces and sets first. A search goes on when everything is loaded, to make more room at the door.
- A search that ends `out_of_tries` repeats place for place and in the same sequence, however busy the server is and however slowly the client reads. The handles, and the arrangements on the way, may differ. Of equally good arrangements it keeps the first, and `done` names the last one sent.
- The same question about an arrangement gets the same count. A question spends less work on each container than on the one before, so a later one may take fewer than a like one earlier in the list.
- A client that reads slowly skips to each search's newest arrangement. One that reads nothing for a minute while replies wait, or sends nothing for half an hour, is disconnected.
- Extra pieces are loose. Extra pieces or sets come out of those that were left behind, firm ones first, and raise the order's quantity only beyond that. No question raises `firm`.
- They go in the earliest container that has room. Room is left there only if `up_to` can't be reached otherwise, and can by taking extra ones out of the full count. Even then, none is left for the sake of an empty container at the end of the list, since rule 16 comes first.
- After a `fit`, like pieces may be numbered differently, but a carton keeps its set and `set_number`, or stays loose.
- If no extra piece fits, the answer has the handle that was asked about.
- A `delay` names pieces, and never sets. If a set has a piece's name, the name means the piece.
- A `delay` with an empty list or a repeated name is a `bad_request` even if its handle is wrong too.
- A piece counts as added by a `fit` only under that answer's handle and those that come from it, and only if at least one fitted.
- A question may give the cartons of a piece that's in the order only if they're the same. Questions may add new pieces until an arrangement has 1,000 kinds of carton.
- When the archive is full, the address that holds the most loses a handle: first one that was bettered ten minutes ago or more and hasn't been used since, or else the one that was used longest ago, even if it's a finished search's.
- A search uses its newest handle as it runs and when it ends, and brings it back if it was forgotten meanwhile.
- A share of weight is rounded up to a whole gram, so a reported `load` may be slightly high, and never low.
- A request with an unknown field is refused, so that a misspelled limit isn't ignored. Blank lines are skipped, and so is a `stop` for a call that isn't running.
