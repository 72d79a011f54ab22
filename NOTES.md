# Notes

## Open questions about the spec
- **May `fit` leave room in an earlier container to reach `up_to` exactly?** Say that the first container takes one counter, and the second takes two or none. We assume that the earliest container comes first, so `up_to` 2 gives 1, and not two in the second.
- **How long must a finished search's handle last?** We assume that it may go once the archive is full, even before drafts that are under ten minutes old. Salespeople behind one address share their place in the archive, so one's script of 30,000 questions pushes out another's finished result. The alternative is to keep each final handle for a set time, and refuse new calls when there's no room.
- **Should a question, or a search's first arrangement, have a time limit?** We assume not, so the largest take many seconds, and a client can `stop` them. A limit would make an answer depend on how busy the server is.

## Rules that must always hold
1. Cartons never overlap, and never stick out of the container, to the millimeter.
2. Every carton stands a way that I permitted, and has the support that it needs.
3. No carton is crushed, and no container is overweight.
4. All the cartons of one bed or table travel in the same container, and whatever isn't loaded is listed.
5. The crew can follow the loading sequence: no carton has to go under or behind one that's already in.
6. If I'm told that more pieces fit, they do, whole and within every loading rule, and nothing that was there has moved.
7. A search only sends me better arrangements, and nobody's search keeps my question from being answered.
8. Giving `up_to` never gets me more than the full count, and asking for the full count or more gets me exactly the full count.
9. The same order, `seed` and `tries` end with the same arrangement, if the time suffices.
10. A handle shows the arrangement that it was given for, for as long as it's kept.

## Other rules
- Extra pieces may come anywhere in the loading sequence, since the container isn't loaded while its order is open.
- An extra carton may go right under an overhang, and then takes its share of that weight.
- A stacking limit is a weight, and not a number of layers. A carton's weight, and all that's on it, is shared among the cartons right under it by contact area.
- A carton needs 75% of its base supported, unless it gives another figure.
- Better means more volume loaded, and not more value or more pieces.
- The door frame and the balance aren't considered.
- Handles needn't outlast a restart.
- A search always finishes its first arrangement, even if that takes longer than its `seconds`. A later try is dropped when the time is up. A search goes on when everything is loaded, to make more room at the door.
- A search that ends `out_of_tries` repeats place for place and in the same sequence, however busy the server is and however slowly the client reads. The handles, and the arrangements on the way, may differ. Of equally good arrangements it keeps the first, and `done` names the last one sent.
- The same question about an arrangement gets the same count.
- A client that reads slowly skips to each search's newest arrangement. One that reads nothing for a minute while replies wait, or sends nothing for half an hour, is disconnected.
- Extra pieces come out of what was left behind, and raise the order's quantity only beyond that. They go in the earliest container that has room, and like pieces may then be numbered differently.
- If no extra piece fits, the answer has the handle that was asked about.
- A question may give the cartons of a piece that's in the order only if they're the same. Questions may add new pieces until an arrangement has 1,000 kinds of carton.
- When the archive is full, the address that holds the most loses a handle: first one that was bettered ten minutes ago or more and hasn't been used since, or else the one that was used longest ago.
- A search uses its newest handle as it runs and when it ends, and brings it back if it was forgotten meanwhile.
- A share of weight is rounded up to a whole gram, so a reported `load` may be slightly high, and never low.
- A request with an unknown field is refused, so that a misspelled limit isn't ignored. Blank lines are skipped, and so is a `stop` for a call that isn't running.
