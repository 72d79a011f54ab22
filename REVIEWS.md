# Reviews

## 2027-01-09, at c3000d3
Two bugs, both in `fit`, which says that fewer fit than do. No reply broke a loading rule, and I found no fault in `delay`'s sequences.

**What I tried,** all through the built server:
- 17,500 random orders, tiny or of furniture, with sets and firm quantities, each followed by `fit`s and `delay`s. A separate checker read each arrangement, and a separate model gave each delay's sequence.
- `up_to` around the full count, and asking again about an answer's own handle.
- 1,100 orders whose firm quantities were known to fit, with filler on top. Every firm one was loaded.
- Orders of up to 10,000 cartons and 20 containers, the ends of each range, odd names, and malformed lines.
- Questions and delays beside 64 large searches, a client that doesn't read, closing and shutting down during a search, a full archive, and repeating a search from its `tries`.

Below, pieces have the cartons that test/showroom.json gives them, and are listed in the order shown. A 20-foot container is 5898 × 2352 × 2393, with `payload` 28200000. Each `seed` is 0.

### Bugs
**1. An `up_to` below the full count gets too few, though the pieces don't hold each other up.**
- Input: `pack` one 20-foot container with `tries` 1. The pieces are wardrobe 2, nightstand 13, bed 7 (firm 2), sofa 4, table 10 (firm 8) and sideboard 3. There are 3 (firm 2) of the set `s`, whose members are 1 table and 1 bed. Then `fit` the set `s` with `up_to` 8.
- Right answer: 8. The full count is 9, and README.md says that a smaller `up_to` gets exactly that many, unless the extra pieces hold each other up. Here the answer of 9 has a whole extra set with nothing on it, and is safe without it: the headboard at (5600, 0, 1150), the rails at (1560, 0, 2150), the slats at (0, 1830, 2250), the legs at (1680, 260, 2150) and the top at (5230, 0, 0).
- What it did: `extra` 6, with `is_at_limit` false. `up_to` 7 also gives 6.
- Asking for more can also get fewer. Pack the same way with wardrobe 0, sideboard 4, bed 0, table 6 (firm 3), sofa 3, nightstand 24 and chair 29 (firm 26), and `fit` bed. `up_to` 5 gives 5, and the full count is 12, but each `up_to` from 6 to 11 gives 4. It should give at least 5.
- Three of about 8,900 questions about furniture sets or pieces of several cartons had an `up_to` that fell short.

**2. `fit` stops while there's room for a loose piece of several cartons, and then opens another container.** The note on the `delay` ticket mentions an unfixed bug in `fit` for loose pieces, which is probably this one.
- Input: `pack` two 20-foot containers with `tries` 1, and the pieces bed 11 and table 0. Then `fit` table with `up_to` 94.
- Right answer: `by_container` [94, 0], since NOTES.md says that extra pieces go in the earliest container that has room. The server finds that room itself: the full count is [92, 122], and the same question about that answer's handle gives [2, 0], with nothing moved.
- What it did: [92, 2], so an empty container is used for two tables. With only one container it says 92 with `is_at_limit` false, and then 2 more when asked about that answer.
- Asking again found more in 17 of 11,613 questions about furniture in one container. In a larger order it was 64 beds and then 7.

### For the owner to decide
README.md, NOTES.md or the ticket allows each of these, but each could hurt a user.
1. **Should a plan that has gone out keep its handle until loading day?** `delay` needs that handle, and a restart or a full archive forgets it. With the default archive, 16 ten-second searches from the same address, each of 28 times the showroom order in 20 of its containers, pushed out a finished search's handle in 20 seconds. The same order and `seed`, with `done`'s `tries`, gave a search's plan back in my trial, but a client has to have saved them.
2. **May a `delay` push out the handle that it was asked about?** The ticket says that this handle must still show its sequence. With `--archive-mb 1` and that large order, it's `unknown_handle` straight after the delay. It takes an archive too small for both arrangements.
3. **Should one extra piece undo a delay?** For the showroom order with `tries` 500, a `delay` of table puts 154 cartons before the first table, where there were 8. After a `fit` of one 200 mm cube of 1 kg there are 8 again, and the reply doesn't say so.
4. **May a delay change how many more fit?** No carton has moved, but the count differed after 43 of 1,364 furniture delays. With `tries` 20 in a 20-foot container, and the showroom's pieces at 0 except for chair 6 and wardrobe 4, 100 tables fit before a `delay` of chair and 98 after it.
5. **May a delay renumber pieces once the plan has gone out?** The delay in 3 changed the `number` of 106 of 314 cartons. That matters if the cartons are labeled from the first plan.
6. **Should the door frame and the balance be considered?** An upright carton 2650 high is loaded into a container that's 2698 high inside, though such a container's door is about 2585. Forty cartons of 600 kg all go in the front third of a 40-foot container. Neither reply has a warning.
