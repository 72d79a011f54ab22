# Reviews
Nothing below is still open. Bugs 1 to 3 and questions 7 and 8 are fixed, and the owner settled questions 1 to 6 as the program stands.

## 2027-01-09, second review, at d9f6ddf
One new bug: a search can leave pieces behind while a container stays empty, though the whole order fits. The code hasn't changed since the review below, so its two bugs and six questions are still open.

**What I tried,** all through the built server, and mostly on how good the answers are:
- 6,000 tiny orders in one to three containers, against the best answer found by trying every choice.
- 200 furniture orders, each also with everything firm, with its lists reversed, and with a piece that fits nowhere. Another 453 in two or three containers, whose firm quantities were known to fit, with filler on top. No firm one stayed behind in those 453.
- A `fit` of whatever 500 searches had left behind, 3,500 `fit`s in empty containers against a plain grid, and asking twice in orders of 5 to 20 containers.
- The time that `fit` takes in 600 flat-pack orders with sets, in up to 20 containers. None took over four seconds.
- Whether a stack would tip off its support, in 60 showroom plans. I checked each carton together with what rests only on it, and none would.
- A 600-second search, slow readers, a request that comes a byte at a time, 500 stops that race their search, stopping or abandoning a long `fit`, and 16 large searches with 16 unread `show`s on one connection. All were handled.

Below, a high cube is 12032 × 2352 × 2698, with `payload` 26500000, and a standard 40-foot container is 12032 × 2352 × 2393, with `payload` 26700000. Pieces have the cartons that test/showroom.json gives them, and are listed in the order shown.

### Bug
**3. Firm pieces keep the only container that other pieces fit in, and those stay behind while another container is empty.**
- Input: `pack` a high cube and then a standard container, with the default `seconds`. The pieces are chair 168 (firm 168) and armoire 30. An armoire is one upright carton of 1200 × 650 × 2450, with `weight` 90000 and `max_load` 0, so only the high cube can take it.
- Right answer: the armoires in the high cube, the chairs in the standard container, and nothing left behind. That has the same firm volume and twice the volume, so README.md calls it better. The server finds it if the chairs aren't firm, if the armoires are firm too, or, in one try, if the containers are listed the other way round.
- What it did: 168 chairs and 3 armoires in the high cube, nothing in the standard container, and 27 armoires left behind. A `fit` of armoire then gives 0. So marking the chairs as sold costs 27 armoires. Seeds 0 to 4 all end that way, and so does a search of 120 seconds and 716,736 tries.
- With nightstand 460 (firm 460) in place of the chairs, all 30 armoires stay behind. With 70% of each showroom quantity, all firm, 23 do.
- It doesn't always take a firm piece, or a tall one. Of the 6,000 tiny orders, at `tries` 2000, 25 left something behind though everything fits. In 8 of those a container was empty, and 2 had nothing firm. For one, take cartons and containers that are 1000 long, with `lwh` only, `weight` 30000, `max_load` 0 and `payload` 1000000. The containers are 4500 wide by 1200 high, and 4000 by 1000. The pieces are four of 1000 by 1000, and two of 500 by 1100. One of the tall ones stays behind, and the second container is empty.

### For the owner to decide
README.md names both gaps, but each could hurt a user.

7. **May listing more containers lower what `fit` finds in the first?** With only bed 0 in the order, and `tries` 1, one empty standard container takes 169 beds. With two of them, `up_to` 169 gives [166, 3], so it opens the second. Likewise 255 tables fit in one, but with 20 listed they go as [237, 18, 0, …]. Unlike in bug 2, asking again finds no more in the first container. A single carton can even get fewer than plain rows hold: 522 upright ones of 1120 × 410 × 250 (`weight` 36000, `max_load` 612000) fit in one, and 486 if ten are listed.
8. **May a search leave sold pieces behind that fit in its own arrangement?** Pack a high cube and a standard container with sideboard 71 (firm 35) and nightstand 771 (firm 771), `tries` 3000 and `seed` 0. Five firm nightstands stay behind, though a `fit` on that handle finds room for 7. Ten seconds mended this order, but another still left 26 firm ones, with room for 2. In 23 of 500 orders, `fit` found room for something that the search had left behind.

## 2027-01-09, at c3000d3
Two bugs, both in `fit`, which says that fewer fit than do. No reply broke a loading rule, and I found no fault in `delay`'s sequences.

**What I tried,** all through the built server:
- 17,500 random orders, tiny or of furniture, with sets and firm quantities, each followed by `fit`s and `delay`s. A separate checker read each arrangement, and a separate model gave each delay's sequence.
- `up_to` around the full count, and asking again about an answer's own handle.
- 1,100 orders whose firm quantities were known to fit, with filler on top. Every firm one was loaded.
- Orders of up to 10,000 cartons and 20 containers, the ends of each range, odd names, and malformed lines.
- Questions and delays beside 64 large searches, a client that doesn't read, closing and shutting down during a search, a full archive, and repeating a search from its `tries`.

Below, pieces have the cartons that test/showroom.json gives them, and are listed in the order shown. A 20-foot container is 5898 × 2352 × 2393, with `payload` 28200000. Each `seed` is 0.

### Bugs
**1. An `up_to` below the full count gets too few, though the pieces don't hold each other up.**
- Input: `pack` one 20-foot container with `tries` 1. The pieces are wardrobe 2, nightstand 13, bed 7 (firm 2), sofa 4, table 10 (firm 8) and sideboard 3. There are 3 (firm 2) of the set `s`, whose members are 1 table and 1 bed. Then `fit` the set `s` with `up_to` 8.
- Right answer: 8. The full count is 9, and README.md says that a smaller `up_to` gets exactly that many, unless the extra pieces hold each other up. Here the answer of 9 has a whole extra set with nothing on it, and is safe without it: the headboard at (5600, 0, 1150), the rails at (1560, 0, 2150), the slats at (0, 1830, 2250), the legs at (1680, 260, 2150) and the top at (5230, 0, 0).
- What it did: `extra` 6, with `is_at_limit` false. `up_to` 7 also gives 6.
- Asking for more can also get fewer. Pack the same way with wardrobe 0, sideboard 4, bed 0, table 6 (firm 3), sofa 3, nightstand 24 and chair 29 (firm 26), and `fit` bed. `up_to` 5 gives 5, and the full count is 12, but each `up_to` from 6 to 11 gives 4. It should give at least 5.
- Three of about 8,900 questions about furniture sets or pieces of several cartons had an `up_to` that fell short.

**2. `fit` stops while there's room for a loose piece of several cartons, and then opens another container.** The note on the `delay` ticket mentions an unfixed bug in `fit` for loose pieces, which is probably this one.
- Input: `pack` two 20-foot containers with `tries` 1, and the pieces bed 11 and table 0. Then `fit` table with `up_to` 94.
- Right answer: `by_container` [94, 0], since NOTES.md says that extra pieces go in the earliest container that has room. The server finds that room itself: the full count is [92, 122], and the same question about that answer's handle gives [2, 0], with nothing moved.
- What it did: [92, 2], so an empty container is used for two tables. With only one container it says 92 with `is_at_limit` false, and then 2 more when asked about that answer.
- Asking again found more in 17 of 11,613 questions about furniture in one container. In a larger order it was 64 beds and then 7.

### For the owner to decide
README.md, NOTES.md or the ticket allows each of these, but each could hurt a user.
1. **Should a plan that has gone out keep its handle until loading day?** `delay` needs that handle, and a restart or a full archive forgets it. With the default archive, 16 ten-second searches from the same address, each of 28 times the showroom order in 20 of its containers, pushed out a finished search's handle in 20 seconds. The same order and `seed`, with `done`'s `tries`, gave a search's plan back in my trial, but a client has to have saved them.
2. **May a `delay` push out the handle that it was asked about?** The ticket says that this handle must still show its sequence. With `--archive-mb 1` and that large order, it's `unknown_handle` straight after the delay. It takes an archive too small for both arrangements.
3. **Should one extra piece undo a delay?** For the showroom order with `tries` 500, a `delay` of table puts 154 cartons before the first table, where there were 8. After a `fit` of one 200 mm cube of 1 kg there are 8 again, and the reply doesn't say so.
4. **May a delay change how many more fit?** No carton has moved, but the count differed after 43 of 1,364 furniture delays. With `tries` 20 in a 20-foot container, and the showroom's pieces at 0 except for chair 6 and wardrobe 4, 100 tables fit before a `delay` of chair and 98 after it.
5. **May a delay renumber pieces once the plan has gone out?** The delay in 3 changed the `number` of 106 of 314 cartons. That matters if the cartons are labeled from the first plan.
6. **Should the door frame and the balance be considered?** An upright carton 2650 high is loaded into a container that's 2698 high inside, though such a container's door is about 2585. Forty cartons of 600 kg all go in the front third of a 40-foot container. Neither reply has a warning.
