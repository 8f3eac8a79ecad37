# Reviews
Bugs 1 to 5 below have been fixed, and so have the owner's questions 2 to 4. The other questions are settled as they stand, in README.md and NOTES.md.

## 2027-01-08, at e999e6b
Four bugs, all in repairs, and none in what's proved. Each was seen through the Go package.

In the cases, Head stands at the place of honor, Lily is 20 away, and Rose 40. Sofía, Mamá and Papá are family, of one household. Tía is family, of another. Bob and Sue are one household. Anyone else is an adult with no honor, alone in their household, unless it says otherwise.

### Bugs, worst first
**1. The quinceañera is moved off the head table to keep her aunt's household whole.** It takes one late reply, and no minimums.
- Input: Head and Lily seat 6 each. Ana, Beto and Cruz are of Tía's household. The earlier plan, which the library made, has Sofía, Mamá, Tía, Ana, Beto and Cruz at Head. Dani, also of Tía's household, replies late.
- Right: Sofía and Mamá stay at Head, and Tía's household is split or goes to Lily. By rule 9 in NOTES.md, the family never gives up the head table just to keep another household whole or to save it a move. Their own household hasn't changed, and is whole there.
- Seen: Sofía and Mamá are moved to Lily, and Tía's five have Head. With 200 guests, a head table of ten and households of three and seven, it happened in all eight parties tried.

**2. The family is moved off the head table to fill a thin table, and the head table is left empty.**
- Input: Head seats 4, and Lily 10 with a minimum of 6. Tío and Nico are family, of Tía's household. The earlier plan, which the library made, has Sofía, Mamá, Tía and Tío at Head. Papá and Nico reply late.
- Right: one household keeps Head, as Sofía's does with no minimum, and Lily is listed as thin. The ticket puts the head table before thin tables. NOTES.md lets the family leave it only for a rule, a seat, or a household that can't be whole there, and once one has left, the other can be.
- Seen: all four are moved to Lily, and nobody sits at Head. With the same two households among 196 guests, Head was left empty in all eight parties tried.

**3. A late reply from the family splits a couple whom one move would keep together.**
- Input: Head seats 4, and Lily 10. The earlier plan has Sofía, Mamá and Bob at Head. Sue and Tía reply late.
- Right: Tía sits at Head, and Bob moves to Lily with Sue. The family has Head either way, and a split weighs three and a half moves. The library does move Bob if Tía already has her seat at Head.
- Seen: Tía sits at Head, Bob stays, and Sue dines alone at Lily, with or without a minimum there. This isn't the search's occasional miss: with 201 guests, Sue sat alone at a table for ten in all eight parties tried.

**4. A late guest is put alone at a thin table, though avoiding it costs no move or split.**
- Input: as in 3, but Head has a minimum of 4, Lily has one of 6, and Rose seats 2, with no minimum.
- Right: Lily stays empty, since thin tables are avoided where it can be done. With Sue at Rose, no table is thin, and nobody moves.
- Seen: Sue is alone at Lily, which is listed as thin, and Rose is empty. Passing that plan back unchanged then moves her to Rose.

### For the owner to decide
README.md or NOTES.md allows each of these, but they could hurt.
1. **Mending doesn't cure the ticket's own complaint.** I planned eight parties like its case 8 with no minimums, and passed each back with minimums of 6. In all eight, nobody moved, and two guests still sat at a table for ten, since a thin table is worth only two moves. A first plan avoids it.
2. **If the family's households don't all fit at the head table, a minimum can empty it in a first plan.** Head seats 4, Lily seats 10 with a minimum of 6, and there are two family households of three. All six sit at Lily. With no minimum, Sofía's has Head. A family that's passed as a group can lose Head in the same way.
3. **One of the family who replies late can be sent to fill a thin table, if anyone moves to or from the head table.** Head seats 4 and has Sofía and Mamá. Lily seats 2, with a minimum of 2, and has Luis. Rose seats 1, has the only ramp, and has Bob, who is kept apart from Luis. Tía replies late, and so does Wanda, who needs the ramp. Bob moves to Head, and Tía sits at Lily, though Head has a free seat. With no minimum she has it.
4. **A cancellation moves nobody only for one call.** If Dani's cancellation leaves Luis at a thin table, the next call moves Luis, with nothing changed and Dani still marked as cancelled. A program that calls again at every save would move guests after a cancellation alone.
5. **A call to mend a table can move someone else and leave it thin** (the second open question in NOTES.md). Bob is moved so that the waiting Wanda has his seat. He takes the seat that would have mended Luis's table, so Luis still dines alone.

### What else I tried, and found sound
- 400 first plans for 200 guests, with minimums of 6 to 10 and several mixes of households. Ten had a split or a thin table, and an exact packing showed that none of those could have had neither.
- 48 parties of 190, each taken through seven changes: cancellations, late replies, a table removed, or none. No cancellation moved anyone, and no call failed.
- With no minimums, this build and the one before minimums gave the same plans in 24,000 small calls and eight with 200 guests, and the large ones took the same time.
- The largest capacities, minimums, positions and distances, empty requests, ids with a NUL or a combining accent, and 32 goroutines at once.
- The slowest call took 6 s for about 200 guests, and 11 s for 2,000.

Bugs 2 to 4 came from comparing 24,000 small plans and repairs with every seating, where everyone had a seat. Many had several family households and several late replies.

## 2027-01-08, second review, at af037e8
One bug, which is a new way into bug 3 above. I looked where the first review didn't: wishes, languages, access needs, children, pins, groups, short seats, earlier seats that become impossible, and the Go package inside a caller's process. The code hasn't changed, so the four bugs above are still open.

The cases use the names and places above, and each was seen through the Go package.

### Bug
**5. Taking away the head table splits a couple whom one move would keep together.** Unlike bug 3, it needs no late reply from the family.
- Input: Head seats 3, Lily 4 and Rose 10. The earlier plan, which the library made, has Sofía, Mamá and Papá at Head, and Bob at Lily. Head is taken away, and Sue replies late.
- Right: the family sits at Lily, and Bob moves to Rose with Sue. The family has the nearest table either way, and a split weighs three and a half moves.
- Seen: the family joins Bob at Lily, and Sue dines alone at Rose. With 192 guests, the couple was split in all eight parties that were set up for it, though a table for ten was empty.

### For the owner to decide
README.md or NOTES.md allows the first four, but they could hurt. The numbers go on from those above.

6. **A young child can stay unplaced as "no room" beside an empty table.** Head and Lily seat 2, and Rose 10. Sofía and Mamá are at Head, Bob and Sue at Lily, and Rosa and her young child Leo at Rose. Rosa cancels, and Leo now names Sue. He's unplaced as "adult cancelled", and as "no room" in each call after that, though Rose is empty. In all eight parties of about 200, he was still unplaced after the second call, with 14 seats free. Adding a table for a waiting child whose adult's table is full doesn't help either. Dropping him from the earlier plan's unplaced list seats him, but only NOTES.md says so.
7. **A change for someone else can move the quinceañera and her parents off the head table.** Her household leaves so as to stay whole, and only `Moves` shows it. Each of these also happened in all eight parties of about 200 that were set up for it. Should she keep Head, even if her household is then split?
   - Head and Lily seat 6, and only Lily has a ramp. Sofía, Mamá and Papá are at Head. Abuela, a grandparent of their household who needs the ramp, replies late. All four sit at Lily, and Head is empty.
   - Head seats 4 and Lily 6. The same three and Luis are at Head. Two godparents reply late, and are pinned to Head. The three are moved to Lily, and Luis stays at Head.
   - Head and Lily seat 4. Ana and her young child Leo are of Sofía's household, and sit at Head with Sofía and Mamá. Ana is pinned to Lily. All four go there, and Head is empty. Without Leo, only Ana moves.
8. **If her parents are kept apart, the other household can get the head table.** Head and Lily seat 6. Sofía and Mamá are one household, and Papá and two more of the family are another. Mamá and Papá are kept apart. A first plan gives Head to Papá's three, and Lily to Sofía. A request can't say which guest is the quinceañera, and README.md doesn't advise pinning her.
9. **Taking a table from a full hall can unseat guests at other tables.** Take the seats in 6, with Leo naming Rosa and nobody cancelling, and take Rose away. Bob and Sue lose their seats at Lily to Rosa and Leo, since a young child comes before an adult.
10. **A Go program that vendors its modules can't build.** After README.md's `go mod edit`, run `go mod vendor`. The build then stops with "lib/tableplan.h: No such file or directory". README.md doesn't promise vendoring, and its own steps work.

### What else I tried
- 64 first plans for 200 guests in 200 seats, built from a known answer with wishes, languages, access needs, 300 pairs to keep apart, 25 pins, or children who name another household's adult. Everyone was seated, with no household split. One of the eight that had all of these at once missed 5 of its 47 wishes.
- 264 repairs of parties of 195 to 225 with a court: two guests fall out, a new need, a pin, a table shrunk, reserved or taken away, a late child, or a late guest who needs a ramp. None broke a rule. With the request shuffled, each seated as many, and three did better by two or three moves.
- 100,000 small events with all of those features, each planned and repaired, and most compared with every seating of the same guests. Bug 5 came from these, along with more cases like bug 3. Of 60,000 whose plans were also passed back unchanged, one moved guests with no cancellation before it.
- Seventeen odd shapes of 200 guests, such as two feuding sides, one household, every guest pinned, tables of 2 or of 100, and no positions. The slowest took 7 s, with 19,900 wishes.
- 160,000 calls in one Go process, half of them refused, and 6,000 more on threads that then ended. Memory stayed flat, and Go's profiler, signals and `recover` still worked.
