# Notes

## Open questions
None.

## Rules that must always hold
1. Everyone who is coming has one seat or is listed as unplaced, never both, and nobody else is listed.
2. No table has more guests than seats.
3. A young child is never seated without one of their named adults.
4. People who are to be kept apart never share a table.
5. Nobody is put at a table that doesn't meet their access needs, even if that leaves them unplaced.
6. A cancellation alone never moves anyone else, whether the guest is marked or deleted, and whether or not a child still names them.
7. Nobody is left unplaced while a seat that they could take is free, apart from a seat at another table for a stranded child.
8. A late reply costs nobody their seat, as long as the earlier seats are all still possible, even if it's from one of the family.
9. The family never gives up the head table just to keep another household whole or to save it a move.

## Other rules
- The search may now and then miss the best plan by README.md's order of aims. That's good enough, so it needn't be exact.
- A guest who is coming, and whom the earlier plan neither seats nor lists as unplaced, is a late reply.
- With no late reply, and no earlier seat that has become impossible, nobody moves. Guests who were unplaced only get seats that are free. To let others move for one of them, drop them from the earlier plan's unplaced list.
- If a late reply comes in the same call as a cancellation, a stranded child may be moved to another of their adults at once. They get a seat before any guest who had none. It's at the cost of one who had only if the child is family and some earlier seats have become impossible.
- A young child with no named adult left at their earlier table is *stranded* if anyone seated there has just cancelled. If nobody there has, the child has changed adults, and that calls for a repair.
- With no other change, a stranded child is unplaced rather than moved, unless another of their adults was unplaced and can join them. The next call gives them a seat if one is free beside a named adult. None is held, so a waiting guest may get it first.
- If some earlier seats have become impossible, the repair aims to seat those who had one before any late reply.
- The family's households *fit* at the head table if the rules let each sit whole at one, along with any adult that a child needs. If they don't, or other guests' seats keep them from it, nearness is only a preference, and a large household may get the head table.
- In a repair, those of them who have no seat get the head table's free seats ahead of other households, if the family's households then all sit there, no guest is moved from a seat that they could keep, and no waiting guest is left out for it.
- One of the family who had the head table leaves it only for a rule, for someone's seat, or to keep a household of the family whole that can't be whole there. A move between two head tables in a tie isn't leaving it.
- A repair moves nobody just for a wish, an honor or a language, and nobody to reunite a household that the earlier plan split. Those who have to move anyway rejoin their household if there's room. To have everything weighed again, leave out the earlier plan.
- If seats are short, a household may be seated in part, even an adult without their child.
- A wish never splits a household. To seat the court or the teenage cousins away from their parents, pass them as a household of their own.
- A wish of an unplaced guest is unmet. One that names a guest who has cancelled isn't reported.
- Languages are matched whatever their case. Ids and access needs have to match exactly.
- A request is refused if an id is empty or repeated, or if a wish, a pair or a child names an unknown guest. The earlier plan may name guests and tables that are gone, but mustn't list a guest twice or with an empty id.
- It's also refused if a pair names one guest twice, a young child is named as an adult, or a guest names adults without being marked as a young child. A young child who names no adult is just unplaced.
- The Go package also refuses text that isn't UTF-8, a capacity that's negative or over 2^56, and an unknown honor or kind of wish.
