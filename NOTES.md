# Notes

## Open questions
None.

## Rules that must always hold
1. Everyone who is coming has one seat or is listed as unplaced, never both, and nobody else is listed.
2. No table has more guests than seats.
3. A young child is never seated without one of their named adults.
4. People who are to be kept apart never share a table.
5. Nobody is put at a table that doesn't meet their access needs, even if that leaves them unplaced.
6. A cancellation alone never moves anyone else, whether the guest is marked or deleted, whether or not a child still names them, and however often the resulting plan is passed back unchanged.
7. Nobody is left unplaced while a seat that they could take is free, apart from a seat at another table for a stranded child. A seat that a pin or a reservation forbids isn't one that they could take.
8. A late reply costs nobody their seat, as long as the earlier seats are all still possible, even if it's from one of the family.
9. The family never gives up the head table just to keep another household or a group whole, or to save it a move. A household of the family that's whole there never leaves it for that, even if the other has family in it.
10. A pinned guest is never seated at any other table, in a first plan or a repair.
11. Nobody sits at a reserved table but guests pinned there and their young children.
12. The plan lists exactly the tables that are thin, in the request's order.
13. A minimum never costs one of the family the head table, unless that seats another guest.

## Other rules
- The search may now and then miss the best plan by README.md's order of aims. That's good enough, so it needn't be exact.
- A guest who is coming, and whom the earlier plan neither seats nor lists as unplaced, is a late reply.
- With no late reply, no earlier seat that has become impossible, and no thin table to mend, nobody moves. Guests who were unplaced only get seats that are free. To let others move for one of them, drop them from the earlier plan's unplaced list.
- A table that's thin in the earlier plan, by today's minimums, calls for a repair if that plan doesn't list it as thin, and mending it is worth the moves and splits. It doesn't if waiting guests can mend it from free seats, or if anyone whom that plan seats or lists as unplaced has cancelled.
- Once anything calls for a repair, every thin table is weighed, listed or not. An entry in the earlier plan's list of them is ignored if it's repeated or names no thin table, even if it isn't UTF-8.
- A minimum that's raised in the same call as a cancellation moves nobody, since that call looks like a cancellation alone. The table is listed, and the hall drops it from the list to have it mended.
- When a thin table calls for a repair, others may move to seat a waiting guest. That comes first, even if the table then stays thin.
- If a late reply comes in the same call as a cancellation, a stranded child may be moved to another of their adults at once. They get a seat before any guest who had none. It's at the cost of one who had only if the child is family and some earlier seats have become impossible.
- A young child with no named adult left at their earlier table is *stranded* if anyone seated there has just cancelled. If nobody there has, the child has changed adults, and that calls for a repair.
- A child who is now pinned to another table isn't stranded, and has to move like anyone else. One at a reserved table is stranded as at any other, whether or not the adult who cancelled is still pinned.
- With no other change, a stranded child is unplaced rather than moved, unless another of their adults was unplaced and can join them. The next call gives them a seat if one is free beside a named adult. None is held, so a waiting guest may get it first.
- If some earlier seats have become impossible, the repair aims to seat those who had one before any late reply.
- The family's households *fit* at the head table if the rules let each sit whole at one, along with any adult that a child needs. If they don't, or other guests' seats keep them from it, nearness is only a preference, and a large household may get the head table.
- In a repair, those of them who have no seat get the head table's free seats ahead of other households, if the family's households then all sit there, no guest is moved just for their honor, and no waiting guest is left out for it. With those seats taken, the other guests are weighed by the fifth aim. One who then leaves the head table to stay with their household or group isn't moved for honor.
- One of the family who had the head table leaves it only for a rule, for someone's seat, or to keep their own household whole if it can't be whole there. A household that has outgrown the table is split or leaves, whichever weighs less. A move between two head tables in a tie isn't leaving it.
- If one of the family's households has to give up a seat at the head table, it's first one whose own newcomer, such as a late young child, has taken a seat there. Otherwise a member who isn't family leaves before one who is. A smaller household leaves in place of a larger only if the larger would otherwise leave.
- A household of the family that would be whole at the head table with no minimums is whole there with them, including its members who aren't family.
- A repair moves nobody just for a wish, an honor or a language, and nobody to reunite a household that the earlier plan split. Those who have to move anyway rejoin their household if there's room. To have everything weighed again, leave out the earlier plan.
- If seats are short, a household may be seated in part, even an adult without their child.
- A wish never splits a household.
- For its members, a group takes the place of their household, in a first plan and in a repair. It's kept whole as a household is, and so is the rest of each household, without them. Split groups are listed apart from split households, in the request's order. A young child sits with a named adult even if that splits a group.
- A pinned guest sits at their table or is unplaced, and their household or group is kept with them by the usual aims. If seats are short, pinned guests come before the more honored, once README.md's first two aims are met.
- At a reserved table, the family needs pins too. A pinned guest's young children are those who name them, from any household. Its other seats stay empty even if guests are unplaced, whoever cancels.
- Whether a household has family in it, fits at the head table and is whole there is judged without anyone who is in a group or pinned away from it. A young child still counts, even if their only adult is pinned away.
- In a tie, a household that has someone pinned to one head table, and can't be whole there, still fits if the rest of it can share another.
- In a first plan, a group has no claim on the head table beyond the usual preferences, even with family in it.
- One of the family who had the head table doesn't leave it for their group, which is split instead.
- A pin or a reservation that forbids an earlier seat makes that seat impossible. So a guest whose pin to a reserved table is lifted leaves it, unless they may stay as a pinned guest's young child. Otherwise, adding or lifting one moves nobody by itself, and nor does changing groups, though either may let a thin table be mended. A group that the earlier plan had at several tables is like a household that it split.
- A guest marked as cancelled may be named in a pin or a group, to no effect. That pin or group is still checked like any other.
- Of the reasons for being unplaced, "adult cancelled" comes first. Otherwise a pinned guest gets the reason that they'd get if only their table, and those seated at it, were looked at. One with no pin gets "reserved" if some free seat is denied them by a reservation alone, and otherwise the reason that they'd get if no table were reserved.
- A wish of an unplaced guest is unmet. One that names a guest who has cancelled isn't reported.
- Languages are matched whatever their case. Ids and access needs have to match exactly.
- A request is refused if an id is empty or repeated, or if a wish, a pair or a child names an unknown guest. The earlier plan may name guests and tables that are gone, but mustn't list a guest twice or with an empty id.
- It's also refused if a pair names one guest twice, a young child is named as an adult, or a guest names adults without being marked as a young child. A young child who names no adult is just unplaced.
- It's also refused if a group's id is empty or repeated among groups, a group or a pin names an unknown guest, a pin names an unknown table, or a guest is listed twice in groups or pinned twice. An empty group is fine, and so are pins that can't all be met.
- It's also refused if a table's minimum is negative or above its capacity.
- The Go package also refuses text that isn't UTF-8, a capacity that's negative or over 2^56, and an unknown honor or kind of wish.
