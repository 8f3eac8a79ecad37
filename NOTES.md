# Notes

## Open questions
None.

## Rules that must always hold
1. Everyone who is coming has one seat or is listed as unplaced, never both, and nobody else is listed.
2. No table has more guests than seats.
3. A young child is never seated without one of their named adults.
4. People who are to be kept apart never share a table.
5. Nobody is put at a table that doesn't meet their access needs, even if that leaves them unplaced.
6. A cancellation alone never moves anyone else, whether the guest is marked or deleted, whether or not a child still names them, and however often the resulting plan is passed back unchanged.
7. Nobody is left unplaced while a seat that they could take is free, apart from a seat at another table for a stranded child. A seat that a pin or a reservation forbids isn't one that they could take.
8. A late reply costs nobody their seat, as long as the earlier seats are all still possible, even if it's from one of the family.
9. The family never gives up the head table just to keep another household or a group whole, or to save it a move. A household of the family that's whole there never leaves it for that, even if the other has family in it.
10. A pinned guest is never seated at any other table, in a first plan or a repair.
11. Nobody sits at a reserved table but guests pinned there and their young children.
12. The plan lists exactly the tables that are thin, in the request's order.
13. A minimum never costs one of the family the head table, unless that seats another guest.

## Other rules
These add to SPEC.md and README.md, whose terms they use.

### Repairs
- A repair moves nobody just for a wish or a language, and nobody to reunite a household or a group that the earlier plan had at several tables. Those who have to move anyway rejoin theirs if there's room.

### Stranded children
- A young child with no named adult left at their earlier table, where nobody has cancelled, isn't stranded but has changed adults. That calls for a repair. At a reserved table, a child is stranded as at any other, whether or not the adult who cancelled is still pinned.
- With no other change, a stranded child keeps their seat if another of their adults was waiting and can join them. Otherwise the next call gives them a seat if one is free beside a named adult.
- If a late reply comes in the same call, a stranded child may be moved to another of their adults at once. They get a seat before any guest who had none. It's at the cost of one who had only if the child is family and some earlier seats have become impossible.

### Thin tables
- Whether a table of the earlier plan is thin goes by today's minimums. One that the plan doesn't list calls for a repair only if mending it is worth the moves and splits, waiting guests can't mend it from free seats, and nobody whom the plan seats or lists as unplaced has cancelled. That repair seats a waiting guest first, even if the table then stays thin.

### The head table
- The family's households *fit* at the head table if the rules let each sit whole at one, along with any adult that a child needs. In a tie, one that has someone pinned to one head table, and can't be whole there, still fits if the rest of it can share another. If they don't fit, or other guests' seats keep them from it, nearness is only a preference, and a large household may get the head table.
- Whether a household has family in it, fits at the head table and is whole there is judged without anyone who is in a group or pinned away from it. A young child still counts, even if their only adult is pinned away. In a first plan, a group has no claim on the head table beyond the usual preferences, even with family in it.
- In a repair, those of the family's households who have no seat get the head table's free seats ahead of other households, if the family's households then all sit there, no guest is moved just for their honor, and no waiting guest is left out for it. With those seats taken, the other guests are weighed by the fifth aim. One who then leaves the head table to stay with their household or group isn't moved for honor.
- One of the family who had the head table leaves it only for a rule, for someone's seat, or to keep their own household whole if it can't be whole there. They don't leave it for their group, which is split instead. A move between two head tables in a tie isn't leaving it.
- If one of the family's households has to give up a seat at the head table, it's first one whose own newcomer, such as a late young child, has taken a seat there. Otherwise a member who isn't family leaves before one who is. A smaller household leaves in place of a larger only if the larger would otherwise leave.
- A household of the family that would be whole at the head table with no minimums is whole there with them, including its members who aren't family.

### Households, groups and pins
- If seats are short, a household may be seated in part, even an adult without their child.
- The rest of a household is kept whole without those of it who are in a group. A young child sits with a named adult even if that splits a group.
- The young children whom a pinned guest brings to a reserved table may be from any household. Its other seats stay empty whoever cancels. A child whose own pin is lifted may stay there beside a pinned adult.
- A guest marked as cancelled may be named in a pin or a group, to no effect.

### Wishes, languages and needs
- A wish never splits a household. A wish of an unplaced guest is unmet.
- Languages are matched whatever their case. Ids and access needs have to match exactly.

### Reasons for being unplaced
- "Adult cancelled" comes first. Otherwise a pinned guest gets the reason that they'd get if only their table, and those seated at it, were looked at. One with no pin gets "reserved" if some free seat is denied them by a reservation alone, and otherwise the reason that they'd get if no table were reserved.

### Refusals
- A request is refused for any of these faults, even if the guest that it's about has cancelled:
  - The id of a guest, a household, a table or a group is empty, or is repeated among its own kind.
  - A wish, a pair, a child, a group or a pin names an unknown guest, or a pin names an unknown table.
  - A pair names one guest twice, or a guest is listed twice in groups or pinned twice.
  - A young child is named as an adult, or a guest names adults without being marked as a young child.
  - A table's minimum is negative or above its capacity.
  - The earlier plan lists a guest twice, or with an empty id.
- The Go package also refuses text that isn't UTF-8, a capacity that's negative or over 2^56, and an unknown honor or kind of wish.
- An empty group isn't a fault, and nor are pins that can't all be met. A young child who names no adult is just unplaced. The earlier plan may name guests and tables that are gone, and an entry in its list of thin tables that isn't UTF-8 is ignored.
