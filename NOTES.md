# Notes

## Open questions
- **A young child's only named adult at the table cancels. Should the child move to another of their adults?** The child can't stay alone, and a cancellation mustn't move anyone. If another of their adults was unplaced and can sit at that table, both are seated there. Otherwise we keep both rules by listing the child as unplaced, with that reason. The next call gives them a seat if one is free beside another named adult.
- **A guest is deleted from the request. Were they a child's adult?** We can't tell, since the child can no longer name them. So a child with no named adult left at the table is treated as above if anyone at that table was deleted. Marking a guest as cancelled, and leaving the child's adults as they were, avoids the guess.
- **Is an access need a rule or a wish?** We take it as a rule, so a guest is listed as unplaced rather than seated at a table that they can't use.

## Rules that must always hold
1. Everyone who is coming has one seat or is listed as unplaced, never both, and nobody else is listed.
2. No table has more guests than seats.
3. A young child is never seated without one of their named adults.
4. People who are to be kept apart never share a table.
5. Nobody is put at a table that doesn't meet their access needs.
6. A cancellation alone never moves anyone else.
7. Nobody is left unplaced while a seat that they could take is free, apart from a seat at another table for the child in the first two questions.
8. A late reply costs nobody their seat, as long as the earlier seats are all still possible.

## Other rules
- A guest who is coming, and whom the earlier plan neither seats nor lists as unplaced, is a late reply.
- With no late reply, and no earlier seat that has become impossible, nobody moves. Guests who were unplaced only get seats that are free. To let others move for one of them, drop them from the earlier plan's unplaced list.
- If a late reply comes in the same call as a cancellation, a child whose adult cancelled may be moved to another of their adults at once. They get a seat before any guest who had none, but never at the cost of one who had.
- A child who no longer names anyone at their table has changed adults. That calls for a repair, whoever else is marked as cancelled.
- If some earlier seats have become impossible, the repair aims to seat those who had one before any late reply.
- A repair moves nobody just for a wish, an honor or a language, and leaves alone a household that the earlier plan split. To have those weighed again, leave out the earlier plan.
- If seats are short, the more honored get them first, and at the same honor young children come before adults. A household may be seated in part, even an adult without their child.
- A wish never splits a household. To seat the court or the teenage cousins away from their parents, pass them as a household of their own.
- A wish of an unplaced guest is unmet. One that names a guest who has cancelled isn't reported.
- Languages are matched whatever their case. Ids and access needs have to match exactly.
- A request is refused if an id is empty or repeated, or if a wish, a pair or a child names an unknown guest. The earlier plan may name guests and tables that are gone, but mustn't list a guest twice or with an empty id.
- It's also refused if a pair names one guest twice, a young child is named as an adult, or a guest names adults without being marked as a young child. A young child who names no adult is just unplaced.
