# Notes

## Open questions
- **A young child's only named adult at the table cancels. Should the child move to another of their adults?** The child can't stay, and a cancellation mustn't move anyone. We keep both rules by listing the child as unplaced, with that reason. The next call gives them a seat if one is free beside another named adult.
- **Is an access need a rule or a wish?** We take it as a rule, so a guest is listed as unplaced rather than seated at a table that they can't use.

## Rules that must always hold
1. Everyone who is coming has one seat or is listed as unplaced, never both, and nobody else is listed.
2. No table has more guests than seats.
3. A young child is never seated without one of their named adults.
4. People who are to be kept apart never share a table.
5. Nobody is put at a table that doesn't meet their access needs.
6. A cancellation alone never moves anyone else.
7. Nobody is left unplaced while a seat that they could take is free, apart from the child in the first question.
