# Quinceañera Table Plan
This library seats the guests of a large family celebration. A hall's Go program gives it the households, the tables and the guests' wishes, and gets back a plan that says who sits where. The plan keeps households together, and seats the honored guests near the family. When the guest list changes, the library repairs the plan and moves few guests. It's written in Stet, and Go calls it through cgo.

## Building it
You need Stet, Go 1.22 or later, and a C compiler. These commands build the library, run a demo and run the Go tests:

    stet release tableplan.stet --lib c -o hosts/go/tableplan/lib
    cd hosts/go
    go run ./cmd/hall
    go test ./...

To use the library from another Go module, run this there, where PATH is the path to hosts/go:

    go mod edit -require quinceanera@v0.0.0 -replace quinceanera=PATH

## An example
This program makes a plan, records a cancellation, and then repairs the plan after a late reply.

```go
package main

import (
	"fmt"
	"log"

	tp "quinceanera/tableplan"
)

func main() {
	request := tp.Request{
		Households: []tp.Household{
			{ID: "Ruiz", Guests: []tp.Guest{
				{ID: "Sofía", Honor: tp.Family},
				{ID: "Mamá", Honor: tp.Family},
			}},
			{ID: "Garza", Guests: []tp.Guest{{ID: "Rosa", Honor: tp.Godparent}}},
			{ID: "Miller", Guests: []tp.Guest{{ID: "Bob"}, {ID: "Sue"}}},
		},
		Tables: []tp.Table{
			{ID: "Head", Capacity: 3},
			{ID: "Lily", Capacity: 4, Position: tp.Position{X: 20}},
		},
	}
	plan := arrange(request)

	// Sue cancels, which moves nobody.
	request.Earlier = plan
	request.Households[2].Guests[1].Cancelled = true
	plan = arrange(request)

	// Leo replies late. He has to sit with Rosa, and Head is full.
	request.Earlier = plan
	leo := tp.Guest{ID: "Leo", YoungChild: true, Adults: []string{"Rosa"}}
	request.Households[1].Guests = append(request.Households[1].Guests, leo)
	arrange(request)
}

func arrange(request tp.Request) *tp.Plan {
	plan, err := tp.Arrange(request)
	if err != nil {
		log.Fatal(err)
	}
	fmt.Println(plan.Seats, "unplaced:", plan.Unplaced, "moved:", plan.Moves)
	return plan
}
```
It prints this:

```text
[{Sofía Head} {Mamá Head} {Rosa Head} {Bob Lily} {Sue Lily}] unplaced: [] moved: []
[{Sofía Head} {Mamá Head} {Rosa Head} {Bob Lily}] unplaced: [] moved: []
[{Sofía Head} {Mamá Head} {Rosa Lily} {Leo Lily} {Bob Lily}] unplaced: [] moved: [{Rosa Head Lily}]
```

## Making a plan
Call `Arrange` with the households and the tables. A request can also give the guests' wishes, languages and access needs, the pairs to keep apart, and where the speakers stand. hosts/go/tableplan/types.go describes every field.

**The family** is the guests whose `Honor` is `Family`. **The head table** is the one that's nearest to the request's `PlaceOfHonor`, or any of the nearest in a tie.

The plan's `Seats` gives each guest's table. Always read `Unplaced` too, which says who has no seat and why. The plan also lists the wishes that weren't met, and the households that are **split** between tables. Every list is in the request's order. A request that makes no sense, such as one that names an unknown guest, is refused with an error that names the id at fault.

The same request always gets the same plan. Two hundred guests take a second or two, and two thousand take about ten. A call can take two or three times as long when a group or another household wants the head table, others are pinned to it, or the family outgrows it.

## Repairing a plan
When something changes, call `Arrange` again with the whole request as it now stands, and the last plan as `Earlier`.

- To record a **cancellation**, set the guest's `Cancelled`. You can delete the guest instead, if you also take them out of everything else that names them, apart from `Earlier`. A cancellation alone never moves anyone else.
- To record a **late reply**, add the guest to the request. Anyone who is coming, and whom the earlier plan neither seats nor lists as unplaced, is a late reply. One whom it lists as unplaced is a **waiting** guest.

A **repair** is a call that may move guests. A late reply calls for one, and so does an earlier seat that has become impossible, as when its table is taken away. The only other cause is a table with too few guests, which is explained under "Minimums". Otherwise nobody moves, and waiting guests only get seats that are free.

The new plan's `Moves` lists the guests who no longer have their earlier seats. To have everything weighed afresh, leave out `Earlier`.

A young child is **stranded** if they have no named adult left at their earlier table, and anyone seated there has just cancelled. With no other change, that child is unplaced rather than moved. No seat at another table is held for them, so a waiting guest may get it before the next call. A request can't show whom a child used to name, so a child who names a new adult while a tablemate cancels is taken as stranded too.

## Groups, pins and reserved tables
- A **group** seats guests from any households together, such as the court or the cousins. For its members, it takes the place of their household. `SplitGroups` lists any that sit at several tables.
- A **pin** is a rule that the guest sits at that table or is unplaced. Their household or group is kept with them by the aims below, so one pin is usually enough to choose its table.
- A **reserved** table is only for the guests who are pinned to it, and the young children who name them. The family needs pins too. Its other seats stay empty even if guests are unplaced.

Pass them in again with each call. A pin or a reservation that forbids an earlier seat makes that seat impossible, so lifting a guest's pin to a reserved table takes that seat from them. A child who is now pinned to another table has to move like anyone else, and isn't stranded. No other change to the three moves anyone by itself, though it may let a table's minimum be met.

## Minimums
Give a table a `Minimum`, so that two guests aren't left to dine at a table for ten. It's zero unless you give it. A table is **thin** if someone sits at it, but fewer guests than its minimum. Young children count, and a reserved table is judged like any other.

A plan avoids thin tables by bringing guests to them or by emptying them, as far as the fifth aim below allows. That adds about as long as a plain call takes. A table that stays thin isn't an error, and `ThinTables` lists it for the hall to see to.

To have a plan's thin tables **mended** after you set or raise a minimum, pass the plan back as `Earlier`. A table that the plan already lists in `ThinTables` doesn't call for a repair, so drop it from that list to have it mended. An entry that's repeated or names no thin table is ignored.

If a thin table that isn't listed can be mended, that's a repair like any other, so guests may also move to seat one who was waiting. If none can, nobody moves. Once anything calls for a repair, every thin table is weighed, listed or not.

A cancellation alone moves nobody, even if it leaves a table thin, or a minimum is raised in the same call. The new plan lists the table, so it can be passed back at every save.

## How it chooses
The library never breaks the rules under "What's proved". Within them, it has these aims, in this order. No amount of a later aim makes up for an earlier one.
1. Those who had a seat in the earlier plan have one: as many of the family as can be, and then as many guests.
2. The rest are seated: again as many of the family as can be, and then as many guests.
3. If seats are short, pinned guests get them, and then the more honored. At the same honor, young children come before adults.
4. The family has the head table.
5. Households and groups stay whole, no table is thin, and few guests move. A split weighs three and a half moves, and each thin table two and a half.
6. A waiting guest gets a seat before a late reply.
7. The honored sit near the family, wishes are granted, guests sit away from the speakers, and tablemates share a language. costs.stet has the weights.

### The head table
The fourth aim comes to these rules, and NOTES.md has their finer points.
- A first plan seats the households that have family in them at the head table, if they can all sit there. Anyone who is in a group or pinned away from it doesn't count.
- A repair never moves one of the family from it to spare a group or another household a split or a move.
- A repair moves nobody just for honor.
- A household of the family that's whole there stays. One that has outgrown the table is split or leaves, whichever weighs less.
- Anyone of the family who would have it with no minimums has it with them, unless giving it up seats another guest.

## Limits, and the way round each
- A request can't say who the quinceañera is. Pin her to the head table, or she may follow her household from it, or lose it to another household of the family.
- A thin table is worth only two moves, so give minimums with the first plan, or plan afresh by leaving out `Earlier`.
- Others don't move just for a waiting guest, even a young child. To let them, drop that guest from the earlier plan's `Unplaced` list.
- Taking a table from a full hall can unseat guests at other tables, so read the `Unplaced` list.
- A caller that vendors the package can't build, since `go mod vendor` leaves out the C header. Use the package where it is, with the `-replace` above.

## What's proved
Stet's compiler proves the following of every call to the Stet library that ends without an internal error. The proofs don't cover the Go package.

A request is refused exactly when it has one of the faults that NOTES.md lists. The refusal names a fault that the request really has, and the id at fault.

These hold for every plan:
- Each guest who is coming is seated once or listed as unplaced once, and nobody else is listed.
- No table has more guests than seats.
- A seated young child shares a table with one of their named adults.
- Two people who are to be kept apart never share a table.
- Every seat is at one of the hall's tables, which meets its guest's access needs.
- A pinned guest is never seated at any other table.
- Nobody sits at a reserved table but guests who are pinned there, and young children beside a named adult who is.
- Nobody is left unplaced while there's a free seat that these rules would let them take. The one exception is that, with no late reply, a stranded child may be denied a seat at a table other than their earlier one. That others are moved to make room for a guest is only tested.
- The tables listed as thin are exactly those that are, in the request's order.
- The unmet wishes are exactly those that the seats don't grant, in order, leaving out any that name a guest who has cancelled.
- The moves are exactly the earlier seats that guests who are still coming no longer have, in order. Each gives the guest's new table, or says that they have none.

These hold when a plan is passed back, and the guests who are still coming could all keep their earlier seats, stranded children aside:
- A late reply costs nobody their seat, though they may be moved to another table. This doesn't cover a stranded child. It's checked on every call, and if the search fails the check, the earlier guests are kept in their seats.
- A cancellation alone never moves anyone else, though a stranded child may lose their seat. That holds whether the guest is marked as cancelled or deleted, and whether or not a child still names them.
- With no late reply, and every thin table of the earlier plan listed in it, nobody changes tables. So a plan can be passed back unchanged any number of times, after a cancellation or not, and nobody is moved.

The library's own plans are proved to meet that condition when they're passed back with no change but cancellations, different groups, or different pins for guests who aren't coming.

rules.stet, faults.stet and proved.stet have the exact statements.

## What's only tested
No proof says how good a plan is. The library searches for the best plan by its aims, and isn't meant to be exact. The tests compare it with every possible seating of many small events, and try it on two hundred guests.

The search now and then misses the best plan. It may leave out a guest who should have had a seat, move too many, or leave a split or a thin table that it could have avoided. That's rare in small events, and tests/known_misses.tests has some cases. With two hundred guests, a repair may move a few more than it has to, or leave a thin table that two more moves would mend. A table or two may also stay thin if pins leave almost no guest to spare.

These are also only tested:
- A call ends, and without an internal error. Indexes, sums and the search's own bookkeeping are checked as it runs, and Go gets an error if such a check fails.
- The aims decide who keeps a seat when some earlier seats have become impossible, as when a table is taken away or reserved, a guest is pinned elsewhere, or two guests fall out.
- A stranded child gets a seat before any guest who had none, a waiting guest before a late reply, and a pinned guest before the more honored.
- The family comes first for a seat, and has the head table by the rules above.
- Thin tables are avoided and mended, and nobody moves for one that can't be.
- The lists of split households and groups are right, and so are the reasons for being unplaced.
- The Go package copies the request in and the plan out correctly.
