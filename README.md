# Quinceañera Table Plan
A library for a Go program that seats a large family celebration by household, honor and friendship, and repairs the plan after late replies while moving few guests. It's written in Stet, and called through cgo.

## Build it and try it
You need Stet, Go 1.22 or later, and a C compiler.

    stet release tableplan.stet --lib c -o hosts/go/tableplan/lib
    cd hosts/go
    go run ./cmd/hall
    go test ./...

The demo plans a small party with a court and a reserved head table, and repairs it after a cancellation and a late reply. To use the library from another Go module, run this there, with the path to hosts/go:

    go mod edit -require quinceanera@v0.0.0 -replace quinceanera=PATH

```go
package main

import (
	"fmt"
	"log"

	tp "quinceanera/tableplan"
)

func main() {
	request := tp.Request{
		Households: []tp.Household{
			{ID: "Ruiz", Guests: []tp.Guest{
				{ID: "Sofía", Honor: tp.Family},
				{ID: "Nico", Honor: tp.Family},
			}},
			{ID: "Garza", Guests: []tp.Guest{
				{ID: "Rosa", Honor: tp.Godparent},
				{ID: "Leo", YoungChild: true, Adults: []string{"Rosa"}},
				{ID: "Ana", Honor: tp.Court},
			}},
		},
		Tables: []tp.Table{
			{ID: "Head", Capacity: 6, Reserved: true},
			{ID: "Lily", Capacity: 8, Position: tp.Position{X: 12, Y: 12}},
		},
		Groups: []tp.Group{{ID: "Court", Guests: []string{"Nico", "Ana"}}},
		Pins:   []tp.Pin{{Guest: "Sofía", Table: "Head"}, {Guest: "Rosa", Table: "Head"}},
	}
	plan, err := tp.Arrange(request)
	if err != nil {
		log.Fatal(err)
	}
	fmt.Println(plan.Seats, plan.Unplaced) // [{Sofía Head} {Nico Lily} {Rosa Head} {Leo Head} {Ana Lily}] []

	// To repair a plan, pass it in with the guest list as it now stands.
	request.Earlier = plan
	request.Households = append(request.Households, tp.Household{ID: "Miller", Guests: []tp.Guest{{ID: "Bob"}}})
	if plan, err = tp.Arrange(request); err != nil {
		log.Fatal(err)
	}
	fmt.Println(plan.Seats[5], plan.Moves, plan.Unplaced) // {Bob Lily} [] []
}
```
hosts/go/tableplan/types.go describes every field. Always look at `Unplaced`, which says who has no seat and why.

## Groups, pins and reserved tables
- A **group** seats guests from any households together, such as the court or the cousins. For its members, it takes the place of their household. `SplitGroups` lists any that sit at several tables.
- A **pin** is a rule: the guest sits at that table or is unplaced. Their household or group is kept with them by the aims below, so one pin is usually enough to choose its table.
- A **reserved** table is only for the guests who are pinned to it, and the young children who name them. The family needs pins too. Its other seats stay empty even if guests are unplaced.

Pass them in again with each repair. A pin or a reservation that forbids an earlier seat calls for a repair, so lifting a guest's pin to a reserved table takes that seat from them. No other change to the three moves anyone by itself, though it may let a thin table be mended.

## Minimums
Give a table a `Minimum`, so that two guests aren't left to dine at a table for ten:

```go
tp.Table{ID: "Lily", Capacity: 10, Minimum: 6}
```
A table is **thin** if someone sits at it, but fewer guests than its minimum. Young children count, and a reserved table is judged like any other. The minimum is zero unless it's given, and one that's negative or above the capacity is refused, naming the table.

A plan avoids thin tables by bringing guests to them or by emptying them, as far as the fifth aim below allows. One that remains isn't an error: `ThinTables` lists them, for the hall to see to.

To have a plan's thin tables mended, as after setting or raising a minimum, pass it back as `Earlier`. No late reply is needed. A table that the plan already lists in `ThinTables` doesn't call for a repair, so drop it from that list to have it mended. An entry that's repeated or names no thin table is ignored.

If a thin table that isn't listed can be mended, that's a repair like any other, so guests may also move to seat one who was waiting, which comes first. If none can, nobody moves. Once anything calls for a repair, every thin table is weighed, listed or not.

A cancellation alone moves nobody, even if it leaves a table thin, or a minimum is raised in the same call. The new plan lists the table, so it can be passed back at every save.

## Limits, and the way round each
- A request can't say who the quinceañera is. Pin her to the head table, or she may follow her household from it, or lose it to another household of the family.
- A thin table is worth only two moves, so give minimums with the first plan, or plan afresh by leaving out `Earlier`.
- Others don't move just for a waiting guest, even a young child, unless that guest is dropped from the earlier plan's `Unplaced` list.
- Taking a table from a full hall can unseat guests at other tables, so read the `Unplaced` list.
- A caller that vendors the package can't build, since `go mod vendor` leaves out the C header. Use the package where it is, with the `-replace` above.

## How it chooses
Within the rules below, it aims for these, in this order. No amount of a later aim makes up for an earlier one. "The family" is the guests with the family's honor.
1. Those who had a seat in the earlier plan have one: as many of the family as can be, and then as many guests.
2. The rest are seated: again as many of the family as can be, and then as many guests.
3. If seats are short, pinned guests get them, and then the more honored. At the same honor, young children come before adults.
4. The family has the head table, which is the nearest to the place of honor, or any of the nearest in a tie. A first plan seats the households that have family in them there, if they can all sit there, not counting anyone who is in a group or pinned away from it. A repair never moves one of the family from it to spare a group or other households a split or a move, and moves nobody just for honor. A household of the family that's whole there stays, and one that has outgrown it is split or leaves, whichever weighs less. Anyone of the family who would have it with no minimums has it with them, unless giving it up seats another guest.
5. Households and groups stay whole, no table is thin, and few guests move. A split weighs three and a half moves, and each thin table two and a half.
6. A guest whom the earlier plan listed as unplaced gets a seat before a late reply.
7. The honored sit near the family, wishes are granted, guests sit away from the speakers, and tablemates share a language. costs.stet has the weights.

A young child is *stranded* if they have no named adult left at their earlier table, and anyone seated there has just cancelled, unless they're now pinned to another table. A request can't show whom a child used to name, so a child who names a new adult while a tablemate cancels is taken as stranded too. With no other change, that child is unplaced rather than moved. No seat at another table is held for them, so a waiting guest may get it before the next call.

The same request always gets the same plan. Two hundred guests take a second or two, and two thousand about ten. It can take two or three times as long when a group or another household wants the head table, others are pinned to it, or the family outgrows it. A thin table to avoid adds about as long as a plain call takes.

## What's proved
These are about the Stet library, and each call of it that ends without an internal error.

A request is refused exactly when it has one of the faults that NOTES.md lists. The refusal names a fault that the request really has, and the id at fault.

For every plan:
- Each guest who is coming is seated once or listed as unplaced once, and nobody else is listed.
- No table has more guests than seats.
- A seated young child shares a table with one of their named adults.
- Two people who are to be kept apart never share a table.
- Every seat is at one of the hall's tables, which meets its guest's access needs.
- A pinned guest is never seated at any other table.
- Nobody sits at a reserved table but guests who are pinned there, and young children beside a named adult who is.
- Nobody is left unplaced while there's a free seat that these rules would let them take. The one exception is that, with no late reply, a stranded child may be denied a seat at a table other than their earlier one. That others are moved to make room for a guest is only tested.
- The tables listed as thin are exactly those that are, in the request's order.
- The unmet wishes are exactly those that the seats don't grant, in order, leaving out any that name a guest who has cancelled.
- The moves are exactly the earlier seats that guests who are still coming no longer have, in order. Each gives the guest's new table, or says that they have none.

For a repair in which the guests who are still coming could all keep their earlier seats, stranded children aside:
- A late reply costs nobody their seat, though they may be moved to another table. This doesn't cover a stranded child. It's checked on every call, and if the search fails the check, the earlier guests are kept in their seats.
- A cancellation alone never moves anyone else, though a stranded child may lose their seat. That holds whether the guest is marked as cancelled or deleted, and whether or not a child still names them.
- With no late reply, and every thin table of the earlier plan listed in it, nobody changes tables. So a plan can be passed back unchanged any number of times, after a cancellation or not, and nobody is moved.

The library's own plans are proved to meet the condition for these repairs when they're passed back with no change but cancellations, different groups, or different pins for guests who aren't coming.

rules.stet, faults.stet and proved.stet have the exact statements.

## What's only tested
- That a call ends, and without an internal error. Indexes, sums and the search's own bookkeeping are checked as it runs, and Go gets an error if such a check fails.
- Who keeps a seat when some earlier seats have become impossible, as when a table is taken away or reserved, a guest is pinned elsewhere, or two guests fall out.
- That a stranded child gets a seat before any guest who had none.
- That the family comes first for a seat, gets the head table in a first plan, and keeps it in a repair. That includes that a household of theirs that's whole there doesn't leave it for another, and that a minimum costs none of them the head table.
- That a guest who was waiting comes before a late reply, and a pinned guest before the more honored.
- How good the plan is, such as whether households and groups stay whole, and how few guests a repair moves. The search is tried on two hundred guests in two hundred seats, and compared with every possible seating of some 900 events of two to eight guests at one to four tables. It doesn't always find the best. Rarely, it leaves out a more honored guest or one more of the earlier guests than it has to, passes over a waiting guest, or moves too many. tests/best.tests has thirteen such cases, which were found among 80,000 events. Of 30,000 repairs at a crowded head table, eight weighed more by the fifth aim than they had to. With two hundred guests, a repair now and then moves a few more than it has to.
- That thin tables are avoided and mended, and that nobody moves for one that can't be. Of 40,000 small plans and repairs with minimums, nine missed the best, and tests/best.tests has them. With two hundred guests, a table or two may stay thin if pins leave almost no guest to spare, and a repair now and then leaves one that two more moves would mend.
- The lists of split households and groups, and the reasons for being unplaced.
- The Go package, which copies the request in and the plan out.
