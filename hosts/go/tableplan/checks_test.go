// The checks that the tests share. They have the rules again, apart from the library.

package tableplan

import (
	"math"
	"reflect"
	"slices"
	"testing"
	"time"
)

func expectPlan(t *testing.T, request Request, want Plan) {
	t.Helper()
	if got, err := Arrange(request); err != nil || !reflect.DeepEqual(*got, want) {
		t.Errorf("got %+v and %v, want %+v", got, err, want)
	}
}

func expectAllWhole(t *testing.T, plan *Plan) {
	t.Helper()
	if len(plan.Unplaced)+len(plan.SplitHouseholds)+len(plan.SplitGroups) > 0 {
		t.Errorf("left out %v, and split %v and %v", plan.Unplaced, plan.SplitHouseholds, plan.SplitGroups)
	}
}

// arrangeAndCheck returns the plan, and each seated guest's table, once it has checked the rules.
func arrangeAndCheck(t *testing.T, request Request) (*Plan, map[string]Table) {
	t.Helper()
	start := time.Now()
	plan, err := Arrange(request)
	if err != nil {
		t.Fatal(err)
	}
	t.Logf("%d seated, %d unplaced, %d moved, %d split, %d of %d wishes unmet, in %v", len(plan.Seats),
		len(plan.Unplaced), len(plan.Moves), len(plan.SplitHouseholds), len(plan.UnmetWishes), len(request.Wishes), time.Since(start))

	tableOf, taken, listed := map[string]Table{}, map[string]int{}, map[string]int{}
	for _, seat := range plan.Seats {
		table := request.Tables[slices.IndexFunc(request.Tables, func(t Table) bool { return t.ID == seat.Table })]
		tableOf[seat.Guest] = table
		listed[seat.Guest]++
		if taken[table.ID]++; taken[table.ID] > table.Capacity {
			t.Errorf("%s is over capacity", table.ID)
		}
	}
	for _, each := range plan.Unplaced {
		listed[each.Guest]++
	}

	var thin []string
	for _, table := range request.Tables {
		if taken[table.ID] > 0 && taken[table.ID] < table.Minimum {
			thin = append(thin, table.ID)
		}
	}
	if !slices.Equal(plan.ThinTables, thin) {
		t.Errorf("%v are listed as thin, but %v are", plan.ThinTables, thin)
	}

	pinnedTo := map[string]string{}
	for _, pin := range request.Pins {
		pinnedTo[pin.Guest] = pin.Table
	}

	for _, guest := range guestsOf(request) {
		if listed[guest.ID] > 1 || (listed[guest.ID] == 0) != guest.Cancelled {
			t.Errorf("%s is listed %d times", guest.ID, listed[guest.ID])
		}
		table, isSeated := tableOf[guest.ID]
		hasAdult := slices.ContainsFunc(guest.Adults, func(id string) bool { return tableOf[id].ID == table.ID })
		lacksAccess := slices.ContainsFunc(guest.Needs, func(need string) bool { return !slices.Contains(table.Access, need) })
		if isSeated && (guest.YoungChild && !hasAdult || lacksAccess) {
			t.Errorf("%s can't sit at %s", guest.ID, table.ID)
		}
		pin, isPinned := pinnedTo[guest.ID]
		hasPinnedAdult := slices.ContainsFunc(guest.Adults, func(id string) bool { return pinnedTo[id] == table.ID })
		if isSeated && (isPinned && pin != table.ID || table.Reserved && !isPinned && !hasPinnedAdult) {
			t.Errorf("a pin or a reservation keeps %s from %s", guest.ID, table.ID)
		}
	}
	for _, pair := range request.KeepApart {
		if table, isSeated := tableOf[pair.First]; isSeated && tableOf[pair.Second].ID == table.ID {
			t.Errorf("%v share a table", pair)
		}
	}
	return plan, tableOf
}

// distance is from the place of honor, which these tests leave at the origin.
func distance(table Table) float64 {
	return math.Hypot(float64(table.Position.X), float64(table.Position.Y))
}
