package tableplan

import (
	"errors"
	"math/rand"
	"testing"
)

func TestAMinimumIsFromZeroToTheCapacity(t *testing.T) {
	request := Request{Households: singles(Guest{ID: "Luis"}), Tables: []Table{{ID: "Lily", Capacity: 4, Minimum: 4}}}
	expectPlan(t, request, Plan{Seats: []Seat{{"Luis", "Lily"}}, ThinTables: []string{"Lily"}})

	for _, minimum := range []int{5, -1} {
		request.Tables[0].Minimum = minimum
		var problem *Problem
		if _, err := Arrange(request); !errors.As(err, &problem) || problem.ID != "Lily" {
			t.Errorf("got %v for a minimum of %d", err, minimum)
		}
	}
}

func TestAListedThinTableIsOnlyMendedOnceItIsDropped(t *testing.T) {
	request := Request{
		Households: append([]Household{{"Ruiz", []Guest{{ID: "Sofía", Honor: Family}, {ID: "Mamá", Honor: Family}}}},
			singles(Guest{ID: "Luis"}, Guest{ID: "Dani", Cancelled: true})...),
		Tables:  []Table{{ID: "Head", Capacity: 3}, {ID: "Lily", Capacity: 4, Minimum: 2, Position: Position{X: 20}}},
		Earlier: &Plan{Seats: []Seat{{"Sofía", "Head"}, {"Mamá", "Head"}, {"Luis", "Lily"}, {"Dani", "Lily"}}},
	}
	unmoved := Plan{Seats: request.Earlier.Seats[:3], ThinTables: []string{"Lily"}}
	expectPlan(t, request, unmoved)
	request.Earlier = &unmoved
	expectPlan(t, request, unmoved)

	mended := Plan{Seats: []Seat{{"Sofía", "Head"}, {"Mamá", "Head"}, {"Luis", "Head"}}, Moves: []Move{{"Luis", "Lily", "Head"}}}
	for _, listed := range [][]string{nil, {"Head", "Head", "Patio", "", "\xff"}} {
		request.Earlier = &Plan{Seats: unmoved.Seats, ThinTables: listed}
		expectPlan(t, request, mended)
	}
}

// withReservedHead invents two hundred guests, for Head and twenty other tables of ten. Two
// households of four are pinned to Head, and the first is the family's.
func withReservedHead(seed int64, minimum int) Request {
	random := rand.New(rand.NewSource(seed))
	request := twoHundredWithHead(random, 20, inventHousehold(random, 0, 4), inventHousehold(random, 1, 4))
	request.Tables[len(request.Tables)-1].Reserved = true
	for i, guest := range guestsOf(request)[:8] {
		request.Pins = append(request.Pins, Pin{guest.ID, "Head"})
		if i < 4 {
			guest.Honor = Family
		}
	}
	setMinimums(request, minimum)
	return request
}

func TestNoTableIsThinAmongTwoHundred(t *testing.T) {
	t.Parallel()
	for seed := range int64(8) {
		plan, _ := arrangeAndCheck(t, withReservedHead(seed, 6))
		expectAllWhole(t, plan)
		if len(plan.ThinTables) > 0 {
			t.Errorf("seed %d: %v are thin", seed, plan.ThinTables)
		}
	}
}

// Four tables would be full, and the fifth would be twenty-two guests short.
func TestManyGuestsAreBroughtToOneLongTable(t *testing.T) {
	t.Parallel()
	request := Request{Households: singles(crowd(200)...), Tables: row(48, 48, 48, 48, 48)}
	setMinimums(request, 30)
	if plan, _ := arrangeAndCheck(t, request); len(plan.Unplaced)+len(plan.ThinTables) > 0 {
		t.Errorf("left out %v, and %v are thin", plan.Unplaced, plan.ThinTables)
	}
}

func TestMendingAtFullSize(t *testing.T) {
	t.Parallel()
	request := withReservedHead(0, 0)
	request.Earlier, _ = arrangeAndCheck(t, request)
	setMinimums(request, 4)
	plan, _ := arrangeAndCheck(t, request)
	expectAllWhole(t, plan)
	if len(plan.Moves) != 2 || len(plan.ThinTables) > 0 {
		t.Errorf("moved %v, and %v are thin", plan.Moves, plan.ThinTables)
	}
}
