package tableplan

import (
	"fmt"
	"testing"
)

// Two hundred guests in shapes that could make the search slow.
func TestAwkwardShapes(t *testing.T) {
	t.Parallel()
	tens := tablesOfTen(20)

	nursery := crowd(200)
	for i := 1; i < len(nursery); i++ {
		nursery[i].YoungChild, nursery[i].Adults = true, []string{"0"}
	}

	var everyPair []Pair
	var everyWish []Wish
	for i := range 200 {
		for j := range i {
			everyPair = append(everyPair, Pair{fmt.Sprint(i), fmt.Sprint(j)})
			everyWish = append(everyWish, Wish{Kind: Together, Guest: fmt.Sprint(i), Other: fmt.Sprint(j)})
		}
	}

	for name, shape := range map[string]struct {
		request Request
		seated  int
	}{
		"one household":         {Request{Households: []Household{{"all", crowd(200)}}, Tables: tens}, 200},
		"one table":             {Request{Households: singles(crowd(200)...), Tables: row(200)}, 200},
		"one adult":             {Request{Households: singles(nursery...), Tables: tens}, 10},
		"half the seats":        {Request{Households: celebration(0, 20).Households, Tables: tens[:10]}, 100},
		"everyone kept apart":   {Request{Households: singles(crowd(200)...), Tables: tens, KeepApart: everyPair}, 20},
		"everyone wishes alike": {Request{Households: singles(crowd(200)...), Tables: tens, Wishes: everyWish}, 200},
	} {
		t.Run(name, func(t *testing.T) {
			t.Parallel()
			if plan, _ := arrangeAndCheck(t, shape.request); len(plan.Seats) != shape.seated {
				t.Errorf("seated %d, want %d", len(plan.Seats), shape.seated)
			}
		})
	}
}

// No number of late replies, even from the family, outweighs the one guest who keeps them all out.
func TestACrowdOfLateRepliesCostsNobodyTheirSeat(t *testing.T) {
	t.Parallel()
	request := Request{Tables: row(1001, 2), Earlier: &Plan{Seats: []Seat{{"Ana", "A"}}}}
	request.Tables[0].Access = []string{"ramp"}
	late := Household{ID: "crowd"}
	for i := range 1000 {
		late.Guests = append(late.Guests, Guest{ID: fmt.Sprint(i), Honor: Family})
		request.KeepApart = append(request.KeepApart, Pair{"Ana", fmt.Sprint(i)})
	}
	request.Households = append(singles(Guest{ID: "Ana", Needs: []string{"ramp"}}), late)

	if plan, tableOf := arrangeAndCheck(t, request); tableOf["Ana"].ID != "A" || len(plan.Seats) != 3 {
		t.Errorf("seated %d, and moved %v", len(plan.Seats), plan.Moves)
	}
}
