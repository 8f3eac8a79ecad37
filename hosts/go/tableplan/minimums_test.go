package tableplan

import (
	"errors"
	"testing"
)

func TestAMinimumIsFromZeroToTheCapacity(t *testing.T) {
	request := Request{Households: singles(Guest{ID: "Luis"}), Tables: []Table{{ID: "Lily", Capacity: 4, Minimum: 4}}}
	expectPlan(t, request, Plan{Seats: []Seat{{"Luis", "Lily"}}, ThinTables: []string{"Lily"}})

	for _, minimum := range []int{5, -1} {
		request.Tables[0].Minimum = minimum
		var problem *Problem
		if _, err := Arrange(request); !errors.As(err, &problem) || problem.ID != "Lily" {
			t.Errorf("got %v for a minimum of %d", err, minimum)
		}
	}
}
