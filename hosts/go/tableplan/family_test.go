package tableplan

import (
	"fmt"
	"testing"
)

// Mamá's only way to a seat is to take a whole table from the others.
func TestTheFamilyIsSeatedHoweverManyThatLeavesOut(t *testing.T) {
	t.Parallel()
	for _, isRepair := range []bool{false, true} {
		t.Run(fmt.Sprint("repair=", isRepair), func(t *testing.T) {
			t.Parallel()
			var guests []Guest
			for i := range 199 {
				guests = append(guests, Guest{ID: fmt.Sprint(i)})
			}
			request := Request{
				Households: singles(append(guests, Guest{ID: "Mamá", Honor: Family})...),
				Tables:     celebration(0, 20).Tables,
			}
			if isRepair {
				request.Earlier, _ = arrangeAndCheck(t, request)
			}
			for _, guest := range guests {
				request.KeepApart = append(request.KeepApart, Pair{"Mamá", guest.ID})
			}

			if plan, tableOf := arrangeAndCheck(t, request); tableOf["Mamá"].ID == "" || len(plan.Seats) != 191 {
				t.Errorf("seated %d, and left out %v", len(plan.Seats), plan.Unplaced)
			}
		})
	}
}
