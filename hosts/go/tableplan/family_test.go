package tableplan

import (
	"fmt"
	"math/rand"
	"testing"
)

// Mamá's only way to a seat is to take a whole table from the others.
func TestTheFamilyIsSeatedHoweverManyThatLeavesOut(t *testing.T) {
	t.Parallel()
	for _, isRepair := range []bool{false, true} {
		t.Run(fmt.Sprint("repair=", isRepair), func(t *testing.T) {
			t.Parallel()
			guests := crowd(199)
			request := Request{
				Households: singles(append(guests, Guest{ID: "Mamá", Honor: Family})...),
				Tables:     tablesOfTen(20),
			}
			if isRepair {
				request.Earlier, _ = arrangeAndCheck(t, request)
			}
			for _, guest := range guests {
				request.KeepApart = append(request.KeepApart, Pair{"Mamá", guest.ID})
			}

			if plan, tableOf := arrangeAndCheck(t, request); tableOf["Mamá"].ID == "" || len(plan.Seats) != 191 {
				t.Errorf("seated %d, and left out %v", len(plan.Seats), plan.Unplaced)
			}
		})
	}
}

// Mamá is now kept apart from everyone, so her nine tablemates lose their seats. Nobody need move.
func TestTheFamilyKeepsTheirOwnTableIfNoOtherIsBetter(t *testing.T) {
	t.Parallel()
	for _, own := range []int{0, 7, 19} {
		t.Run(fmt.Sprint(own), func(t *testing.T) {
			t.Parallel()
			request := Request{Tables: tablesOfTen(20), Earlier: &Plan{}}
			var guests []Guest
			for i := range 200 {
				guest := Guest{ID: fmt.Sprint(i)}
				if i == own*10+9 {
					guest = Guest{ID: "Mamá", Honor: Family}
				} else {
					request.KeepApart = append(request.KeepApart, Pair{"Mamá", guest.ID})
				}
				guests = append(guests, guest)
				request.Earlier.Seats = append(request.Earlier.Seats, Seat{guest.ID, fmt.Sprint("T", i/10)})
			}
			request.Households = singles(guests...)

			if plan, _ := arrangeAndCheck(t, request); len(plan.Seats) != 191 || len(plan.Moves) != 9 {
				t.Errorf("seated %d, and moved %v", len(plan.Seats), plan.Moves)
			}
		})
	}
}

// withHeadOfTwelve returns a party whose head table, T2, is the only one with room for eleven, and
// a household of eleven who aren't yet in it. The family's households have these sizes.
func withHeadOfTwelve(seed int64, sizes []int) (Request, Household) {
	random := rand.New(rand.NewSource(seed))
	request := celebration(seed, 18)
	for _, guest := range guestsOf(request) {
		if guest.Honor == Family {
			guest.Honor = NoHonor
		}
	}
	request.Tables = tablesOfTen(20)
	request.Tables[2].Capacity = 12

	for i, size := range sizes {
		household := inventHousehold(random, 901+i, size)
		household.Guests[0].Honor = Family
		request.Households = append(request.Households, household)
	}
	return request, inventHousehold(random, 999, 11)
}

func TestAHouseholdOfElevenNeverTakesTheHeadTable(t *testing.T) {
	t.Parallel()
	for seed, sizes := range [][]int{{2}, {4}, {9}, {4, 3}, {5, 4, 2}, {3, 3, 2, 2, 1}} {
		t.Run(fmt.Sprint(sizes), func(t *testing.T) {
			t.Parallel()
			request, eleven := withHeadOfTwelve(int64(seed), sizes)
			family := guestsOf(Request{Households: request.Households[len(request.Households)-len(sizes):]})
			withoutEleven, _ := arrangeAndCheck(t, request)
			request.Households = append(request.Households, eleven)

			for _, request.Earlier = range []*Plan{nil, withoutEleven} {
				plan, tableOf := arrangeAndCheck(t, request)
				if len(plan.Unplaced) > 0 || len(plan.SplitHouseholds) > 1 && request.Earlier == nil {
					t.Errorf("left out %v, and split %v", plan.Unplaced, plan.SplitHouseholds)
				}
				for _, guest := range family {
					if tableOf[guest.ID].ID != "T2" {
						t.Errorf("%s is at %s (repair: %v)", guest.ID, tableOf[guest.ID].ID, request.Earlier != nil)
					}
				}
			}
		})
	}
}

// withFullHead invents two hundred guests, for Head and twenty-one other tables of ten. The family's
// two households come first, and fill Head between them.
func withFullHead(seed int64) Request {
	random := rand.New(rand.NewSource(seed))
	ruiz := Household{"Ruiz", []Guest{{ID: "Sofía", Honor: Family}, {ID: "Mamá", Honor: Family}, {ID: "Papá", Honor: Family}}}
	aunts := Household{"Tía", []Guest{{ID: "Tía", Honor: Family}}}
	for i := range 6 {
		aunts.Guests = append(aunts.Guests, Guest{ID: fmt.Sprint("cousin", i)})
	}
	return twoHundredWithHead(random, 21, ruiz, aunts)
}

func TestALateReplyInTheAuntsHouseholdMovesNobody(t *testing.T) {
	t.Parallel()
	for seed := range int64(4) {
		request := withFullHead(seed)
		first, tableOf := arrangeAndCheck(t, request)
		for _, guest := range guestsOf(request)[:10] {
			if tableOf[guest.ID].ID != "Head" {
				t.Fatalf("seed %d: %s is at %s in the first plan", seed, guest.ID, tableOf[guest.ID].ID)
			}
		}

		request.Earlier = first
		request.Households[1].Guests = append(request.Households[1].Guests, Guest{ID: "Dani"})
		if plan, _ := arrangeAndCheck(t, request); len(plan.Unplaced)+len(plan.Moves) > 0 {
			t.Errorf("seed %d: left out %v, and moved %v", seed, plan.Unplaced, plan.Moves)
		}
	}
}
