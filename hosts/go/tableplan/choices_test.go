package tableplan

import (
	"math/rand"
	"slices"
	"testing"
)

func TestGroupsPinsAndAReservedTable(t *testing.T) {
	request := Request{
		Households: singles(Guest{ID: "Ana"}, Guest{ID: "Cruz"}, Guest{ID: "Wanda"}),
		Tables:     row(2, 1),
		Groups:     []Group{{"Cousins", []string{"Ana", "Cruz"}}},
		Pins:       []Pin{{"Ana", "A"}},
	}
	request.Tables[0].Reserved = true
	request.Households[1].Guests[0].Honor = Court
	expectPlan(t, request, Plan{
		Seats:       []Seat{{"Ana", "A"}, {"Cruz", "B"}},
		Unplaced:    []Unplaced{{"Wanda", Reserved}},
		SplitGroups: []string{"Cousins"},
	})

	request.Pins[0].Table = "Tulip"
	if _, err := Arrange(request); err == nil || err.Error() != `tableplan: no table has this id: "Tulip"` {
		t.Errorf("got %v", err)
	}
}

// withCourtAndCousins invents two hundred guests, for Head and twenty other tables of ten. The first
// household is the family's. Each member of the two groups is from a different household.
func withCourtAndCousins(seed int64) Request {
	random := rand.New(rand.NewSource(seed))
	family := inventHousehold(random, 0, 5)
	for i := range family.Guests {
		family.Guests[i].Honor = Family
	}
	request := twoHundredWithHead(random, 20, family)

	var teens []string
	for _, household := range request.Households {
		if last := household.Guests[len(household.Guests)-1]; !last.YoungChild {
			teens = append(teens, last.ID)
		}
	}
	request.Groups = []Group{{"Court", teens[:8]}, {"Cousins", teens[8:18]}}
	return request
}

func TestACourtAndCousinsAmongTwoHundred(t *testing.T) {
	t.Parallel()
	for seed := range int64(6) {
		request := withCourtAndCousins(seed)
		plan, tableOf := arrangeAndCheck(t, request)
		expectAllWhole(t, plan)
		for _, guest := range request.Households[0].Guests {
			if tableOf[guest.ID].ID != "Head" && !slices.Contains(request.Groups[0].Guests, guest.ID) {
				t.Errorf("seed %d: %s is at %s", seed, guest.ID, tableOf[guest.ID].ID)
			}
		}
	}
}

// The pins are taken from another plan for the same guests, so it's known that they can all be met.
func TestPinnedGuestsComeFirstAtFullSize(t *testing.T) {
	t.Parallel()
	for seed, tableCount := range map[int64]int{0: 18, 2: 12} {
		random := rand.New(rand.NewSource(seed))
		request := celebration(seed, 20)
		request.Tables = request.Tables[:tableCount]
		anyAdult := func() string { return request.Households[random.Intn(50)].Guests[0].ID }
		isChild := map[string]bool{}
		for _, guest := range guestsOf(request) {
			if isChild[guest.ID] = guest.YoungChild; guest.YoungChild {
				guest.Adults = []string{anyAdult(), anyAdult()}
			}
		}

		other := request
		other.PlaceOfHonor, other.Wishes = Position{30, 60}, nil
		known, _ := arrangeAndCheck(t, other)
		for _, seat := range known.Seats {
			if random.Float64() < 0.1 || isChild[seat.Guest] {
				request.Pins = append(request.Pins, Pin(seat))
			}
		}

		plan, _ := arrangeAndCheck(t, request)
		for _, pin := range request.Pins {
			if !slices.Contains(plan.Seats, Seat(pin)) {
				t.Errorf("seed %d: %s has no seat", seed, pin.Guest)
			}
		}
	}
}
