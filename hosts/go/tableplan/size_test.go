package tableplan

import (
	"fmt"
	"math"
	"math/rand"
	"slices"
	"testing"
	"time"
)

// celebration invents a party whose households fill its tables of ten exactly, so it's known that
// everyone can be seated with no household split and every wish met.
func celebration(seed int64, tableCount int) Request {
	random := rand.New(rand.NewSource(seed))
	request := Request{Speakers: []Position{{-30, 0}, {30, 90}}}
	var previous []Guest
	for at := range tableCount {
		table := Table{ID: fmt.Sprint("T", at), Capacity: 10, Position: Position{int32(at%5*15 - 30), int32(at/5*15 + 15)}}
		if at%5 == 0 {
			table.Access = []string{"wheelchair"}
		}

		var company []Guest
		for len(company) < 10 {
			household := inventHousehold(random, len(request.Households), min(1+random.Intn(6), 10-len(company)))
			head := &household.Guests[0]
			if company == nil {
				head.Needs = table.Access
			} else if random.Intn(2) == 0 {
				request.Wishes = append(request.Wishes, Wish{Kind: Together, Guest: head.ID, Other: company[0].ID})
			}
			company = append(company, household.Guests...)
			request.Households = append(request.Households, household)
		}

		if at%2 == 1 {
			request.KeepApart = append(request.KeepApart, Pair{company[0].ID, previous[9].ID})
		}
		request.Tables = append(request.Tables, table)
		previous = company
	}

	for i := range request.Households[1].Guests {
		request.Households[1].Guests[i].Honor = Family
	}
	random.Shuffle(len(request.Households), func(i, j int) {
		request.Households[i], request.Households[j] = request.Households[j], request.Households[i]
	})
	return request
}

func inventHousehold(random *rand.Rand, number, size int) Household {
	household := Household{ID: fmt.Sprint("H", number)}
	languages := [][]string{{"es"}, {"en"}, {"es", "en"}}[random.Intn(3)]
	for i := range size {
		guest := Guest{ID: fmt.Sprint(household.ID, ".", i), Languages: languages}
		if i >= 2 && random.Intn(2) == 0 {
			guest.YoungChild, guest.Adults = true, []string{household.ID + ".0", household.ID + ".1"}
		} else if i == 0 && number%8 == 0 {
			guest.Honor = Godparent
		}
		household.Guests = append(household.Guests, guest)
	}
	return household
}

// arrangeAndCheck returns the plan, and each seated guest's table, once it has checked the rules.
func arrangeAndCheck(t *testing.T, request Request) (*Plan, map[string]Table) {
	t.Helper()
	start := time.Now()
	plan, err := Arrange(request)
	if err != nil {
		t.Fatal(err)
	}
	t.Logf("%d seated, %d unplaced, %d moved, %d split, %d of %d wishes unmet, in %v", len(plan.Seats),
		len(plan.Unplaced), len(plan.Moves), len(plan.SplitHouseholds), len(plan.UnmetWishes), len(request.Wishes), time.Since(start))

	tableOf, taken, listed := map[string]Table{}, map[string]int{}, map[string]int{}
	for _, seat := range plan.Seats {
		table := request.Tables[slices.IndexFunc(request.Tables, func(t Table) bool { return t.ID == seat.Table })]
		tableOf[seat.Guest] = table
		listed[seat.Guest]++
		if taken[table.ID]++; taken[table.ID] > table.Capacity {
			t.Errorf("%s is over capacity", table.ID)
		}
	}
	for _, each := range plan.Unplaced {
		listed[each.Guest]++
	}

	var thin []string
	for _, table := range request.Tables {
		if taken[table.ID] > 0 && taken[table.ID] < table.Minimum {
			thin = append(thin, table.ID)
		}
	}
	if !slices.Equal(plan.ThinTables, thin) {
		t.Errorf("%v are listed as thin, but %v are", plan.ThinTables, thin)
	}

	pinnedTo := map[string]string{}
	for _, pin := range request.Pins {
		pinnedTo[pin.Guest] = pin.Table
	}

	for _, guest := range guestsOf(request) {
		if listed[guest.ID] > 1 || (listed[guest.ID] == 0) != guest.Cancelled {
			t.Errorf("%s is listed %d times", guest.ID, listed[guest.ID])
		}
		table, isSeated := tableOf[guest.ID]
		hasAdult := slices.ContainsFunc(guest.Adults, func(id string) bool { return tableOf[id].ID == table.ID })
		lacksAccess := slices.ContainsFunc(guest.Needs, func(need string) bool { return !slices.Contains(table.Access, need) })
		if isSeated && (guest.YoungChild && !hasAdult || lacksAccess) {
			t.Errorf("%s can't sit at %s", guest.ID, table.ID)
		}
		pin, isPinned := pinnedTo[guest.ID]
		hasPinnedAdult := slices.ContainsFunc(guest.Adults, func(id string) bool { return pinnedTo[id] == table.ID })
		if isSeated && (isPinned && pin != table.ID || table.Reserved && !isPinned && !hasPinnedAdult) {
			t.Errorf("a pin or a reservation keeps %s from %s", guest.ID, table.ID)
		}
	}
	for _, pair := range request.KeepApart {
		if table, isSeated := tableOf[pair.First]; isSeated && tableOf[pair.Second].ID == table.ID {
			t.Errorf("%v share a table", pair)
		}
	}
	return plan, tableOf
}

func guestsOf(request Request) (guests []*Guest) {
	for _, household := range request.Households {
		for i := range household.Guests {
			guests = append(guests, &household.Guests[i])
		}
	}
	return guests
}

func TestTwoHundredGuestsInTwoHundredSeats(t *testing.T) {
	t.Parallel()
	for seed := range int64(8) {
		request := celebration(seed, 20)
		plan, tableOf := arrangeAndCheck(t, request)
		if len(plan.Unplaced) > 0 || len(plan.SplitHouseholds) > 0 || len(plan.UnmetWishes) > len(request.Wishes)/5 {
			t.Errorf("seed %d: a poor plan", seed)
		}

		distances := map[Honor][]float64{}
		for _, guest := range guestsOf(request) {
			position := tableOf[guest.ID].Position
			distances[guest.Honor] = append(distances[guest.Honor], math.Hypot(float64(position.X), float64(position.Y)))
		}
		if slices.Max(distances[Family]) != 15 || mean(distances[Godparent]) > 0.75*mean(distances[NoHonor]) {
			t.Errorf("seed %d: the honored are too far away: %v, %v", seed, distances[Family], distances[Godparent])
		}
	}
}

func mean(numbers []float64) (mean float64) {
	for _, number := range numbers {
		mean += number / float64(len(numbers))
	}
	return mean
}

func TestRepairsAtFullSize(t *testing.T) {
	t.Parallel()
	for seed := range int64(4) {
		request := celebration(seed, 20)
		request.Earlier, _ = arrangeAndCheck(t, request)

		// Twelve cancel, from all over the hall. No child loses their first adult.
		for _, household := range request.Households[:12] {
			household.Guests[len(household.Guests)-1].Cancelled = true
		}
		if request.Earlier, _ = arrangeAndCheck(t, request); len(request.Earlier.Moves) > 0 {
			t.Errorf("seed %d: cancellations moved %v", seed, request.Earlier.Moves)
		}

		// Then a household of three replies, and so does one more member of another.
		request.Households = append(request.Households, inventHousehold(rand.New(rand.NewSource(seed)), 999, 3))
		request.Households[20].Guests = append(request.Households[20].Guests, Guest{ID: "late"})
		if plan, _ := arrangeAndCheck(t, request); len(plan.Unplaced) > 0 || len(plan.Moves) > 6 {
			t.Errorf("seed %d: late replies left out %v and moved %v", seed, plan.Unplaced, plan.Moves)
		}
	}
}

func TestTenTimesTheSize(t *testing.T) {
	t.Parallel()
	if plan, _ := arrangeAndCheck(t, celebration(0, 200)); len(plan.Unplaced) > 0 {
		t.Errorf("left out %v", plan.Unplaced)
	}
}
