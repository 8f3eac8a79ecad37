package tableplan

import (
	"math/rand"
	"slices"
	"testing"
)

func TestTwoHundredGuestsInTwoHundredSeats(t *testing.T) {
	t.Parallel()
	for seed := range int64(8) {
		request := celebration(seed, 20)
		plan, tableOf := arrangeAndCheck(t, request)
		if len(plan.Unplaced) > 0 || len(plan.SplitHouseholds) > 0 || len(plan.UnmetWishes) > len(request.Wishes)/5 {
			t.Errorf("seed %d: a poor plan", seed)
		}

		distances := map[Honor][]float64{}
		for _, guest := range guestsOf(request) {
			distances[guest.Honor] = append(distances[guest.Honor], distance(tableOf[guest.ID]))
		}
		if slices.Max(distances[Family]) != 15 || mean(distances[Godparent]) > 0.75*mean(distances[NoHonor]) {
			t.Errorf("seed %d: the honored are too far away: %v, %v", seed, distances[Family], distances[Godparent])
		}
	}
}

func mean(numbers []float64) (mean float64) {
	for _, number := range numbers {
		mean += number / float64(len(numbers))
	}
	return mean
}

func TestRepairsAtFullSize(t *testing.T) {
	t.Parallel()
	for seed := range int64(4) {
		request := celebration(seed, 20)
		request.Earlier, _ = arrangeAndCheck(t, request)

		// Twelve cancel, from all over the hall. No child loses their first adult.
		for _, household := range request.Households[:12] {
			household.Guests[len(household.Guests)-1].Cancelled = true
		}
		if request.Earlier, _ = arrangeAndCheck(t, request); len(request.Earlier.Moves) > 0 {
			t.Errorf("seed %d: cancellations moved %v", seed, request.Earlier.Moves)
		}

		// Then a household of three replies, and so does one more member of another.
		request.Households = append(request.Households, inventHousehold(rand.New(rand.NewSource(seed)), 999, 3))
		request.Households[20].Guests = append(request.Households[20].Guests, Guest{ID: "late"})
		if plan, _ := arrangeAndCheck(t, request); len(plan.Unplaced) > 0 || len(plan.Moves) > 6 {
			t.Errorf("seed %d: late replies left out %v and moved %v", seed, plan.Unplaced, plan.Moves)
		}
	}
}

func TestTenTimesTheSize(t *testing.T) {
	t.Parallel()
	if plan, _ := arrangeAndCheck(t, celebration(0, 200)); len(plan.Unplaced) > 0 {
		t.Errorf("left out %v", plan.Unplaced)
	}
}
