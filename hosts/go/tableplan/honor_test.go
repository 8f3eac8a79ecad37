package tableplan

import (
	"math/rand"
	"testing"
)

// withGodchildren has some guests be young children who must sit with the head of another
// household. That links households into groups which are hard to move.
func withGodchildren(seed int64) Request {
	random := rand.New(rand.NewSource(seed))
	request := celebration(seed, 20)
	for number, household := range request.Households {
		last := &household.Guests[len(household.Guests)-1]
		if len(household.Guests) > 2 && number > 0 && random.Intn(2) == 0 {
			last.YoungChild, last.Adults = true, []string{request.Households[number-1].Guests[0].ID}
		}
	}
	return request
}

func TestTheFamilyHasTheNearestTableAmongLinkedHouseholds(t *testing.T) {
	t.Parallel()
	if _, tableOf := arrangeAndCheck(t, withGodchildren(65)); tableOf["H1.0"].ID != "T2" {
		t.Errorf("the family is at %v", tableOf["H1.0"])
	}
}
