package tableplan

import (
	"fmt"
	"math/rand"
	"slices"
	"testing"
)

// withGodchildren has some guests be young children who must sit with the head of another
// household. That links households into groups which are hard to move.
func withGodchildren(seed int64) Request {
	random := rand.New(rand.NewSource(seed))
	request := celebration(seed, 20)
	for number, household := range request.Households {
		last := &household.Guests[len(household.Guests)-1]
		if len(household.Guests) > 2 && number > 0 && random.Intn(2) == 0 {
			last.YoungChild, last.Adults = true, []string{request.Households[number-1].Guests[0].ID}
		}
	}
	return request
}

func TestTheFamilyHasTheNearestTableAmongLinkedHouseholds(t *testing.T) {
	t.Parallel()
	if _, tableOf := arrangeAndCheck(t, withGodchildren(65)); tableOf["H1.0"].ID != "T2" {
		t.Errorf("the family is at %v", tableOf["H1.0"])
	}
}

// All of the tables seat ten, so only access needs can keep two of them from trading places.
func TestNoNearerTableCouldTradePlacesWithTheFamily(t *testing.T) {
	t.Parallel()
	for seed := int64(48); seed < 72; seed++ {
		t.Run(fmt.Sprint(seed), func(t *testing.T) {
			t.Parallel()
			request := withGodchildren(seed)
			_, tableOf := arrangeAndCheck(t, request)
			canMove := func(from, to Table) bool {
				return to.Access != nil || !slices.ContainsFunc(guestsOf(request), func(guest *Guest) bool {
					return tableOf[guest.ID].ID == from.ID && guest.Needs != nil
				})
			}

			own := familyTable(request, tableOf)
			for _, other := range request.Tables {
				if distance(other) < distance(own) && canMove(own, other) && canMove(other, own) {
					t.Errorf("the family is at %s, and could have %s", own.ID, other.ID)
				}
			}
		})
	}
}

// familyTable returns the table with most of the family, since a linked household may be split.
func familyTable(request Request, tableOf map[string]Table) (most Table) {
	counts := map[string]int{}
	for _, guest := range guestsOf(request) {
		if table := tableOf[guest.ID]; guest.Honor == Family {
			if counts[table.ID]++; counts[table.ID] > counts[most.ID] {
				most = table
			}
		}
	}
	return most
}
