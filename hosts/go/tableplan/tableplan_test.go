package tableplan

import (
	"errors"
	"strings"
	"sync"
	"testing"
)

func TestEmptyRequest(t *testing.T) { expectPlan(t, Request{}, Plan{}) }

func TestHonorsAreInOrder(t *testing.T) {
	households := singles(Guest{ID: "Sofía", Honor: Family}, Guest{ID: "padrino", Honor: Godparent},
		Guest{ID: "abuela", Honor: Grandparent}, Guest{ID: "dama", Honor: Court}, Guest{ID: "Bob"})
	expectPlan(t,
		Request{Households: households, Tables: row(1, 1, 1, 1, 1), PlaceOfHonor: Position{60, 5}},
		Plan{Seats: []Seat{{"Sofía", "E"}, {"padrino", "D"}, {"abuela", "C"}, {"dama", "B"}, {"Bob", "A"}}})
}

func TestLanguages(t *testing.T) {
	spanish, english := []string{"es"}, []string{"en"}
	households := singles(Guest{ID: "Ana", Languages: spanish, Honor: Family},
		Guest{ID: "Bob", Languages: english}, Guest{ID: "Luz", Languages: spanish})
	expectPlan(t, Request{Households: households, Tables: row(2, 1)},
		Plan{Seats: []Seat{{"Ana", "A"}, {"Bob", "B"}, {"Luz", "A"}}})
}

func TestEachKindOfWish(t *testing.T) {
	wishes := []Wish{
		{Kind: NearFamily, Guest: "Ana", Distance: 10},
		{Kind: AwayFromSpeakers, Guest: "Bob", Distance: 11},
		{Kind: Together, Guest: "Ana", Other: "Bob"},
		{Kind: NearFamily, Guest: "Bob", Distance: 9},
		{Kind: AwayFromSpeakers, Guest: "Ana", Distance: 99},
	}
	households := singles(Guest{ID: "Ana"}, Guest{ID: "Bob"})
	expectPlan(t, Request{Households: households, Tables: row(1, 1), Speakers: []Position{{}}, Wishes: wishes},
		Plan{Seats: []Seat{{"Ana", "A"}, {"Bob", "B"}}, UnmetWishes: wishes[2:]})
}

func TestEachReasonAfterACancellation(t *testing.T) {
	tables := row(4, 0)
	tables[1].Access = []string{"ramp"}
	request := Request{
		Households: singles(
			Guest{ID: "Ana"}, Guest{ID: "Luz", Cancelled: true}, Guest{ID: "Raúl"},
			Guest{ID: "Leo", YoungChild: true, Adults: []string{"Luz"}}, Guest{ID: "Mía", YoungChild: true},
			Guest{ID: "abuela", Needs: []string{"ramp"}}, Guest{ID: "abuelo", Needs: []string{"lift"}}),
		Tables:    tables,
		KeepApart: []Pair{{"Ana", "Raúl"}},
		Earlier: &Plan{
			Seats:    []Seat{{"Ana", "A"}, {"Luz", "A"}, {"Leo", "A"}},
			Unplaced: []Unplaced{{Guest: "Raúl"}, {Guest: "Mía"}, {Guest: "abuela"}, {Guest: "abuelo"}},
		},
	}
	expectPlan(t, request, Plan{
		Seats: []Seat{{"Ana", "A"}},
		Unplaced: []Unplaced{
			{"Raúl", KeptApart}, {"Leo", AdultCancelled}, {"Mía", NoAdult}, {"abuela", NoRoom}, {"abuelo", NeedsNotMet},
		},
		Moves: []Move{{Guest: "Leo", From: "A"}},
	})
}

func TestMovesAndSplits(t *testing.T) {
	request := Request{
		Households: []Household{{"Ruiz", []Guest{{ID: "Ana"}, {ID: "Luz"}}}},
		Tables:     row(1, 1),
		Earlier:    &Plan{Seats: []Seat{{"Ana", "A"}, {"Luz", "patio"}}},
	}
	expectPlan(t, request, Plan{
		Seats:           []Seat{{"Ana", "A"}, {"Luz", "B"}},
		Moves:           []Move{{"Luz", "patio", "B"}},
		SplitHouseholds: []string{"Ruiz"},
	})
}

func TestProblemNamesTheID(t *testing.T) {
	_, err := Arrange(Request{Households: singles(Guest{ID: "Ana"}), KeepApart: []Pair{{"Ana", "Raúl"}}})
	var problem *Problem
	if !errors.As(err, &problem) || err.Error() != `tableplan: no guest has this id: "Raúl"` {
		t.Errorf("got %v", err)
	}
}

func TestValuesOutOfRangeAreErrors(t *testing.T) {
	for word, request := range map[string]Request{
		"capacity": {Tables: row(-1)},
		"UTF-8":    {Households: singles(Guest{ID: "Sof\xeda"})},
		"Honor":    {Households: singles(Guest{ID: "Ana", Honor: Family + 1})},
		"Wish":     {Wishes: []Wish{{Kind: AwayFromSpeakers + 1}}},
	} {
		if _, err := Arrange(request); err == nil || !strings.Contains(err.Error(), word) {
			t.Errorf("got %v, want an error about %s", err, word)
		}
	}
}

func TestTheLargestCapacity(t *testing.T) {
	request := Request{Households: singles(Guest{ID: "Ana"}), Tables: []Table{{ID: "Head", Capacity: 1 << 56}}}
	expectPlan(t, request, Plan{Seats: []Seat{{"Ana", "Head"}}})

	request.Tables[0].Capacity++
	var problem *Problem
	if _, err := Arrange(request); !errors.As(err, &problem) || problem.ID != "Head" {
		t.Errorf("got %v", err)
	}
}

func TestCallsAtTheSameTime(t *testing.T) {
	request := Request{Households: singles(Guest{ID: "a"}, Guest{ID: "b"}, Guest{ID: "c"}), Tables: row(1, 1, 1)}
	want, err := Arrange(request)
	if err != nil {
		t.Fatal(err)
	}

	var group sync.WaitGroup
	for range 16 {
		group.Add(1)
		go func() {
			defer group.Done()
			for range 20 {
				expectPlan(t, request, *want)
				if _, err := Arrange(Request{Tables: row(-1)}); err == nil {
					t.Error("a negative capacity was accepted")
				}
			}
		}()
	}
	group.Wait()
}
