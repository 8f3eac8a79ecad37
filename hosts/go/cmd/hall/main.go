// Hall plans a small quinceañera with a court and a reserved head table, and then repairs the plan
// after a cancellation and a late reply.
package main

import (
	"fmt"
	"log"
	"strings"

	tp "quinceanera/tableplan"
)

func main() {
	request := party()
	request.Earlier = plan("The first plan", request)

	request.Households[4].Guests[1].Cancelled = true
	request.Earlier = plan("Sue cancels", request)

	request.Households[2].Guests = append(request.Households[2].Guests, tp.Guest{ID: "Nico"})
	plan("Nico Garza replies late", request)
}

func party() tp.Request {
	spanish, english := []string{"Spanish"}, []string{"English"}
	return tp.Request{
		Households: []tp.Household{
			{ID: "Ruiz", Guests: []tp.Guest{
				{ID: "Sofía", Honor: tp.Family},
				{ID: "Elena", Honor: tp.Family},
				{ID: "Marco", Honor: tp.Family},
				{ID: "Diego", Honor: tp.Family},
			}},
			{ID: "Abuela", Guests: []tp.Guest{
				{ID: "Abuela", Honor: tp.Grandparent, Languages: spanish, Needs: []string{"wheelchair"}},
			}},
			{ID: "Garza", Guests: []tp.Guest{
				{ID: "Rosa", Honor: tp.Godparent},
				{ID: "Hugo", Honor: tp.Godparent},
				{ID: "Leo", YoungChild: true, Adults: []string{"Rosa", "Hugo"}},
			}},
			{ID: "Treviño", Guests: []tp.Guest{{ID: "Raúl", Languages: spanish}, {ID: "Dani", Honor: tp.Court}}},
			{ID: "Miller", Guests: []tp.Guest{{ID: "Bob", Languages: english}, {ID: "Sue", Languages: english}}},
			{ID: "Paloma", Guests: []tp.Guest{{ID: "Paloma", Honor: tp.Court}}},
			{ID: "Chuy", Guests: []tp.Guest{{ID: "Chuy", Languages: spanish}}},
		},
		Tables: []tp.Table{
			{ID: "Head", Capacity: 5, Position: tp.Position{X: 0, Y: 0}, Access: []string{"wheelchair"}, Reserved: true},
			{ID: "Rose", Capacity: 4, Position: tp.Position{X: -10, Y: 12}},
			{ID: "Lily", Capacity: 4, Position: tp.Position{X: 12, Y: 12}},
			{ID: "Iris", Capacity: 4, Position: tp.Position{X: 0, Y: 30}},
		},
		Speakers: []tp.Position{{X: 20, Y: 30}},
		Wishes: []tp.Wish{
			{Kind: tp.Together, Guest: "Chuy", Other: "Sofía"},
			{Kind: tp.AwayFromSpeakers, Guest: "Leo", Distance: 25},
		},
		KeepApart: []tp.Pair{{First: "Raúl", Second: "Chuy"}},
		Groups:    []tp.Group{{ID: "Court", Guests: []string{"Diego", "Dani", "Paloma"}}},
		Pins: []tp.Pin{
			{Guest: "Sofía", Table: "Head"},
			{Guest: "Elena", Table: "Head"},
			{Guest: "Marco", Table: "Head"},
			{Guest: "Abuela", Table: "Head"},
		},
	}
}

// plan arranges the request, and prints the outcome.
func plan(title string, request tp.Request) *tp.Plan {
	plan, err := tp.Arrange(request)
	if err != nil {
		log.Fatal(err)
	}

	fmt.Println(title)
	guests := map[string][]string{}
	for _, seat := range plan.Seats {
		guests[seat.Table] = append(guests[seat.Table], seat.Guest)
	}
	for _, table := range request.Tables {
		fmt.Printf("  %s: %s\n", table.ID, strings.Join(guests[table.ID], ", "))
	}

	for _, each := range plan.Unplaced {
		fmt.Printf("  Unplaced: %s (%s)\n", each.Guest, each.Reason)
	}
	for _, move := range plan.Moves {
		if move.To != "" {
			fmt.Printf("  Moved: %s, from %s to %s\n", move.Guest, move.From, move.To)
		}
	}
	for _, wish := range plan.UnmetWishes {
		fmt.Printf("  Unmet: %s\n", describe(wish))
	}
	return plan
}

func describe(wish tp.Wish) string {
	switch wish.Kind {
	case tp.Together:
		return wish.Guest + " with " + wish.Other
	case tp.NearFamily:
		return wish.Guest + " near the family"
	default:
		return wish.Guest + " away from the speakers"
	}
}
