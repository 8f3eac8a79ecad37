// The ways of making a request that the tests share.

package tableplan

import (
	"fmt"
	"math/rand"
)

func singles(guests ...Guest) (households []Household) {
	for _, guest := range guests {
		households = append(households, Household{guest.ID, []Guest{guest}})
	}
	return households
}

// row makes tables named A, B and so on, at 10, 20 and so on from the origin.
func row(capacities ...int) (tables []Table) {
	for i, capacity := range capacities {
		position := Position{X: int32(10 * (i + 1))}
		tables = append(tables, Table{ID: string(rune('A' + i)), Capacity: capacity, Position: position})
	}
	return tables
}

// crowd makes adults with no honor, named 0, 1 and so on.
func crowd(count int) (guests []Guest) {
	for i := range count {
		guests = append(guests, Guest{ID: fmt.Sprint(i)})
	}
	return guests
}

// tablesOfTen makes tables named T0, T1 and so on, in rows of five. T2 is nearest the origin, and
// the first of each row takes a wheelchair.
func tablesOfTen(count int) (tables []Table) {
	for at := range count {
		table := Table{ID: fmt.Sprint("T", at), Capacity: 10, Position: Position{int32(at%5*15 - 30), int32(at/5*15 + 15)}}
		if at%5 == 0 {
			table.Access = []string{"wheelchair"}
		}
		tables = append(tables, table)
	}
	return tables
}

// twoHundredWithHead adds households to these until there are two hundred guests. The hall has
// tableCount tables of ten, and last, Head, which seats ten at the place of honor.
func twoHundredWithHead(random *rand.Rand, tableCount int, households ...Household) Request {
	request := Request{
		Households: households,
		Tables:     append(tablesOfTen(tableCount), Table{ID: "Head", Capacity: 10}),
	}
	for left := 200 - len(guestsOf(request)); left > 0; {
		size := min(1+random.Intn(6), left)
		request.Households = append(request.Households, inventHousehold(random, len(request.Households), size))
		left -= size
	}
	return request
}

// celebration invents a party whose households fill its tables of ten exactly, so it's known that
// everyone can be seated with no household split and every wish met.
func celebration(seed int64, tableCount int) Request {
	random := rand.New(rand.NewSource(seed))
	request := Request{Tables: tablesOfTen(tableCount), Speakers: []Position{{-30, 0}, {30, 90}}}
	var previous []Guest
	for at, table := range request.Tables {
		var company []Guest
		for len(company) < 10 {
			household := inventHousehold(random, len(request.Households), min(1+random.Intn(6), 10-len(company)))
			head := &household.Guests[0]
			if company == nil {
				head.Needs = table.Access
			} else if random.Intn(2) == 0 {
				request.Wishes = append(request.Wishes, Wish{Kind: Together, Guest: head.ID, Other: company[0].ID})
			}
			company = append(company, household.Guests...)
			request.Households = append(request.Households, household)
		}

		if at%2 == 1 {
			request.KeepApart = append(request.KeepApart, Pair{company[0].ID, previous[9].ID})
		}
		previous = company
	}

	for i := range request.Households[1].Guests {
		request.Households[1].Guests[i].Honor = Family
	}
	random.Shuffle(len(request.Households), func(i, j int) {
		request.Households[i], request.Households[j] = request.Households[j], request.Households[i]
	})
	return request
}

func inventHousehold(random *rand.Rand, number, size int) Household {
	household := Household{ID: fmt.Sprint("H", number)}
	languages := [][]string{{"es"}, {"en"}, {"es", "en"}}[random.Intn(3)]
	for i := range size {
		guest := Guest{ID: fmt.Sprint(household.ID, ".", i), Languages: languages}
		if i >= 2 && random.Intn(2) == 0 {
			guest.YoungChild, guest.Adults = true, []string{household.ID + ".0", household.ID + ".1"}
		} else if i == 0 && number%8 == 0 {
			guest.Honor = Godparent
		}
		household.Guests = append(household.Guests, guest)
	}
	return household
}

func guestsOf(request Request) (guests []*Guest) {
	for _, household := range request.Households {
		for i := range household.Guests {
			guests = append(guests, &household.Guests[i])
		}
	}
	return guests
}

func setMinimums(request Request, minimum int) {
	for i := range request.Tables {
		request.Tables[i].Minimum = minimum
	}
}
