// Package tableplan seats a large family celebration, and repairs the plan after late replies.
// It only carries values to and from the Stet library in lib/, which makes every decision.
package tableplan

// #cgo LDFLAGS: ${SRCDIR}/lib/libtableplan.a
// #include <stdlib.h>
// #include "lib/tableplan.h"
import "C"

import (
	_ "embed"
	"fmt"
	"runtime"
	"slices"
	"unicode/utf8"
	"unsafe"
)

// Embedding the archive makes Go's build cache notice when it changes.
//
//go:embed lib/libtableplan.a
var _ string

// Arrange seats the guests, starting from request.Earlier if there is one. The same request always
// gets the same plan, and any number of goroutines may call it at once.
//
// The error is a *Problem if the request is at fault.
func Arrange(request Request) (*Plan, error) {
	// The reason that a call stopped is kept by thread.
	runtime.LockOSThread()
	defer runtime.UnlockOSThread()

	var memory arena
	defer memory.free()
	heap := &allocate[C.tableplan_Heap](&memory, 1)[0]
	defer C.tableplan_free_heap(heap)

	input := memory.request(request)
	if memory.problem != nil {
		return nil, memory.problem
	}

	var result C.tableplan_PlanOrProblem
	if C.tableplan_try_arrange(heap, &input, &result) != C.tableplan_RETURNED {
		return nil, fmt.Errorf("tableplan: %s", C.GoString(C.tableplan_stopped()))
	}

	payload := unsafe.Pointer(&result.anon0)
	if result.kind == C.tableplan_PlanOrProblem_failed {
		return nil, readProblem((*C.tableplan_Problem)(payload))
	}
	return readPlan((*C.tableplan_Plan)(payload), request.Wishes), nil
}

// An arena holds a request in C's memory, since cgo can't pass Go's nested pointers.
type arena struct {
	blocks  []unsafe.Pointer
	problem *Problem
}

// require notes a value that Go's type allows and the library's doesn't. The library would refuse
// it too, but without saying which value it was.
func (a *arena) require(ok bool, explanation, id string) {
	if !ok && a.problem == nil {
		a.problem = &Problem{explanation, id}
	}
}

func (a *arena) free() {
	for _, block := range a.blocks {
		C.free(block)
	}
}

func allocate[T any](a *arena, count int) []T {
	var item T
	block := C.calloc(C.size_t(max(count, 1)), C.size_t(unsafe.Sizeof(item)))
	if block == nil {
		panic("tableplan: out of memory")
	}
	a.blocks = append(a.blocks, block)
	return unsafe.Slice((*T)(block), count)
}

// list returns the data and the size of a C list.
func list[From, To any](a *arena, items []From, convert func(From) To) (*To, C.size_t) {
	converted := allocate[To](a, len(items))
	for i, item := range items {
		converted[i] = convert(item)
	}
	return unsafe.SliceData(converted), C.size_t(len(items))
}

func (a *arena) text(s string) C.tableplan_Text {
	a.require(utf8.ValidString(s), "this text isn't UTF-8", s)
	bytes := allocate[byte](a, len(s))
	copy(bytes, s)
	data := (*C.char)(unsafe.Pointer(unsafe.SliceData(bytes)))
	return C.tableplan_Text{data: data, size: C.size_t(len(s))}
}

func (a *arena) texts(items []string) (out C.tableplan_TextList) {
	out.data, out.size = list(a, items, a.text)
	return out
}

func (a *arena) request(r Request) (out C.tableplan_Request) {
	out.households.data, out.households.size = list(a, r.Households, a.household)
	out.tables.data, out.tables.size = list(a, r.Tables, a.table)
	out.place_of_honor = position(r.PlaceOfHonor)
	out.speakers.data, out.speakers.size = list(a, r.Speakers, position)
	out.wishes.data, out.wishes.size = list(a, r.Wishes, a.wish)
	out.keep_apart.data, out.keep_apart.size = list(a, r.KeepApart, a.pair)
	out.groups.data, out.groups.size = list(a, r.Groups, a.group)
	out.pins.data, out.pins.size = list(a, r.Pins, a.pin)
	if r.Earlier != nil {
		out.earlier = a.earlier(r.Earlier)
	}
	return out
}

func (a *arena) household(h Household) (out C.tableplan_Household) {
	out.id = a.text(h.ID)
	out.guests.data, out.guests.size = list(a, h.Guests, a.guest)
	return out
}

func (a *arena) group(g Group) C.tableplan_Group {
	return C.tableplan_Group{id: a.text(g.ID), guests: a.texts(g.Guests)}
}

func (a *arena) pin(p Pin) C.tableplan_Pin {
	return C.tableplan_Pin{guest: a.text(p.Guest), table_id: a.text(p.Table)}
}

func (a *arena) guest(g Guest) C.tableplan_Guest {
	a.require(g.Honor <= Family, "a guest has an unknown Honor", g.ID)
	return C.tableplan_Guest{
		id:             a.text(g.ID),
		has_cancelled:  C.bool(g.Cancelled),
		honor:          C.tableplan_Honor(g.Honor),
		languages:      a.texts(g.Languages),
		is_young_child: C.bool(g.YoungChild),
		adults:         a.texts(g.Adults),
		needs:          a.texts(g.Needs),
	}
}

func (a *arena) table(t Table) C.tableplan_Table {
	a.require(0 <= t.Capacity && t.Capacity <= 1<<56, "a table's capacity is out of range", t.ID)
	return C.tableplan_Table{
		id:          a.text(t.ID),
		capacity:    C.int64_t(t.Capacity),
		position:    position(t.Position),
		access:      a.texts(t.Access),
		is_reserved: C.bool(t.Reserved),
		minimum:     C.int64_t(t.Minimum),
	}
}

func position(p Position) C.tableplan_Position {
	return C.tableplan_Position{x: C.int32_t(p.X), y: C.int32_t(p.Y)}
}

func (a *arena) pair(p Pair) C.tableplan_Pair {
	return C.tableplan_Pair{first: a.text(p.First), second: a.text(p.Second)}
}

func (a *arena) wish(w Wish) (out C.tableplan_Wish) {
	a.require(w.Kind <= AwayFromSpeakers, "a guest's Wish is of an unknown kind", w.Guest)
	out.kind = C.uint8_t(w.Kind)
	payload := unsafe.Pointer(&out.anon0)
	if w.Kind == Together {
		*(*C.tableplan_Pair)(payload) = a.pair(Pair{w.Guest, w.Other})
	} else {
		limit := C.tableplan_Limit{guest: a.text(w.Guest), distance: C.uint32_t(w.Distance)}
		*(*C.tableplan_Limit)(payload) = limit
	}
	return out
}

func (a *arena) earlier(p *Plan) (out C.tableplan_Earlier) {
	out.seats.data, out.seats.size = list(a, p.Seats, func(s Seat) C.tableplan_Seat {
		return C.tableplan_Seat{guest: a.text(s.Guest), table_id: a.text(s.Table)}
	})
	out.unplaced.data, out.unplaced.size = list(a, p.Unplaced, func(u Unplaced) C.tableplan_Text {
		return a.text(u.Guest)
	})

	// Text that isn't UTF-8 names no table, so here it's ignored and not refused.
	isInvalid := func(id string) bool { return !utf8.ValidString(id) }
	out.thin_tables = a.texts(slices.DeleteFunc(slices.Clone(p.ThinTables), isInvalid))
	return out
}

var reasons = [...]Reason{
	C.tableplan_Reason_no_room:         NoRoom,
	C.tableplan_Reason_kept_apart:      KeptApart,
	C.tableplan_Reason_needs_not_met:   NeedsNotMet,
	C.tableplan_Reason_no_adult:        NoAdult,
	C.tableplan_Reason_adult_cancelled: AdultCancelled,
	C.tableplan_Reason_reserved:        Reserved,
}

func readText(t C.tableplan_Text) string { return readString(t.data, t.size) }

func readString(data *C.char, size C.size_t) string {
	return string(unsafe.Slice((*byte)(unsafe.Pointer(data)), size))
}

func readProblem(p *C.tableplan_Problem) *Problem {
	explanation := C.tableplan_explain(p.fault)
	return &Problem{readString(explanation.data, explanation.size), readText(p.id)}
}

func readPlan(p *C.tableplan_Plan, wishes []Wish) *Plan {
	var plan Plan
	for _, seat := range unsafe.Slice(p.seats.data, p.seats.size) {
		plan.Seats = append(plan.Seats, Seat{readText(seat.guest), readText(seat.table_id)})
	}
	for _, each := range unsafe.Slice(p.unplaced.data, p.unplaced.size) {
		plan.Unplaced = append(plan.Unplaced, Unplaced{readText(each.guest), reasons[each.reason]})
	}
	for _, each := range unsafe.Slice(p.moves.data, p.moves.size) {
		move := Move{Guest: readText(each.guest), From: readText(each.from)}
		if each.to.is_some {
			move.To = readText(each.to.value)
		}
		plan.Moves = append(plan.Moves, move)
	}
	for _, index := range unsafe.Slice(p.unmet_wishes.data, p.unmet_wishes.size) {
		plan.UnmetWishes = append(plan.UnmetWishes, wishes[index])
	}
	for _, id := range unsafe.Slice(p.split_households.data, p.split_households.size) {
		plan.SplitHouseholds = append(plan.SplitHouseholds, readText(id))
	}
	for _, id := range unsafe.Slice(p.split_groups.data, p.split_groups.size) {
		plan.SplitGroups = append(plan.SplitGroups, readText(id))
	}
	for _, id := range unsafe.Slice(p.thin_tables.data, p.thin_tables.size) {
		plan.ThinTables = append(plan.ThinTables, readText(id))
	}
	return &plan
}
