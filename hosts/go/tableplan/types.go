package tableplan

import "fmt"

// Request is all that Arrange is told. IDs are compared exactly as they're written.
type Request struct {
	Households   []Household
	Tables       []Table
	PlaceOfHonor Position // Where the quinceañera is to sit. The family is seated as near to it as can be.
	Speakers     []Position
	Wishes       []Wish
	KeepApart    []Pair // Guests who must never share a table.
	Earlier      *Plan  // The plan to repair, or nil. Only its Seats, Unplaced and ThinTables are read.
	Groups       []Group
	Pins         []Pin
}

// Household is guests who sit together if they can, apart from any who are in a Group.
type Household struct {
	ID     string
	Guests []Guest
}

// Group is guests from any households who sit together if they can, such as the court. For its
// members, it takes the place of their household.
type Group struct {
	ID     string
	Guests []string // A guest may be in only one group.
}

// Pin says that a guest sits at this table, or is unplaced. A guest may have only one.
type Pin struct{ Guest, Table string }

// Guest is someone who was invited.
type Guest struct {
	ID         string
	Cancelled  bool // A guest who declined or cancelled gets no seat, but may still be named.
	Honor      Honor
	Languages  []string // A guest who gives none is taken to get on with anyone.
	YoungChild bool
	Adults     []string // The guests, one of whom this young child has to sit with.
	Needs      []string // What the guest's table has to have in its Access.
}

// Honor decides who sits nearest the family, and who is seated first if seats are short.
type Honor uint8

// From least to most honored.
const (
	NoHonor Honor = iota
	Court         // The damas and chambelanes.
	Grandparent
	Godparent
	Family // The quinceañera's own. They come first for a seat, and for the head table.
)

// Table is one of the hall's tables.
type Table struct {
	ID       string
	Capacity int
	Position Position
	Access   []string // The needs that it meets, in the hall's own words, such as "wheelchair".
	Reserved bool     // Only the guests who are pinned here, and their young children, may sit here.
	Minimum  int      // The table is thin if someone sits here, but fewer than this. From 0 to Capacity.
}

// Position is a point on the floor, in any one unit, such as feet.
type Position struct{ X, Y int32 }

// Pair is two different guests.
type Pair struct{ First, Second string }

// Wish is granted if it can be, and is otherwise reported.
type Wish struct {
	Kind     WishKind
	Guest    string
	Other    string // For Together.
	Distance uint32 // For the other kinds.
}

// WishKind says what a Wish asks for.
type WishKind uint8

const (
	Together         WishKind = iota // Guest and Other sit at one table.
	NearFamily                       // Guest's table is within Distance of the place of honor.
	AwayFromSpeakers                 // Guest's table is at least Distance from every speaker.
)

// Plan is what Arrange returns. Every list is in the order of the request.
type Plan struct {
	Seats           []Seat
	Unplaced        []Unplaced
	Moves           []Move
	UnmetWishes     []Wish   // A wish that names a guest who has cancelled is left out.
	SplitHouseholds []string // Those that sit at more than one table, not counting anyone in a group.
	SplitGroups     []string // Those that sit at more than one table.
	ThinTables      []string // Those at which someone sits, but fewer guests than their Minimum. Drop one to have it mended.
}

// Seat says which table a guest is at.
type Seat struct{ Guest, Table string }

// Move is a guest who no longer has their earlier seat. To is empty if they're now unplaced.
type Move struct{ Guest, From, To string }

// Unplaced is a guest who is coming and has no seat.
type Unplaced struct {
	Guest  string
	Reason Reason
}

// Reason says why a guest has no seat. For a pinned guest, only their table and those seated at it
// are looked at.
type Reason string

const (
	// NoRoom means that the tables that the guest could use are full.
	NoRoom Reason = "no room"
	// KeptApart means that each free seat is beside someone that the guest is kept apart from.
	KeptApart Reason = "kept apart"
	// NeedsNotMet means that no table meets the guest's needs, or for a young child, no table
	// with one of their adults.
	NeedsNotMet Reason = "needs not met"
	// NoAdult means that none of a young child's named adults has a seat.
	NoAdult Reason = "no adult"
	// AdultCancelled means that a young child has no adult left at their table, where someone has
	// just cancelled. Repairing this plan in its turn gives them a free seat beside another of their
	// adults, if any.
	AdultCancelled Reason = "adult cancelled"
	// Reserved means that the guest has no pin, and only a reservation keeps them from some free seat.
	Reserved Reason = "reserved"
)

// Problem is the error for a request that makes no sense.
type Problem struct {
	Explanation string
	ID          string // The ID that's at fault.
}

func (p *Problem) Error() string { return fmt.Sprintf("tableplan: %s: %q", p.Explanation, p.ID) }
