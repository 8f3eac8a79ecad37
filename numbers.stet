// Returns the numbers below `count` for which this holds, in order. Guests, tables and units are
// all known by number.
pub fn numbers_where(count: Size, holds: fn(Size) -> Bool) -> List<Size> {
  List.filled_by(count, number => Size(number)).filter(number => holds(number))
}
