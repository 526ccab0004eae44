// How many decimals of a metre a position is written with.
import ./geometry { Metres, Position }

pub type Decimals = Int where 0 <= it <= 3, "must be 0, 1, 2 or 3"

// With this many, a position is written just as the grid gives it.
pub const all_decimals = 3

type Tenths = Decimal(1)
type Hundredths = Decimal(2)

// The millimetres that the last digit stands for.
table step(decimals: Decimals) -> Int {
  0 => 1000
  1 => 100
  2 => 10
  3 => 1
}

// Whether `length` is the nearest with this many decimals, when a half goes away from zero.
spec fn is_rounding(length: Int, millimetres: Int, decimals: Decimals) -> Bool {
  scale = Int(10).pow(decimals)
  error = (length - millimetres).abs() * scale
  (length * scale) % 1000 == 0
    and (error < 500 or (error == 500 and length.abs() > millimetres.abs()))
}

fn nearest_steps(millimetres: Int, decimals: Decimals) -> Int {
  claim is_rounding(result * step(decimals), millimetres, decimals)

  if decimals == all_decimals { return millimetres }  // This spares most plans a division.
  millimetres.mul_div(1, step(decimals), :half_up) else panic("dividing makes nothing larger")
}

// Where a position is once it has been written.
pub fn rounded(position: Position, decimals: Decimals) -> Position {
  claim is_rounding(result.east, position.east, decimals)
  claim is_rounding(result.north, position.north, decimals)

  Position {
    east: nearest_steps(position.east, decimals) * step(decimals),
    north: nearest_steps(position.north, decimals) * step(decimals),
  }
}

// Rounding moves a position by at most half the diagonal of a step.
pub fn farthest_shift(decimals: Decimals) -> Int { (step(decimals) * 708).ceil_div(1000) }

// A position's two cells in a row, in metres.
pub fn cells(position: Position, decimals: Decimals) -> Text {
  claim result.bytes
    == fixed_point_text(nearest_steps(position.east, decimals), decimals)
      + [',']
      + fixed_point_text(nearest_steps(position.north, decimals), decimals)

  (east, north) = (nearest_steps(position.east, decimals), nearest_steps(position.north, decimals))
  match decimals {
    0 => "{east},{north}"
    1 => "{Tenths.units(east)},{Tenths.units(north)}"
    2 => "{Hundredths.units(east)},{Hundredths.units(north)}"
    3 => "{Metres.units(east)},{Metres.units(north)}"
  }
}
