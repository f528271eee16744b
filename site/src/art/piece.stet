import ./marks { Mark }

// A thing to put in a room. It's drawn centered on x = 0. None is wider than 88, so that each fits
// in two cells.
pub data Piece {
  name: Text,
  width: Int = 16,
  is_tall: Bool = false,           // Whether it would hide a picture on the wall behind it.
  is_table: Bool = false,          // Whether people gather behind it.
  surface: Int? = none,            // The height at which a trinket can stand on it.
  pillows: List<(Int, Int)> = [],  // Where a sleeper's head goes.
  marks: List<Mark>,
}
