// The six households, in the order that they live along the hill, from the sea side inland.

// `x` and `y` place a family's net on the hillside, with y growing downhill. `front` is how much
// friendlier the family seems than it feels.
pub table Family | surname: Str | x: Int | y: Int | front: Int {
  quispe         | "Quispe"     | 250    | 385    | -10
  rojas          | "Rojas"      | 380    | 270    | 12
  mamani         | "Mamani"     | 510    | 375    | 0
  varela         | "Varela"     | 640    | 225    | -5
  choque         | "Choque"     | 770    | 360    | 6
  araya          | "Araya"      | 900    | 185    | 0
}

pub const family_count = 6

// Up on the ridge the wind is harder on a net, and the path is harder on a jar.
pub fn Family.is_on_ridge(self) -> Bool { @y < 300 }

pub fn Family.is_next_to(self, other: Family) -> Bool { (Int(self) - Int(other)).abs() == 1 }
