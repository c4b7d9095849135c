// Everyone who might end up on the mattress. `spot` is where they're dropped, from its left end,
// and `patience` is how many minutes they'll lie on the floor between turns.
pub table Guest | title: Str | radius: F64 | weight: F64 | spot: F64 | patience: Int {
  gus           | "Gus"      | 78.0        | 4400.0      | 185.0     | 41
  mabel         | "Mabel"    | 66.0        | 2900.0      | 665.0     | 33
  pip           | "Pip"      | 52.0        | 1700.0      | 370.0     | 57
  biscuit       | "Biscuit"  | 50.0        | 1400.0      | 495.0     | 74
}
