// Everyone who might end up on the mattress. `spot` is where they're dropped, from its left end.
pub table Guest | title: Str | radius: F64 | weight: F64 | spot: F64 {
  gus           | "Gus"      | 78.0        | 4400.0      | 185.0
  mabel         | "Mabel"    | 66.0        | 2900.0      | 665.0
  pip           | "Pip"      | 52.0        | 1700.0      | 370.0
  biscuit       | "Biscuit"  | 50.0        | 1400.0      | 495.0
}
