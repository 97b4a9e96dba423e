// Where Breed again has got to after some presses, counting in nines.
part of brood

proof fn goes_round(presses: Int, from: Int, size: Int) {
  require 0 <= presses <= size.ceil_div(9) and 0 <= from < size.ceil_div(9)

  spec to = from + presses
  claim start_after(presses, 9 * from, size)
    == 9 * if to < size.ceil_div(9) { to } else { to - size.ceil_div(9) }

  if presses > 0 {
    goes_round(presses - 1, if 9 * from + 9 < size { from + 1 } else { 0 }, size)
  }
}
