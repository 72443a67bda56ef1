// How near two figures have to be, for tests to count them as the same.
import ./valley { Valley }

pub fn is_close(a: F64, b: F64, relative: F64 = 1e-5) -> Bool {
  (a - b).abs() <= relative * b.abs()
}

// The simulation moves whole micrograms. This is the exposure from 10 of them, left behind in
// everyone's cell under the lowest lid.
pub fn rounding_allowance(given: Valley) -> F64 {
  lowest_m = given.hours.map(hour => hour.lid_m).min() else panic("there's an hour")
  10.0 * F64(given.residents()) / (given.grid.cell_area_m2() * F64(lowest_m))
}
