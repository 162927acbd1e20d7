// The binomial distribution from a textbook, which shares nothing with the ratios that the tables
// are built from.
import math { tau }
import ./binomial { Binomial, Place, radix }

// How far Stirling's formula is under ln(n!).
fn stirling_error(n: F64) -> F64 {
  if n > 100.0 { return 1.0 / (12.0 * n) - 1.0 / (360.0 * n * n * n) }
  (n + 1.0).ln_gamma() - (n + 0.5) * n.ln() + n - 0.5 * tau.ln()
}

fn deviance(count: F64, mean: F64) -> F64 {
  count * ((count - mean) / mean).log1p() - (count - mean)
}

// Loader's form, which stays accurate for millions of people.
fn chance_of(people: Int, successes: Int, chance: F64) -> F64 {
  if people == 0 or chance == 0.0 { return F64(Int(successes == 0)) }
  if chance == 1.0 { return F64(Int(successes == people)) }

  (n, k) = (F64(people), F64(successes))
  if successes == 0 { return (n * (-chance).log1p()).exp() }
  if successes == people { return (n * chance.ln()).exp() }

  errors = stirling_error(n) - stirling_error(k) - stirling_error(n - k)
  (errors - deviance(k, n * chance) - deviance(n - k, n * (1.0 - chance))).exp()
    * (n / (tau * k * (n - k))).sqrt()
}

// How many of the 2^32 random numbers lead to each column of a digit's table.
fn weights(place: Place, digit: Int) -> List<Int> {
  width = 1 << place.column_bits
  var found = List.filled(width, 0)
  for column in 0..width {
    cell = Int(place.cells[digit * width + column])
    found[column] += cell / width
    found[cell % width] += (1 << 32) / width - cell / width
  }

  found
}

// Each table holds the textbook's chances, and no count above its people.
pub fn expect_chances_in(place: Place, unit: Int, chance: F64) {
  for digit in 0..place.digits() {
    people = digit * unit
    for column, weight in weights(place, digit) {
      count = place.lowest[digit] + column
      if count > people {
        expect weight == 0
      } else {
        expect (F64(weight) / 2.0.powi(32) - chance_of(people, count, chance)).abs() < 4e-10
      }
    }
  }
}

pub fn expect_chances(tables: Binomial, chance: F64) {
  for at, place in tables.places { expect_chances_in(place, radix.pow(at), chance) }
}
