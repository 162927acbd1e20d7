// Draws how many of n people do something, where each does it with the same chance and n differs
// from lane to lane.
//
// Successes add up, so a draw for 0x7d3 people is a draw for 0x700, plus one for 0xd0, plus one
// for 3. Each digit in each place has an alias table, which turns one random number into a count
// with one lookup. Nothing loops on a rejection, so lanes never wait for each other. Nor is there
// a bell-curve shortcut, which would be wrong for the rare huge gift.
part proofs/binomial

import cpu/simd
import ./noise { Keys, Row, lanes }
import ./policy { routes }

// A count of people for each route, in each lane.
pub type Crowds = [Row; routes]

const digit_bits = 4
pub const radix = 1 << digit_bits

// The most random numbers that one draw uses, which is how many digits a u32 has.
pub const positions_per_draw = 32.ceil_div(digit_bits)

// Chances in a table are whole numbers of 1 / certain, so a random u32 meets them exactly.
const certain = 1 << 32

// Counts that are this much less likely than the likeliest would round to no chance at all.
const negligible = 1e-12

type ColumnBits = Int where 0 <= it <= 20

// The tables for one place, end to end in order of digit, with `1 << column_bits` cells in each.
// A column stands for the count `lowest[digit] + column`. A cell's low bits name its alias, another
// column, and its high bits say how often its own column is kept.
pub type Place {
  pub readonly column_bits: ColumnBits,
  pub readonly lowest: [u32; radix],
  pub readonly cells: List<u32>,
}
  claim 1 <= (@cells.size >> @column_bits) <= radix
    and @cells.size == (@cells.size >> @column_bits) << @column_bits

pub fn Place.digits(self) -> Size { @cells.size >> @column_bits }

// There are tables for up to `ready` people, which is nearly always far fewer than `most`.
pub type Binomial {
  pub readonly chance: F64 where 0.0 <= it <= 1.0,
  most: u32,
  pub readonly ready: u32,
  pub readonly places: List<Place>,
}
  // Each digit of each number up to `ready` has its table.
  claim 1 <= @places.size <= positions_per_draw and @ready < 1 << (digit_bits * @places.size)
  claim every at, place in @places {
    place.digits() == min(radix, (@ready >> (digit_bits * at)) + 1)
  }

// The chances of `lowest` successes, of one more, and so on. They add up to `certain`.
data Spread { lowest: Int, weights: List<Int> }

fn spread(people: Int, chance: F64) -> Spread {
  if chance == 1.0 { return Spread { lowest: people, weights: [certain] } }

  // Going outward from the likeliest count by ratios, nothing underflows however many people.
  odds = chance / (1.0 - chance)
  likeliest = (F64(people) * chance).round().to_int() else panic("a chance is from 0 to 1")
  var heights: List<F64> = [1.0], lowest = likeliest, height = 1.0
  while lowest > 0 and height > negligible {
    height *= F64(lowest) / (F64(people - lowest + 1) * odds)
    heights.push(height)
    lowest -= 1
  }

  heights.reverse()
  var highest = likeliest
  height = 1.0
  while highest < people and height > negligible {
    height *= F64(people - highest) * odds / F64(highest + 1)
    heights.push(height)
    highest += 1
  }

  Spread { lowest, weights: whole_weights(heights) }
}

// Rounds the running total, and not each height, so that the weights add up to exactly `certain`.
fn whole_weights(heights: [F64]) -> List<Int> {
  var total = 0.0
  for height in heights { total += height }

  var weights = List<Int>(), so_far = 0.0, given = 0
  for height in heights {
    so_far += height
    due = (so_far / total * F64(certain)).round().to_int() else panic("heights are finite")
    weights.push(due - given)
    given = due
  }

  weights
}

// How many of the 2^32 random numbers lead to this column: those that keep it, and those that
// give up another column for it.
spec fn chances_of(cells: [u32], width: Int, column: Int) -> Int {
  opaque

  require width > 0

  range_list(0, cells.size).sum(at => leads_to(cells[at], at, width, column))
}

spec fn leads_to(cell: Int, at: Int, width: Int, column: Int) -> Int {
  require width > 0

  (if at == column { cell / width } else { 0 })
    + (if cell % width == column { certain / width - cell / width } else { 0 })
}

// Walker's alias method, in integers: each column that's short of its share is topped up from one
// that has too much.
fn alias_table(weights: [Int], column_bits: ColumnBits) -> List<u32> {
  proved require weights.size <= 1 << column_bits
  claim result.size == 1 << column_bits
  claim every column in 0..result.size {
    chances_of(result, result.size, column) == (weights.get(column) else 0)
  }

  width = 1 << column_bits
  share = certain / width
  var left = copy weights
  left.grow_to(width, 0)

  // A column that's exactly full stays its own alias.
  var cells = List.filled_by(width, column => u32(column))
  var short = List<Int>(), over = List<Int>()
  for column, weight in left {
    invariant every c: Int {
      short.count_of(c) == Int(0 <= c < column and left[c] < share)
    }

    invariant every c: Int { over.count_of(c) == Int(0 <= c < column and left[c] > share) }

    if weight < share { short.push(column) } else if weight > share { over.push(column) }
  }

  prove every c in 0..width { chances_of(cells, width, c) == share } by {
    own_aliases(cells, width, c)
  }

  while short.pop() is some(column) {
    invariant cells.size == width and left.size == width
    invariant every c: Int {
      short.count_of(c) == Int(0 <= c < width and cells[c] == c and left[c] < share)
    }

    invariant every c: Int {
      over.count_of(c) == Int(0 <= c < width and cells[c] == c and left[c] > share)
    }

    invariant every c in 0..width {
      chances_of(cells, width, c) + (if cells[c] == c { left[c] - share } else { 0 })
        == (weights.get(c) else 0)
    }

    spec earlier = cells
    donor = over.pop() else panic("the weights fill the columns exactly")
    prove 0 <= column < width and cells[column] == column and left[column] < share
    prove 0 <= donor < width and cells[donor] == donor and left[donor] > share
    cells[column] = u32(left[column] * width + donor)
    prove cells[column] / width == left[column]
      and cells[column] % width == donor
      and column % width == column
      and column / width == 0
    prove every c in 0..width {
      chances_of(cells, width, c)
        == chances_of(earlier, width, c)
          + (Int(c == donor) - Int(c == column)) * (share - left[column])
    } by {
      new_cell(cells, earlier, width, column, c)
    }

    left[donor] -= share - left[column]

    if left[donor] < share { short.push(donor) } else if left[donor] > share { over.push(donor) }
  }

  if not over.is_empty() { panic("the weights fill the columns exactly") }
  cells
}

// `unit` is how many people a 1 in this place stands for.
fn Place.new(unit: Int, chance: F64, most: u32, ready: u32) -> Place {
  proved require 1 <= unit and ready <= most
  claim result.digits() == min(radix, ready / unit + 1)

  // The top place never sees a digit above that of `most`, so those tables needn't widen it. The
  // width decides what a random number draws, so it mustn't depend on `ready`.
  spreads = List.filled_by(min(radix, most / unit + 1), digit => spread(digit * unit, chance))
  var column_bits: ColumnBits = 0
  while spreads.any(each => each.weights.size > 1 << column_bits) { column_bits += 1 }

  needed = spreads.first_items(ready / unit + 1)
  var lowest = [u32(0); radix], cells = List<u32>()
  cells.reserve(needed.size << column_bits)
  for digit, each in needed {
    invariant cells.size == digit << column_bits

    lowest[digit] = u32(each.lowest)
    cells.append(alias_table(each.weights, column_bits))
  }

  Place { column_bits, lowest, cells }
}

// Prepares for draws among up to `most` people. A draw among more than `ready` gives the same
// answer whatever `ready` is, but has to build its own tables first.
pub fn Binomial.new(chance: F64, most: u32, ready: u32) -> Binomial {
  require 0.0 <= chance <= 1.0, ready <= most

  // The last place always has all its digits.
  rounded = min(ready | (radix - 1), most)
  var places = List<Place>(), unit = 1
  while unit <= max(rounded, 1) {
    invariant places.size <= positions_per_draw and unit == 1 << (digit_bits * places.size)
    invariant every at, place in places {
      place.digits() == min(radix, (rounded >> (digit_bits * at)) + 1)
    }

    places.push(Place(unit, chance, most, rounded))
    unit *= radix
  }

  Binomial { chance, most, ready: rounded, places }
}

// One trial's draw, which defines what each lane of `draw_rows` gives.
pub fn Binomial.draw(self, people: u32, key: u64, position: Size) -> u32 {
  if people > @ready {
    return Binomial(@chance, @most, people).draw(people, key, position)
  }

  var successes: u32 = 0, rest = Int(people)
  for at, place in @places {
    digit = rest % radix
    rest /= radix
    width = 1 << place.column_bits
    random = Int(noise.at(key, position + at))
    cell = Int(place.cells[digit * width + random % width])
    column = if random / width < cell / width { random % width } else { cell % width }
    successes += place.lowest[digit] + u32(column)
  }

  successes
}

pub inline fn largest(people: Crowds) -> u32 {
  claim every route in 0..routes {
    every k in 0..lanes { people[route][k] <= result }
  }

  var most: u32 = 0
  for route in 0..routes {
    for k in 0..lanes { most = max(most, people[route][k]) }
  }

  most
}

// Draws for each route's people.
pub simd fn Binomial.draw_rows(self, people: Crowds, keys: Keys, position: Size) -> Crowds {
  simd.enable_gathers()
  var most = largest(people)
  if most > @ready {
    return Binomial(@chance, @most, most).draw_rows(people, keys, position)
  }

  var successes: Crowds = [[0; lanes]; routes], rest = people
  for at, place in @places {
    // A digit of 0 always draws 0, so skipping the places that no lane reaches changes nothing.
    if most == 0 { break }
    most >>= digit_bits
    random = keys.at(position + at)
    for route in 0..routes {
      place.draw_row(edit rest[route], random, edit successes[route])
    }
  }

  successes
}

// Takes the last digit off `rest`, and adds its draw to `successes`.
inline fn Place.draw_row(self, edit rest: Row, random: Row, edit successes: Row) {
  bits = @column_bits
  mask = (u32(1) << bits) - 1
  var index: Row = [0; lanes], cell: Row = [0; lanes]
  for k in 0..lanes {
    index[k] = ((rest[k] & (radix - 1)) << bits) | (random[k] & mask)
  }

  for k in 0..lanes { cell[k] = @cells[Int(index[k])] }
  for k in 0..lanes {
    chosen = if (random[k] | mask) < (cell[k] & ~mask) { random[k] } else { cell[k] }
    successes[k] += @lowest[Int(rest[k] & (radix - 1))] + (chosen & mask)
    rest[k] >>= digit_bits
  }
}
