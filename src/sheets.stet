// Makes binomial.stet's draws with one byte for each lane, so that a vector holds all 64 lanes.
//
// A gather for 16 lanes takes as long as 35 shuffles, and a shuffle looks 64 lanes up in 128 bytes.
// So the alias tables are copied to sheets of 128 cells. A sheet keeps only the top 16 bits of each
// cell, which decide all but one lookup in 65,536. The lanes that are left in doubt are drawn from
// the tables.
import masks
import ./binomial { Binomial, Crowds, Place, radix }
import ./noise { ByteRow, Keys, RandomBytes, lanes }
import ./policy { routes }

// A count below 256 for each route, in each lane.
pub type ByteCrowds = [ByteRow; routes]

// Counts below 65,536.
pub data ShortCrowds { low: ByteCrowds, high: ByteCrowds }

pub const nobody: ByteCrowds = [[0; lanes]; routes]

pub inline fn ShortCrowds.zero() -> ShortCrowds {
  ShortCrowds { low: [[0; lanes]; routes], high: [[0; lanes]; routes] }
}

pub inline fn ShortCrowds.of(people: Crowds) -> ShortCrowds {
  claim every route in 0..routes {
    every k in 0..lanes { result.at(route, k) == people[route][k] % 65_536 }
  }

  var short = ShortCrowds.zero()
  for route in 0..routes {
    bytes = noise.bytes_of(people[route])
    for k in 0..lanes { short.low[route][k] = bytes[4 * k] }
    for k in 0..lanes { short.high[route][k] = bytes[4 * k + 1] }
  }

  short
}

pub inline fn ShortCrowds.at(self, route: policy.Route, k: masks.Lane64) -> u32 {
  u32(@high[route][k]) * 256 + u32(@low[route][k])
}

pub inline fn ShortCrowds.widened(self) -> Crowds {
  claim every route in 0..routes {
    every k in 0..lanes { result[route][k] == @at(route, k) }
  }

  var people: Crowds = [[0; lanes]; routes]
  for route in 0..routes {
    for k in 0..lanes { people[route][k] = @at(route, k) }
  }

  people
}

pub inline fn ShortCrowds.fit_in_bytes(self) -> Bool { at_least(most_in_lane(@high), 1) == 0 }

// A lane's low byte wraps when it carries to its high one.
inline fn ShortCrowds.add(edit self, route: policy.Route, low: ByteRow, high: ByteRow) {
  claim every k in 0..lanes {
    @at(route, k) == (old self).at(route, k) + high[k] * 256 + low[k]
  }

  for k in 0..lanes {
    @low[route][k] = @low[route][k] +% low[k]
    carry: u8 = if @low[route][k] < low[k] { 1 } else { 0 }
    @high[route][k] += high[k] + carry
  }
}

// Takes away counts that are no larger. A lane's low byte wraps when it borrows from its high one.
pub inline fn ShortCrowds.subtract(edit self, other: ShortCrowds) {
  claim every route in 0..routes {
    every k in 0..lanes {
      @at(route, k) == (old self).at(route, k) - other.at(route, k)
    }
  }

  for route in 0..routes {
    for k in 0..lanes {
      borrow: u8 = if @low[route][k] < other.low[route][k] { 1 } else { 0 }
      @high[route][k] -= other.high[route][k] + borrow
      @low[route][k] = @low[route][k] -% other.low[route][k]
    }
  }
}

spec fn none_above(counts: ByteCrowds, most: Int) -> Bool {
  every route in 0..routes {
    every k in 0..lanes { counts[route][k] <= most }
  }
}

// The most that each lane has on any route.
pub inline fn most_in_lane(counts: ByteCrowds) -> ByteRow {
  var most = counts[0]
  for route in 1..routes {
    for k in 0..lanes { most[k] = max(most[k], counts[route][k]) }
  }

  most
}

// A bit for each lane.
pub inline fn at_least(row: ByteRow, floor: u8) -> u64 { masks.bitmask_x64(k => row[k] >= floor) }

const sheet_cells = 128

// `top` and `second` are a cell's two highest bytes.
type Sheet { top: [u8; sheet_cells], second: [u8; sheet_cells], alias: [u8; sheet_cells] }

// A lookup of this cell gives at most `most`. `own` is what it gives if it keeps its column, which
// it never does if both of its top bytes are 0.
fn Sheet.gives_at_most(self, at: Size, own: Int, most: Int) -> Bool {
  at < sheet_cells and @alias[at] <= most and (own <= most or (@top[at] == 0 and @second[at] == 0))
}

// `cell_at` names a digit and a column for each of the sheet's cells. A narrow table is repeated.
// Each alias is stored with its digit's `shift` added.
fn Sheet.new(place: Place, cell_at: fn(Int) -> (Int, Int), shift: fn(Int) -> Int) -> Sheet {
  width = 1 << place.column_bits
  var sheet = Sheet { top: [0; sheet_cells], second: [0; sheet_cells], alias: [0; sheet_cells] }
  for at in 0..sheet_cells {
    (digit, column) = cell_at(at)
    if digit >= place.digits() { continue }
    cell = place.cells[digit * width + (column & (width - 1))]
    sheet.top[at] = u8(cell >> 24)
    sheet.second[at] = u8.wrap(cell >> 16)
    sheet.alias[at] = u8((Int(cell) & (width - 1)) + shift(digit))
  }

  sheet
}

// A cell for each lane.
data Cells { top: ByteRow, second: ByteRow, alias: ByteRow }

spec fn Cells.are_from(self, k: masks.Lane64, sheet: Sheet, index: u8) -> Bool {
  at = Int(index & 127)
  @top[k] == sheet.top[at] and @second[k] == sheet.second[at] and @alias[k] == sheet.alias[at]
}

inline fn Sheet.look_up(self, index: ByteRow) -> Cells {
  claim every k in 0..lanes { result.are_from(k, self, index[k]) }

  var cells = Cells { top: [0; lanes], second: [0; lanes], alias: [0; lanes] }
  Sheet { top, second, alias } = self
  for k in 0..lanes { cells.top[k] = top[Int(index[k] & 127)] }
  for k in 0..lanes { cells.second[k] = second[Int(index[k] & 127)] }
  for k in 0..lanes { cells.alias[k] = alias[Int(index[k] & 127)] }
  cells
}

// Takes `other` in the lanes where `bits` has `bit` set.
inline fn Cells.or_else(self, other: Cells, bits: ByteRow, bit: u8) -> Cells {
  var cells = self
  for k in 0..lanes {
    is_set = (bits[k] & bit) != 0
    cells.top[k] = if is_set { other.top[k] } else { @top[k] }
    cells.second[k] = if is_set { other.second[k] } else { @second[k] }
    cells.alias[k] = if is_set { other.alias[k] } else { @alias[k] }
  }

  cells
}

// Each half of the lanes has its index replaced by what it finds. The two tests are worded so that
// the compiler doesn't see that they're opposites, which would cost a copy and a blend.
pub inline fn pick(
  one: [u8; sheet_cells],
  other: [u8; sheet_cells],
  index: ByteRow,
  bits: ByteRow,
  bit: u8,
) -> ByteRow {
  var found = index
  for k in 0..lanes {
    found[k] = if (bits[k] & bit) == 0 { one[Int(found[k] & 127)] } else { found[k] }
  }

  for k in 0..lanes {
    found[k] = if (bits[k] & bit) >= bit { other[Int(found[k] & 127)] } else { found[k] }
  }

  found
}

// Uses the second sheet in the lanes where `bits` has `bit` set, and the first in the others.
inline fn look_up_two(sheets: [Sheet], index: ByteRow, bits: ByteRow, bit: u8) -> Cells {
  claim every k in 0..lanes {
    if bit == 8 {
      result.are_from(k, sheets[if (bits[k] & 8) == 0 { 0 } else { 1 }], index[k])
    }
  }

  Cells {
    top: pick(sheets[0].top, sheets[1].top, index, bits, bit),
    second: pick(sheets[0].second, sheets[1].second, index, bits, bit),
    alias: pick(sheets[0].alias, sheets[1].alias, index, bits, bit),
  }
}

// Gives `own` where a lane keeps its column, and its alias elsewhere. If the two top bytes don't
// say which, the lane's bit is set in `doubts`.
inline fn Cells.choose(self, random: RandomBytes, own: ByteRow, edit doubts: u64) -> ByteRow {
  claim every k in 0..lanes {
    result[k] == @alias[k] or (result[k] == own[k] and (@top[k] != 0 or @second[k] != 0))
  }

  var drawn: ByteRow = [0; lanes], bar: ByteRow = [0; lanes], chosen: ByteRow = [0; lanes]
  for k in 0..lanes {
    is_level = random.top[k] == @top[k]
    drawn[k] = if is_level { random.second[k] } else { random.top[k] }
    bar[k] = if is_level { @second[k] } else { @top[k] }
  }

  doubts |= masks.bitmask_x64(k => drawn[k] == bar[k])
  for k in 0..lanes {
    chosen[k] = if drawn[k] < bar[k] { own[k] } else { @alias[k] }
  }

  chosen
}

// The last digit stands for at most 15 people, so its tables have at most 16 columns. A sheet holds
// eight columns of every digit, and each route looks its own digit up. No cell gives more than 15.
type Units { sheets: [Sheet; 2], column_mask: u8, lowest: [u8; radix], starts_at_zero: Bool }
  where column_mask < radix and every at in 0..sheet_cells {
    most = radix - 1 - Int(lowest[at % radix])
    sheets[0].gives_at_most(at, u8(at / radix) & column_mask, most)
      and sheets[1].gives_at_most(at, u8(8 + at / radix) & column_mask, most)
  }

fn Units.new(place: Place) -> Units {
  var lowest = [u8(0); radix]
  for digit in 0..radix { lowest[digit] = u8(place.lowest[digit]) }
  Units {
    sheets: [
      Sheet(place, at => (at % radix, at / radix), _ => 0),
      Sheet(place, at => (at % radix, 8 + at / radix), _ => 0),
    ],
    column_mask: u8((1 << place.column_bits) - 1),
    lowest,
    starts_at_zero: lowest.all(count => count == 0),
  }
}

spec fn Units.leaves_room(self, columns: ByteRow, people: ByteRow) -> Bool {
  every k in 0..lanes { columns[k] + @lowest[Int(people[k] & 15)] < radix }
}

inline fn Units.draw(
  self,
  people: ByteCrowds,
  random: RandomBytes,
  edit counts: ByteCrowds,
  edit doubts: u64,
) {
  claim none_above(counts, radix - 1)

  var column: ByteRow = [0; lanes], index: ByteCrowds = [[0; lanes]; routes]
  for k in 0..lanes { column[k] = random.low[k] & @column_mask }
  for route in 0..routes {
    for k in 0..lanes {
      index[route][k] = (random.low[k] <<% 4) | (people[route][k] & 15)
    }
  }

  prove every route in 0..routes {
    every k in 0..lanes {
      at = Int(index[route][k] & 127)
      at % radix == people[route][k] & 15 and at / radix == random.low[k] & 7
    }
  }

  prove every k in 0..lanes {
    column[k]
      == (if @column_mask < 8 or (random.low[k] & 8) == 0 {
        random.low[k] & 7
      } else {
        8 + (random.low[k] & 7)
      }) & @column_mask
  }

  if @column_mask < 8 {
    for route in 0..routes {
      invariant every done in 0..route { @leaves_room(counts[done], people[done]) }

      counts[route] = @sheets[0].look_up(index[route]).choose(random, column, edit doubts)
    }
  } else {
    for route in 0..routes {
      invariant every done in 0..route { @leaves_room(counts[done], people[done]) }

      cells = look_up_two(@sheets[..], index[route], random.low, 8)
      counts[route] = cells.choose(random, column, edit doubts)
    }
  }

  if not @starts_at_zero {
    lowest = @lowest
    spec columns = counts
    for route in 0..routes {
      invariant every done in 0..route {
        every k in 0..lanes { counts[done][k] < radix }
      }

      invariant every later in route..routes { counts[later] == columns[later] }

      for k in 0..lanes { counts[route][k] += lowest[Int(people[route][k] & 15)] }
    }
  }
}

// The next digit stands for at most 240 people, so a table fits on one sheet. The routes share a
// random number, so each digit is looked up once, and each route then picks its own. No cell
// gives more than 240.
type Sixteens { sheets: List<Sheet>, column_mask: u8, lowest: [u8; radix] }
  where column_mask < sheet_cells and sheets.size < radix and every digit in 1..sheets.size + 1 {
    every at in 0..sheet_cells {
      sheets[digit - 1].gives_at_most(at, Int(u8(at) & column_mask) + lowest[digit], most_sixteens)
    }
  }

const most_sixteens = radix * (radix - 1)

fn Sixteens.new(place: Place?) -> Sixteens {
  var sheets = List<Sheet>(), lowest = [u8(0); radix]
  some(tables) = place else return Sixteens { sheets, column_mask: 0, lowest }
  if tables.column_bits > 7 {
    panic("the likely counts among 240 people span less than 128")
  }

  sheets.reserve(tables.digits() - 1)
  for digit in 1..tables.digits() {
    sheets.push(Sheet(tables, at => (digit, at), _ => tables.lowest[digit]))
    lowest[digit] = u8(tables.lowest[digit])
  }

  Sixteens { sheets, column_mask: u8((1 << tables.column_bits) - 1), lowest }
}

// Adds its draws to `counts`. The sheets start at digit 1, since 0 always draws 0.
inline fn Sixteens.draw(
  self,
  people: ByteCrowds,
  random: RandomBytes,
  edit counts: ByteCrowds,
  edit doubts: u64,
) {
  proved require none_above(counts, radix - 1)
  claim every route in 0..routes {
    every k in 0..lanes {
      0 <= counts[route][k] - old counts[route][k] <= most_sixteens
    }
  }

  most = most_in_lane(people)
  var picks: ByteCrowds = [[0; lanes]; routes], below: ByteRow = [radix - 1; lanes], at: Size = 0
  loop {
    invariant none_above(picks, most_sixteens)

    reached = masks.bitmask_x64(k => most[k] > below[k])
    if reached == 0 { break }
    if at >= @sheets.size {
      doubts |= reached
      break
    }

    // In a column past the end of its table, the sum can wrap, but such a column is never kept.
    var own: ByteRow = [0; lanes]
    lowest = @lowest[at + 1]
    for k in 0..lanes { own[k] = (random.low[k] & @column_mask) +% lowest }
    drawn = @sheets[at].look_up(random.low).choose(random, own, edit doubts)
    prove every k in 0..lanes { drawn[k] <= most_sixteens }
    for route in 0..routes {
      for k in 0..lanes {
        picks[route][k] = if people[route][k] > below[k] { drawn[k] } else { picks[route][k] }
      }
    }

    for k in 0..lanes { below[k] += radix }
    at += 1
  }

  add_bytes(edit counts, picks)
}

// A check for overflow here would slow every draw, so each caller has to prove that the sums fit.
inline fn add_bytes(edit counts: ByteCrowds, more: ByteCrowds) {
  proved require every route in 0..routes {
    every k in 0..lanes { counts[route][k] + more[route][k] < 256 }
  }

  claim every route in 0..routes {
    every k in 0..lanes { counts[route][k] == old counts[route][k] + more[route][k] }
  }

  for route in 0..routes {
    for k in 0..lanes { counts[route][k] = counts[route][k] +% more[route][k] }
  }
}

// A table for 256 people or more takes two sheets, or four. Its counts don't fit in a byte, but its
// aliases are all near its middle, so a sheet has how far each is above the lowest. `bases` has the
// two bytes of each digit's lowest alias, and then of each digit's lowest count.
type Upper { sheets: List<Sheet>, per_digit: Size, column_mask: u16, bases: [[u8; 2 * radix]; 2] }

// What a lookup gives for a lane that keeps its own column.
const own_column: u8 = 255

// If a place is too wide, it has no sheets, and every digit but 0 is left in doubt.
fn Upper.new(place: Place?) -> Upper {
  var upper = Upper { sheets: [], per_digit: 2, column_mask: 0, bases: [[0; 2 * radix]; 2] }
  some(tables) = place else return upper
  width = 1 << tables.column_bits
  if width > 4 * sheet_cells { return upper }

  upper.column_mask = u16(width - 1)
  upper.per_digit = max(width / sheet_cells, 2)
  upper.sheets.reserve((tables.digits() - 1) * upper.per_digit)
  for digit in 1..tables.digits() {
    aliases = tables.cells[digit * width..(digit + 1) * width].map(cell => Int(cell) & (width - 1))
    (first, last) = (aliases.min() else 0, aliases.max() else 0)
    if last - first >= own_column { break }

    for part in 0..upper.per_digit {
      upper.sheets.push(Sheet(tables, at => (digit, part * sheet_cells + at), _ => -first))
    }

    for (at, base) in [
      (digit, tables.lowest[digit] + first),
      (radix + digit, tables.lowest[digit]),
    ] {
      upper.bases[0][at] = u8(base % 256)
      upper.bases[1][at] = u8(base / 256)
    }
  }

  upper
}

// Adds the draws for these digits to `counts`.
inline fn Upper.draw(
  self,
  digits: ByteCrowds,
  random: RandomBytes,
  edit counts: ShortCrowds,
  edit doubts: u64,
) {
  most = most_in_lane(digits)
  var picks: ByteCrowds = [[0; lanes]; routes], digit: u8 = 1, first: Size = 0
  while at_least(most, digit) != 0 {
    if first + @per_digit > @sheets.size {
      doubts |= at_least(most, digit)
      break
    }

    var cells = look_up_two(@sheets[first..], random.low, random.low, 128)
    if @per_digit == 4 {
      later = look_up_two(@sheets[first + 2..], random.low, random.low, 128)
      cells = cells.or_else(later, random.third, 1)
    }

    drawn = cells.choose(random, [own_column; lanes], edit doubts)
    for route in 0..routes {
      for k in 0..lanes {
        picks[route][k] = if digits[route][k] == digit { drawn[k] } else { picks[route][k] }
      }
    }

    digit += 1
    first += @per_digit
  }

  (low_mask, high_mask) = (u8.wrap(@column_mask), u8(@column_mask >> 8))
  (low_bases, high_bases) = (@bases[0], @bases[1])
  for route in 0..routes {
    var base: ByteRow = [0; lanes], low: ByteRow = [0; lanes], high: ByteRow = [0; lanes]
    for k in 0..lanes {
      is_own = picks[route][k] == own_column
      base[k] = if is_own { digits[route][k] | radix } else { digits[route][k] }
      low[k] = if is_own { random.low[k] & low_mask } else { picks[route][k] }
      high[k] = if is_own { random.third[k] & high_mask } else { 0 }
    }

    counts.add(route, low, high)
    for k in 0..lanes { low[k] = low_bases[Int(base[k] & 31)] }
    for k in 0..lanes { high[k] = high_bases[Int(base[k] & 31)] }
    counts.add(route, low, high)
  }
}

pub type Sheets { units: Units, sixteens: Sixteens, uppers: [Upper; 2] }

pub fn Sheets.new(tables: Binomial) -> Sheets {
  (units, sixteens) = (Units(tables.places[0]), Sixteens(tables.places.get(1)))
  uppers = [Upper(tables.places.get(2)), Upper(tables.places.get(3))]
  Sheets { units, sixteens, uppers }
}

// With more lanes in doubt than this, it's quicker to draw them all again by gathers.
const most_drawn_singly = 4

// Draws the lanes that are in doubt from the tables.
simd fn draw_doubtful_lanes(
  tables: Binomial,
  people: ShortCrowds,
  keys: Keys,
  position: Size,
  doubts: u64,
  edit counts: ShortCrowds,
) {
  if doubts.count_ones() > most_drawn_singly {
    counts = ShortCrowds.of(tables.draw_rows(people.widened(), keys, position))
    return
  }

  var left = doubts
  while left != 0 {
    k = masks.first_set_bit(left)
    left = masks.clear_first_set_bit(left)
    for route in 0..routes {
      count = tables.draw(people.at(route, k), keys.key(k), position)
      counts.low[route][k] = u8(count % 256)
      counts.high[route][k] = u8(count / 256)
    }
  }
}

// Draws among fewer than 256 people, given the random numbers at the draw's first two positions.
// The lanes that are returned are in doubt, and `counts` has what `tables.draw_rows` would for the
// others.
pub inline fn Sheets.draw_bytes(
  self,
  people: ByteCrowds,
  units: RandomBytes,
  sixteens: RandomBytes,
  edit counts: ByteCrowds,
) -> u64 {
  var doubts: u64 = 0
  @units.draw(people, units, edit counts, edit doubts)
  @sixteens.draw(people, sixteens, edit counts, edit doubts)
  doubts
}

// Gives what `tables.draw_rows` would, if those are the tables that the sheets were made from.
pub simd fn Sheets.draw_shorts(
  self,
  tables: Binomial,
  people: ShortCrowds,
  keys: Keys,
  position: Size,
  edit counts: ShortCrowds,
) {
  (units, sixteens) = keys.bytes_at_both(position, position + 1)
  (third, fourth) = keys.bytes_at_both(position + 2, position + 3)
  var drawn = ShortCrowds.zero()
  var doubts = @draw_bytes(people.low, units, sixteens, edit drawn.low)
  var digits: ByteCrowds = [[0; lanes]; routes]
  for route in 0..routes {
    for k in 0..lanes { digits[route][k] = people.high[route][k] & 15 }
  }

  @uppers[0].draw(digits, third, edit drawn, edit doubts)
  if at_least(most_in_lane(people.high), radix) != 0 {
    for route in 0..routes {
      for k in 0..lanes { digits[route][k] = people.high[route][k] >> 4 }
    }

    @uppers[1].draw(digits, fourth, edit drawn, edit doubts)
  }

  for route in 0..routes {
    (counts.low[route], counts.high[route]) = (drawn.low[route], drawn.high[route])
  }

  if doubts != 0 {
    draw_doubtful_lanes(tables, people, keys, position, doubts, edit counts)
  }
}
