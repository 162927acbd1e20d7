// Draws the long tail of sizes that hardly anyone gives, among fewer than 16 donors.
//
// Nearly all of these draws are 0. So a sieve first looks at each lane's random number just closely
// enough to rule most of them out. Each draw that's left is then made for one trial, with a lane
// for each of its books.
import masks
import ./bank { Floats, Till, Totals }
import ./binomial { Place, positions_per_draw, radix }
import ./noise { ByteRow, Keys, RandomBytes, Row, lanes }
import ./pages { Amount }
import ./policy { Book, books, routes }
import ./sheets { ByteCrowds }

// `cells` is the last place's tables, by column and then digit, with a narrow table repeated.
// `bounds` is in the same order. A draw among that many donors or fewer is 0 unless the top byte of
// its random number is below the bound, or the bound is 255.
type RareSize { cells: [[u32; radix]; radix], bounds: [[u8; 128]; 2] }

// The sizes are in the order that they're drawn.
pub type Tail { sizes: List<RareSize>, details: List<Details> }

data Details { column_mask: u32, cents: F64 }

// A tail can only have sizes whose tables all start at a count of 0.
pub fn can_take(place: Place) -> Bool { place.lowest.all(count => count == 0) }

fn RareSize.new(place: Place) -> RareSize {
  width = 1 << place.column_bits
  var size = RareSize { cells: [[0; radix]; radix], bounds: [[0; 128]; 2] }
  for low_bits in 0..radix {
    column = low_bits % width
    var bound = 0
    for digit in 0..place.digits() {
      cell = Int(place.cells[digit * width + column])
      if cell % width != 0 { bound = 255 }
      if column != 0 { bound = max(bound, min(cell.ceil_div(1 << 24), 255)) }
      size.cells[low_bits][digit] = u32(cell)
      size.bounds[low_bits / 8][low_bits % 8 * radix + digit] = u8(bound)
    }
  }

  size
}

// `place_at` gives the last place of a size's tables.
pub fn Tail.new(count: Size, amount_at: fn(Size) -> Amount, place_at: fn(Size) -> Place) -> Tail {
  Tail {
    sizes: List.filled_by(count, at => RareSize(place_at(at))),
    details: List.filled_by(count, at => Details {
      column_mask: u32((1 << place_at(at).column_bits) - 1),
      cents: F64(amount_at(at).units),
    }),
  }
}

// A bit for each lane in which a draw among `most` donors or fewer may be above 0.
inline fn RareSize.sieve(self, row: Row, most: ByteRow) -> u64 {
  random = RandomBytes.of(row)
  var index: ByteRow = [0; lanes]
  for k in 0..lanes { index[k] = (random.low[k] <<% 4) | most[k] }
  bound = sheets.pick(@bounds[0], @bounds[1], index, random.low, 8)
  masks.bitmask_x64(k => min(random.top[k], 254) < bound[k])
}

// How many sizes are sieved at once, two at a time. The sieve goes by the donors that were left
// before them all.
const stretch = 32

// A loop over a size's few lanes would usually be mispredicted, so this many entries are always
// written. Those past the last lane aren't counted.
const always_listed = 4

// Adds the lanes that were found to the first `count` draws, each as `lanes * size + lane`, and
// returns the new count.
inline fn list(edit draws: [u16], count: Size, size: Size, found: u64) -> Size {
  var left = found, at = count
  loop {
    edit entries = draws[at..at + always_listed]
    for step in 0..always_listed {
      entries[step] = u16(lanes * size + masks.first_set_bit(left))
      left = masks.clear_first_set_bit(left)
    }

    if left == 0 { break }
    at += always_listed
  }

  count + found.count_ones()
}

inline fn randoms_for_two(keys: Keys, position: Size, size: Size) -> [Row; 2] {
  here = position + size * positions_per_draw
  keys.at_each([here, here + positions_per_draw])
}

// A number for each of one trial's books, padded to fill a vector.
const padded_books = 8

spec fn are_among(few: ByteCrowds, many: ByteCrowds) -> Bool {
  every route in 0..routes {
    every k in 0..lanes { few[route][k] <= many[route][k] }
  }
}

// No book has more donors left in a lane than its route has.
spec fn none_above(rest: [u8; lanes * padded_books], donors: ByteCrowds) -> Bool {
  every k in 0..lanes {
    every at in 0..books { rest[padded_books * k + at] <= donors[Book.all[at].route][k] }
  }
}

// Draws the sizes from `first` on, takes their donors from `donors`, and adds their gifts to
// `totals`. The first size of all has its random numbers at `position`.
pub simd fn Tail.give(
  self,
  first: Size,
  edit donors: ByteCrowds,
  keys: Keys,
  position: Size,
  till: Till,
  edit totals: [Totals; books],
) {
  claim are_among(donors, old donors) and bank.have_same_pending(totals, old totals)

  var caps = [F64.infinity(); padded_books], rest = [u8(0); lanes * padded_books]
  for at, book in Book.all {
    if book.counting is :capped { caps[at] = F64(till.cap.units) }
  }

  for k in 0..lanes {
    for at in 0..books { rest[padded_books * k + at] = donors[Book.all[at].route][k] }
  }

  var raised = [0.0; lanes * padded_books], squares = [0.0; lanes * padded_books]
  var randoms = [u32(0); stretch * lanes], draws = [u16(0); stretch * lanes + always_listed]

  // As among the common sizes, the random numbers are worked out one turn early.
  var next = randoms_for_two(keys, position, first)
  for start in first..@sizes.size by stretch {
    invariant none_above(rest, old donors) and are_among(donors, old donors)

    sizes = @sizes[start..min(start + stretch, @sizes.size)]
    details = @details[start..start + sizes.size]
    most = sheets.most_in_lane(donors)
    var count: Size = 0
    for at in 0..sizes.size by 2 {
      rows = next
      next = randoms_for_two(keys, position, start + at + 2)
      for step in 0..2 {
        if at + step == sizes.size { break }
        for k in 0..lanes { randoms[(at + step) * lanes + k] = rows[step][k] }
        count = list(edit draws, count, at + step, sizes[at + step].sieve(rows[step], most))
      }
    }

    for draw in draws[..count] {
      (at, lane, random) = (Int(draw) / lanes, Int(draw) % lanes * padded_books, randoms[Int(draw)])
      (cells, mask) = (sizes[at].cells[Int(random % radix)], details[at].column_mask)
      var given = [i32(0); padded_books]
      for b in 0..padded_books {
        cell = cells[Int(rest[lane + b] & 15)]
        given[b] = i32((if (random | mask) < (cell & ~mask) { random } else { cell }) & mask & 15)
      }

      for b in 0..padded_books { rest[lane + b] -= u8(given[b]) }
      cents = details[at].cents
      for b in 0..padded_books {
        price = if caps[b] < cents { caps[b] } else { cents }
        money = F64(given[b]) * price
        raised[lane + b] += money
        squares[lane + b] = money.mul_add(price, squares[lane + b])
      }
    }

    // Book 0 shares its route with book 1, so it has the same donors left and needn't be copied.
    for at in 1..books {
      for k in 0..lanes { donors[Book.all[at].route][k] = rest[padded_books * k + at] }
    }
  }

  for at in 0..books {
    var book_raised: Floats = [0.0; lanes], book_squares: Floats = [0.0; lanes]
    for k in 0..lanes { book_raised[k] = raised[padded_books * k + at] }
    for k in 0..lanes { book_squares[k] = squares[padded_books * k + at] }
    totals[at].add_sums(till.side, book_raised, book_squares)
  }
}
