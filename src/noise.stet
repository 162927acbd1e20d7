// Random numbers that are worked out from a trial's key and a position, with no state in between.
// So a trial gets the same numbers whichever lane or core runs it, and whatever its neighbors skip.
part proofs/noise

// How many trials run side by side, which is how many bytes an AVX-512 vector has.
pub const lanes = 64

// One number for each lane.
pub type Row = [u32; lanes]
pub type ByteRow = [u8; lanes]

// The keys of one trial in each lane, cut in halves because vectors multiply 32 bits fastest. The
// low halves are already folded.
pub type Keys { low: Row, high: Row }

// SplitMix64's finalizer. Each step can be undone, so different inputs give different outputs.
fn mix64(x: u64) -> u64 {
  a = (x ^ (x >> 30)) *% 0xbf58_476d_1ce4_e5b9
  b = (a ^ (a >> 27)) *% 0x94d0_49bb_1331_11eb
  b ^ (b >> 31)
}

// Folding distributes over `^`, and folding twice gives the number back.
inline fn fold(x: u32) -> u32 { x ^ (x >> 16) }

// With a fold before it, this is a two-round hash with constants from Hash Prospector.
inline fn mix32(x: u32) -> u32 { stir(stir(x *% first_factor) *% second_factor) }

inline fn stir(x: u32) -> u32 { x ^ (x >> 15) }

const first_factor: u32 = 0x21f0_aaad
const second_factor: u32 = 0x735a_2d97

// Under one seed, no two trial numbers have the same key.
pub fn key(seed: u64, trial: Size) -> u64 {
  mix64(mix64(seed) +% (u64(trial) + 1) *% 0x9e37_79b9_7f4a_7c15)
}

pub proof fn trials_share_no_key(seed: u64, one: Size, other: Size) {
  claim if one != other { key(seed, one) != key(seed, other) }

  mixing_loses_nothing(
    mix64(seed) +% (u64(one) + 1) *% 0x9e37_79b9_7f4a_7c15,
    mix64(seed) +% (u64(other) + 1) *% 0x9e37_79b9_7f4a_7c15,
  )

  // The golden ratio's factor is odd, so it has an inverse.
  can_undo(u64(one) + 1, 0x9e37_79b9_7f4a_7c15, 0xf1de_83e1_9937_733d)

  // The same inverse gives the other trial back, so equal keys would mean equal trials.
  can_undo(u64(other) + 1, 0x9e37_79b9_7f4a_7c15, 0xf1de_83e1_9937_733d)
}

// The keys of the trials from `first` on.
pub fn Keys.new(seed: u64, first: Size) -> Keys {
  claim every k in 0..lanes { result.key(k) == key(seed, first + k) }

  var keys = Keys { low: [0; lanes], high: [0; lanes] }
  for k in 0..lanes {
    whole = key(seed, first + k)
    keys.low[k] = fold(u32.wrap(whole))
    keys.high[k] = u32(whole >> 32)
  }

  keys
}

// Does `mix32` a step at a time, so that the processor always has several vectors to work on.
inline fn mix_rows<n>(edit rows: [Row; n]) {
  for factor in [first_factor, second_factor] {
    for at in 0..n {
      for k in 0..lanes { rows[at][k] = rows[at][k] *% factor }
    }

    for at in 0..n {
      for k in 0..lanes { rows[at][k] = stir(rows[at][k]) }
    }
  }
}

// Each lane's random numbers at these positions.
pub inline fn Keys.at_each<n>(self, positions: [Size; n]) -> [Row; n] {
  var rows: [Row; n] = [[0; lanes]; n]
  for at in 0..n {
    salt = fold(u32.wrap(mix64(u64(positions[at]))))
    for k in 0..lanes { rows[at][k] = @low[k] ^ salt }
  }

  mix_rows(edit rows)
  for at in 0..n {
    salt = u32(mix64(u64(positions[at])) >> 32)
    for k in 0..lanes { rows[at][k] = fold(rows[at][k] +% (@high[k] ^ salt)) }
  }

  mix_rows(edit rows)
  rows
}

pub inline fn Keys.at(self, position: Size) -> Row { @at_each([position])[0] }

pub fn Keys.key(self, k: Size) -> u64 { (u64(@high[k]) << 32) | u64(fold(@low[k])) }

// Each lane's four bytes, lowest first. Picking from these takes fewer instructions than shifts.
pub inline fn bytes_of(row: Row) -> [u8; 4 * lanes] {
  claim every k in 0..lanes {
    row[k]
      == result[4 * k]
        + 256 * (result[4 * k + 1] + 256 * (result[4 * k + 2] + 256 * result[4 * k + 3]))
  }

  var bytes = [u8(0); 4 * lanes]
  for k in 0..lanes { bytes.store_le32(4 * k, row[k]) }
  bytes
}

// The four bytes of each lane's random number, from the highest down.
pub data RandomBytes { top: ByteRow, second: ByteRow, third: ByteRow, low: ByteRow }

pub inline fn Keys.bytes_at(self, position: Size) -> RandomBytes { RandomBytes.of(@at(position)) }

pub inline fn Keys.bytes_at_both(self, one: Size, other: Size) -> (RandomBytes, RandomBytes) {
  rows = @at_each([one, other])
  (RandomBytes.of(rows[0]), RandomBytes.of(rows[1]))
}

pub inline fn RandomBytes.of(row: Row) -> RandomBytes {
  bytes = bytes_of(row)
  var random = RandomBytes {
    top: [0; lanes],
    second: [0; lanes],
    third: [0; lanes],
    low: [0; lanes],
  }

  for k in 0..lanes { random.top[k] = bytes[4 * k + 3] }
  for k in 0..lanes { random.second[k] = bytes[4 * k + 2] }
  for k in 0..lanes { random.third[k] = bytes[4 * k + 1] }
  for k in 0..lanes { random.low[k] = bytes[4 * k] }
  random
}

// One trial's random number at this position.
pub fn at(trial_key: u64, position: Size) -> u32 {
  salted = trial_key ^ mix64(u64(position))
  mix32(fold(mix32(fold(u32.wrap(salted))) +% u32(salted >> 32)))
}
