// Random numbers that are worked out from a trial's key and a position, with no state in between.
// So a trial gets the same numbers whichever lane or core runs it, and whatever its neighbors skip.

// How many trials run side by side, which is how many bytes an AVX-512 vector has.
pub const lanes = 64

// One number for each lane.
pub type Row = [u32; lanes]

// The keys of one trial in each lane, cut in halves because vectors multiply 32 bits fastest.
pub data Keys { low: Row, high: Row }

// SplitMix64's finalizer. Each step can be undone, so different inputs give different outputs.
fn mix64(x: u64) -> u64 {
  a = (x ^ (x >> 30)) *% 0xbf58_476d_1ce4_e5b9
  b = (a ^ (a >> 27)) *% 0x94d0_49bb_1331_11eb
  b ^ (b >> 31)
}

// A two-round hash with constants from Hash Prospector.
inline fn mix32(x: u32) -> u32 {
  a = (x ^ (x >> 16)) *% 0x21f0_aaad
  b = (a ^ (a >> 15)) *% 0x735a_2d97
  b ^ (b >> 15)
}

// Under one seed, no two trial numbers have the same key.
pub fn key(seed: u64, trial: Size) -> u64 {
  mix64(mix64(seed) +% (u64(trial) + 1) *% 0x9e37_79b9_7f4a_7c15)
}

// The keys of the trials from `first` on.
pub fn Keys.new(seed: u64, first: Size) -> Keys {
  var keys = Keys { low: [0; lanes], high: [0; lanes] }
  for k in 0..lanes {
    whole = key(seed, first + k)
    keys.low[k] = u32.wrap(whole)
    keys.high[k] = u32(whole >> 32)
  }

  keys
}

// Each lane's random number at this position.
pub inline fn Keys.at(self, position: Size) -> Row {
  salt = mix64(u64(position))
  var row: Row = [0; lanes]
  for k in 0..lanes {
    row[k] = mix32(mix32(@low[k] ^ u32.wrap(salt)) +% (@high[k] ^ u32(salt >> 32)))
  }

  row
}

// One trial's random number at this position.
pub fn at(trial_key: u64, position: Size) -> u32 {
  salted = trial_key ^ mix64(u64(position))
  mix32(mix32(u32.wrap(salted)) +% u32(salted >> 32))
}
