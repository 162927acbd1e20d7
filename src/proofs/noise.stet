// Why different trials have different keys: each step in making one can be undone.
part of noise

proof fn can_undo(x: u64, factor: u64, inverse: u64) {
  require factor *% inverse == 1
  claim (x *% factor) *% inverse == x
}

proof fn can_unshift(x: u64) {
  spec (a, b, c) = (x ^ (x >> 27), x ^ (x >> 30), x ^ (x >> 31))
  claim x == a ^ (a >> 27) ^ (a >> 54) by bits
  claim x == b ^ (b >> 30) ^ (b >> 60) by bits
  claim x == c ^ (c >> 31) ^ (c >> 62) by bits
}

proof fn mixing_loses_nothing(x: u64, y: u64) {
  claim if mix64(x) == mix64(y) { x == y }

  (x1, y1) = (x ^ (x >> 30), y ^ (y >> 30))
  (xa, ya) = (x1 *% 0xbf58_476d_1ce4_e5b9, y1 *% 0xbf58_476d_1ce4_e5b9)
  (x2, y2) = (xa ^ (xa >> 27), ya ^ (ya >> 27))
  (xb, yb) = (x2 *% 0x94d0_49bb_1331_11eb, y2 *% 0x94d0_49bb_1331_11eb)

  // Each of the three shifts and two products can be undone, for either input.
  can_unshift(x)
  can_unshift(y)
  can_unshift(xa)
  can_unshift(ya)
  can_unshift(xb)
  can_unshift(yb)
  can_undo(x1, 0xbf58_476d_1ce4_e5b9, 0x96de_1b17_3f11_9089)
  can_undo(y1, 0xbf58_476d_1ce4_e5b9, 0x96de_1b17_3f11_9089)
  can_undo(x2, 0x94d0_49bb_1331_11eb, 0x3196_42b2_d24d_8ec3)
  can_undo(y2, 0x94d0_49bb_1331_11eb, 0x3196_42b2_d24d_8ec3)
}
