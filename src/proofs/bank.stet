// The terms in which the pending sums are proved to fit. A gift adds at most `largest_limb` to each
// sum, so it's enough to count the gifts since a book was settled.
part of bank

// This many more gifts, at any price, can't overflow lane k's sums.
spec fn Pending.has_room(self, k: masks.Lane64, gifts: Int) -> Bool {
  most = (most_pending_gifts - gifts) * largest_limb
  every i in 0..2 { 0 <= @raised[i][k] <= most and 0 <= @squares[i][k] <= most }
}

// If no price has high limbs, those sums are never settled, and have to stay empty.
pub spec fn Totals.lane_has_room(self, k: masks.Lane64, gifts: Int, has_high_limbs: Bool) -> Bool {
  @pending[0].has_room(k, gifts)
    and @pending[1].has_room(k, if has_high_limbs { gifts } else { most_pending_gifts })
}

pub spec fn Totals.has_room(self, gifts: Int, has_high_limbs: Bool) -> Bool {
  every k in 0..lanes { @lane_has_room(k, gifts, has_high_limbs) }
}

spec fn Pending.has_gained(self, earlier: Pending, k: masks.Lane64, gifts: Int) -> Bool {
  every i in 0..2 {
    0 <= @raised[i][k] - earlier.raised[i][k] <= gifts * largest_limb
      and 0 <= @squares[i][k] - earlier.squares[i][k] <= gifts * largest_limb
  }
}

// Lane k's sums have grown by no more than this many gifts can add.
pub spec fn Totals.has_gained(
  self,
  earlier: Totals,
  k: masks.Lane64,
  gifts: Int,
  has_high_limbs: Bool,
) -> Bool {
  @pending[0].has_gained(earlier.pending[0], k, gifts)
    and @pending[1].has_gained(earlier.pending[1], k, if has_high_limbs { gifts } else { 0 })
}

// The first `quarters` quarters have been settled since `earlier`.
pub spec fn Totals.has_settled(self, earlier: Totals, quarters: Int, has_high_limbs: Bool) -> Bool {
  every k in 0..lanes {
    if earlier.lane_has_room(k, 0, has_high_limbs) {
      @lane_has_room(
        k,
        if k / quarter_lanes < quarters { most_pending_gifts } else { 0 },
        has_high_limbs,
      )
    }
  }
}

pub spec fn have_same_pending(now: [Totals; books], earlier: [Totals; books]) -> Bool {
  every at in 0..books { now[at].pending == earlier[at].pending }
}

// How many gifts one lane has in these pairs of a tray.
pub spec fn gifts_in(tray: [[ByteCrowds; 2]], route: policy.Route, k: masks.Lane64) -> Int {
  claim result >= 0

  tray.sum(pair => pair[0][route][k] + pair[1][route][k])
}

spec fn worth(
  pair: [ByteCrowds; 2],
  route: policy.Route,
  k: masks.Lane64,
  prices: [Limb; 2],
) -> Int {
  pair[0][route][k] * prices[0] + pair[1][route][k] * prices[1]
}

// `sums` is `earlier` plus exactly what the tray's first `pairs` pairs are worth.
spec fn has_added(
  sums: Limbs,
  earlier: Limbs,
  route: policy.Route,
  tray: [[ByteCrowds; 2]],
  prices: [[Limb; 2]],
  pairs: Int,
) -> Bool {
  0 <= pairs <= tray.size and pairs <= prices.size and every k in 0..lanes {
    sums[k] == earlier[k] + range_list(0, pairs).sum(at => worth(tray[at], route, k, prices[at]))
  }
}

spec fn has_grown(
  sums: Limbs,
  earlier: Limbs,
  route: policy.Route,
  tray: [[ByteCrowds; 2]],
) -> Bool {
  every k in 0..lanes {
    earlier[k] <= sums[k] <= earlier[k] + gifts_in(tray, route, k) * largest_limb
  }
}
