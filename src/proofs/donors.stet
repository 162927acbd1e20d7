// Why a day's tray has no more gifts than visitors: each slot is filled once, with donors who are
// taken from those that are left.
part of donors

spec fn are_among(few: Crowds, many: Crowds) -> Bool {
  every route in 0..routes {
    every k in 0..lanes { few[route][k] <= many[route][k] }
  }
}

spec fn most_pending(visitors: Crowds, route: policy.Route, k: masks.Lane64) -> Int {
  min(visitors[route][k], most_in_tray)
}

// A slot's gifts in one lane, if it's for one of the first `done` sizes. The others have
// yesterday's.
spec fn Mix.fresh_gifts(
  self,
  tray: Tray,
  slot: Int,
  done: Int,
  route: policy.Route,
  k: masks.Lane64,
) -> Int {
  if not 0 <= slot < 2 * tray.size or (slot < @slot_owners.size and @slot_owners[slot] >= done) {
    return 0
  }

  tray[slot / 2][slot % 2][route][k]
}

spec fn Mix.gifts_so_far(self, tray: Tray, done: Int, route: policy.Route, k: masks.Lane64) -> Int {
  claim result >= 0

  range_list(0, (@slots.size + 1) / 2).sum(
    pair => @fresh_gifts(tray, 2 * pair, done, route, k)
      + @fresh_gifts(tray, 2 * pair + 1, done, route, k)
  )
}

// The tray's gifts so far and the donors who are left are no more than the visitors, in every lane.
spec fn Mix.accounts_for(self, tray: Tray, done: Int, rest: ShortCrowds, visitors: Crowds) -> Bool {
  every route in 0..routes {
    every k in 0..lanes {
      @gifts_so_far(tray, done, route, k) + rest.at(route, k) <= most_pending(visitors, route, k)
    }
  }
}

// Once the common sizes are done, only the last one's slot is left.
spec fn Mix.slots_done(self, tiers_done: Int) -> Int { min(tiers_done, @sheets.size) }

spec fn Mix.is_put(self, tray: Tray, earlier: Tray, at: Int, counts: ByteCrowds) -> Bool {
  0 <= at < @slots.size <= 2 * tray.size
    and tray.size == earlier.size
    and every slot in 0..2 * tray.size {
      tray[slot / 2][slot % 2]
        == if slot == @slots[at] { counts } else { earlier[slot / 2][slot % 2] }
    }
}

spec fn Mix.has_put(self, tray: Tray, earlier: Tray, at: Int, counts: ByteCrowds) -> Bool {
  every route in 0..routes {
    every k in 0..lanes {
      @gifts_so_far(tray, at + 1, route, k)
        == @gifts_so_far(earlier, at, route, k) + counts[route][k]
    }
  }
}

proof fn Mix.put_adds(self, tray: Tray, earlier: Tray, at: Int, counts: ByteCrowds) {
  require @is_put(tray, earlier, at, counts)
  claim @has_put(tray, earlier, at, counts)

  prove every route in 0..routes {
    every k in 0..lanes {
      @gifts_so_far(tray, at + 1, route, k)
        == @gifts_so_far(earlier, at, route, k) + counts[route][k]
    }
  } by {
    prove every slot in 0..2 * tray.size {
      @fresh_gifts(tray, slot, at + 1, route, k)
        == @fresh_gifts(earlier, slot, at, route, k)
          + if slot == @slots[at] { Int(counts[route][k]) } else { 0 }
    }

    sum_differs_at(
      range_list(0, (@slots.size + 1) / 2),
      @slots[at] / 2,
      pair => @fresh_gifts(tray, 2 * pair, at + 1, route, k)
        + @fresh_gifts(tray, 2 * pair + 1, at + 1, route, k),
      pair => @fresh_gifts(earlier, 2 * pair, at, route, k)
        + @fresh_gifts(earlier, 2 * pair + 1, at, route, k),
    )
  }
}
