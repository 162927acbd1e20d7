// The visitors so far on one route, and their stakes, in each lane.
import masks
import ./calendar { Scale, usual }
import ./noise { Row, lanes }

// A flow runs to the last day, since some of its rules may. It keeps just how far each page's stake
// is above that of as many usual visitors, which saves the time of adding to it on a usual day.
pub type Flow {
  pub readonly seen_a: Row = [0; lanes],
  pub readonly seen_b: Row = [0; lanes],
  above_usual_a: [Int; lanes] = [0; lanes],
  above_usual_b: [Int; lanes] = [0; lanes],
}

pub fn Flow.new() -> Flow { Flow {} }

pub spec fn Flow.stake_a(self, k: masks.Lane64) -> Int { @seen_a[k] * 100 + @above_usual_a[k] }
pub spec fn Flow.stake_b(self, k: masks.Lane64) -> Int { @seen_b[k] * 100 + @above_usual_b[k] }

// The stakes of A's visitors and of B's.
pub inline fn Flow.stakes(self, k: masks.Lane64) -> (Int, Int) {
  claim result.0 == @stake_a(k) and result.1 == @stake_b(k)

  (Int(@seen_a[k]) * usual + @above_usual_a[k], Int(@seen_b[k]) * usual + @above_usual_b[k])
}

pub inline fn Flow.admit(edit self, to_a: Row, to_b: Row, giving: Scale) {
  claim every k in 0..lanes {
    @seen_a[k] == old @seen_a[k] + to_a[k] and @seen_b[k] == old @seen_b[k] + to_b[k]
  }

  claim every k in 0..lanes {
    @stake_a(k) == (old self).stake_a(k) + to_a[k] * giving
      and @stake_b(k) == (old self).stake_b(k) + to_b[k] * giving
  }

  for k in 0..lanes {
    @seen_a[k] += to_a[k]
    @seen_b[k] += to_b[k]
  }

  if giving == usual { return }
  for k in 0..lanes {
    @above_usual_a[k] += Int(to_a[k]) * (giving - usual)
    @above_usual_b[k] += Int(to_b[k]) * (giving - usual)
  }
}
