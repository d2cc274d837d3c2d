// What's said of a pack once its modules are swapped, whether by an offer or by a plan.

must not panic

import ./bench { Name }
import ./grading { Graded }
import ./spread { Spread }
import ./standards { AllowedSpread }
import ./units { CorrectedCapacity }

// An Offer and a Plan have these three as fields of their own, for the library's users.
pub data Figures {
  limiting_id: Name,  // The modules are in series, so the pack holds only as much as this one.
  capacity_ah: CorrectedCapacity,
  spread: Spread,
}

pub fn measure(repaired: [Graded]) -> Figures {
  proved require not repaired.is_empty() and repaired.all(each => each.corrected is not none)

  claim result.are_figures_of(repaired)
  claim every allowed: AllowedSpread {
    result.spread.is_within(allowed) == spread.is_even(repaired, allowed)
  }

  limiting = repaired.min_by(each => each.readings().capacity_ah) else never
  Figures {
    limiting_id: limiting.module.id,
    capacity_ah: limiting.readings().capacity_ah,
    spread: spread.measure(repaired),
  }
}

// Returns the ids of the modules that are graded recycle and would stay in the pack, in its order.
pub fn find_kept_recycle(pack: [Graded], taken_out: [Size]) -> List<Name> {
  claim every id: Name {
    result.has(id) == any at, each in pack {
      not taken_out.has(at) and each.grade == :recycle and each.module.id == id
    }
  }

  var ids = List<Name>()
  for at, each in pack {
    if each.grade == :recycle and not taken_out.has(at) { ids.push(each.module.id) }
  }

  ids
}

// They give the pack's spread, and name the first of the modules that have the least capacity.
pub spec fn Figures.are_figures_of(self, repaired: [Graded]) -> Bool {
  @spread.is_spread_of(repaired)
    and repaired.all(each => each.corrected is some(x) and x.capacity_ah >= @capacity_ah)
    and repaired.first_where(each => each.corrected?.capacity_ah == @capacity_ah) is some(limiting)
    and limiting.module.id == @limiting_id
}
