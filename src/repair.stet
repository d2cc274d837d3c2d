// Plans the repair of a pack that may have several bad modules.

must not panic

part proofs/repair

import ./advice { Shortage }
import ./batch { Batch, has_unsafe_record, is_unsafe_anywhere }
import ./bench { Name }
import ./grading { Graded }
import ./group { Group, Piece, Span, is_even, swap_count }
import ./repaired_pack { Figures }
import ./search
import ./seating {
  are_alike, are_modules_of, are_spares, is_listed, is_seat, is_usable, modules_of, seats_of,
  spares_for, stands_for,
}
import ./spelling
import ./spread { Spread }
import ./standards { AllowedSpread }
import ./units { CorrectedCapacity }

pub const default_max_swaps = 6

pub data Plan {
  taken_out: List<Size>,   // Their positions in the pack, in its order.
  repaired: List<Graded>,  // The whole pack, with each replacement in its place.
  limiting_id: Name,
  capacity_ah: CorrectedCapacity,
  spread: Spread,
}

internal fn Plan.figures(self) -> Figures {
  Figures { limiting_id: @limiting_id, capacity_ah: @capacity_ah, spread: @spread }
}

pub type NoPlan =
  | empty_pack
  | not_in_pack(id: Text)
  | needs_retest(ids: List<Name>)
  | no_repair(Shortage)

// Takes out the modules that are `named`, those that either batch shows to be unsafe, and as few
// others as it can. NOTES.md says which of several such repairs is chosen.
pub fn plan(pack: Batch, stock: Batch, named: [Text], max_swaps: Int) -> Plan fails NoPlan {
  require max_swaps >= 0

  claim if succeeds {
    is_repair(result.repaired, pack.modules, stock.modules, named)
  }

  claim if succeeds {
    describes(result, pack.modules) and result.taken_out.size <= max_swaps
  }

  // No module is in the repaired pack if it needs a retest, or any record of it failed on safety.
  claim if succeeds {
    every each in result.repaired {
      each.is_known_safe()
        and not has_unsafe_record(pack.modules, each.key)
        and not has_unsafe_record(stock.modules, each.key)
    }
  }

  // No repair has fewer swaps, and none is missed.
  claim every other: List<Graded> {
    if is_repair(other, pack.modules, stock.modules, named) {
      (if succeeds { result.taken_out.size <= swaps_in(other, pack.modules) })
        and (if fails NoPlan(why) and why is :no_repair(_) {
          swaps_in(other, pack.modules) > max_swaps
        })
    }
  }

  claim if fails NoPlan(why) { applies(why, pack.modules, stock.modules, named) }

  // If there's no repair, the advice is about the modules that stay, and can be followed.
  claim if fails NoPlan(why) and why is :no_repair(short) {
    advice.is_good_advice(short, pack.modules)
  }

  claim if succeeds {
    not pack.modules.any(each => calls_for_retest(each, stock.modules, named))
      and named.all(id => is_listed(spelling.key(id), pack.modules))
  }

  if named.first_where(id => not pack.modules.any(each => each.key == spelling.key(id)))
      is some(id) {
    fail :not_in_pack(id)
  }

  if pack.modules.is_empty() { fail :empty_pack }

  forced = find_forced(pack, stock, named)
  untested = find_untested(pack.modules, forced)
  if not untested.is_empty() { fail :needs_retest(untested) }

  whole = Group { seats: seats_of(pack.modules, forced), spares: spares_for(pack.modules, stock) }
  allowed = spread.allowed_in(pack.modules)
  lineup = search.find_repair(whole, allowed, max_swaps) else {
    proof bound_holds_for_repairs(whole, pack, stock, named, max_swaps + 1)
    fail :no_repair(advice.find_shortage(pack.modules, forced))
  }

  proof bound_holds_for_repairs(whole, pack, stock, named, swap_count(lineup))
  repaired = modules_of(lineup, pack.modules, stock.modules)
  proof lineup_is_a_repair(lineup, repaired, whole, pack, stock, named)
  describe(repaired, pack.modules)
}

// For each module of the pack, whether it has to come out.
fn find_forced(pack: Batch, stock: Batch, named: [Text]) -> List<Bool> {
  claim result.size == pack.modules.size
  claim every at, each in pack.modules { result[at] == must_come_out(each, stock.modules, named) }

  keys = named.map(id => spelling.key(id))
  pack.modules.map(each => each.is_unsafe() or stock.shows_unsafe(each) or keys.has(each.key))
}

fn find_untested(pack: [Graded], forced: [Bool]) -> List<Name> {
  proved require forced.size == pack.size

  claim every id: Name {
    result.has(id) == any at, each in pack {
      each.grade == :retest and not forced[at] and each.module.id == id
    }
  }

  var ids = List<Name>()
  for at, each in pack {
    if each.grade == :retest and not forced[at] { ids.push(each.module.id) }
  }

  ids
}

fn describe(take repaired: List<Graded>, pack: [Graded]) -> Plan {
  proved require repaired.size == pack.size and not pack.is_empty()
  proved require repaired.all(each => each.is_known_safe())

  claim result.repaired == old repaired and describes(result, pack)

  var taken_out = List<Size>()
  for at, each in repaired {
    invariant taken_out == range_list(0, at).filter(i => repaired.get(i)?.key != pack.get(i)?.key)

    if each.key != pack[at].key { taken_out.push(at) }
  }

  Figures { limiting_id, capacity_ah, spread: measured } = repaired_pack.measure(repaired)
  Plan { taken_out, repaired, limiting_id, capacity_ah, spread: measured }
}

// The rest of this file states the rules for the claims on `plan`.

// Each place has its own module, if that may stay, or a replacement for it. No module is in two
// places, and the whole is within the spread that each of the pack's types allows.
spec fn is_repair(repaired: [Graded], pack: [Graded], stock: [Graded], named: [Text]) -> Bool {
  repaired.size == pack.size
    and (every at, each in pack {
      (repaired[at] == each and may_stay(each, stock, named))
        or can_replace(repaired[at], each, pack, stock)
    })
    and repaired.all_distinct(each => each.key)
    and pack.all(each => spread.is_even(repaired, each.limits.pack_spread))
}

spec fn may_stay(graded: Graded, stock: [Graded], named: [Text]) -> Bool {
  graded.grade != :retest and not must_come_out(graded, stock, named)
}

spec fn calls_for_retest(graded: Graded, stock: [Graded], named: [Text]) -> Bool {
  graded.grade == :retest and not must_come_out(graded, stock, named)
}

spec fn must_come_out(graded: Graded, stock: [Graded], named: [Text]) -> Bool {
  is_unsafe_anywhere(graded, stock) or named.any(id => spelling.key(id) == graded.key)
}

spec fn can_replace(new: Graded, removed: Graded, pack: [Graded], stock: [Graded]) -> Bool {
  stock.has(new)
    and new.grade == :vehicle
    and are_alike(new, removed)
    and not is_listed(new.key, pack)
}

spec fn changed_places(repaired: [Graded], pack: [Graded]) -> [Int] {
  range_list(0, pack.size).filter(at => repaired.get(at)?.key != pack.get(at)?.key)
}

spec fn swaps_in(repaired: [Graded], pack: [Graded]) -> Int { changed_places(repaired, pack).size }

// The plan lists the places that changed, and gives the repaired pack's figures.
spec fn describes(found: Plan, pack: [Graded]) -> Bool {
  found.repaired.size == pack.size
    and found.taken_out == changed_places(found.repaired, pack)
    and found.figures().are_figures_of(found.repaired)
}

spec fn applies(why: NoPlan, pack: [Graded], stock: [Graded], named: [Text]) -> Bool {
  match why {
    :empty_pack => pack.is_empty()
    :not_in_pack(id) => named.has(id) and not is_listed(spelling.key(id), pack)
    :needs_retest(ids) => not ids.is_empty() and every id: Name {
      ids.has(id) == pack.any(each => each.module.id == id and calls_for_retest(each, stock, named))
    }
    :no_repair(short) => short.taken_out.all(at => at < pack.size)
      and every at, each in pack { may_stay(each, stock, named) or short.taken_out.has(at) }
      and not pack.any(each => calls_for_retest(each, stock, named))
  }
}
