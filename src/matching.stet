// Finds the modules in stock that could replace one module of a customer's pack.

must not panic

import ./batch { Batch, has_unsafe_record, is_unsafe_anywhere }
import ./bench { Name }
import ./grading { Grade, Graded }
import ./repaired_pack { Figures }
import ./spelling
import ./spread { Spread }
import ./standards { AllowedSpread }
import ./units { CorrectedCapacity }

// Every module in stock is in one of the two lists.
pub data Matches { offers: List<Offer>, rejections: List<Rejection> }

// A replacement, and what the pack would be like with it.
pub data Offer {
  id: Name,
  limiting_id: Name,  // The modules are in series, so the pack holds only as much as this one.
  capacity_ah: CorrectedCapacity,
  spread: Spread,
}

internal fn Offer.figures(self) -> Figures {
  Figures { limiting_id: @limiting_id, capacity_ah: @capacity_ah, spread: @spread }
}

pub data Rejection { id: Name, objection: Objection }

pub type Objection =
  | already_in_pack
  | other_type
  | other_cell_count
  | not_for_vehicles(Grade)
  | too_uneven(Spread)

// Why no replacement could make the pack fit to go back in the car.
pub type Blocked =
  | keeps_unsafe(id: Name)
  | keeps_untested(id: Name)
  | keeps_uneven(Spread)
  | keeps_unsafe_in_stock(id: Name)

// `slot` is the position in `pack` of the module that's taken out. Its type's spread limits count
// along with the others', since the replacement is of that type too. The offers that leave the pack
// with the most capacity come first. Among those, the closest match is first, which saves the
// better modules for packs that can use them.
pub fn find_replacements(pack: Batch, slot: Size, stock: Batch) -> Matches fails Blocked {
  require slot < pack.modules.size

  claim if succeeds {
    every offer in result.offers {
      any candidate in stock.modules {
        is_compatible(pack.modules, slot, candidate)
          and describes(offer, pack.modules, slot, candidate)
      }
    }
  }

  claim every candidate in stock.modules {
    if is_compatible(pack.modules, slot, candidate)
        and not keeps_one_unsafe_in_stock(pack.modules, slot, stock.modules) {
      succeeds and result.offers.any(offer => offer.id == candidate.module.id)
    }
  }

  // No module goes into the pack if any record of it, there or in stock, failed on safety.
  claim if succeeds {
    every offer in result.offers {
      not has_unsafe_record(pack.modules, spelling.key(offer.id))
        and not has_unsafe_record(stock.modules, spelling.key(offer.id))
    }
  }

  // No module stays in the pack if any record of it, there or in stock, failed on safety.
  claim if succeeds {
    every at, kept in pack.modules { at == slot or not is_unsafe_anywhere(kept, stock.modules) }
  }

  // A repaired pack is within the spread that each of the pack's modules allows.
  claim if succeeds {
    every offer in result.offers {
      every each in pack.modules { offer.spread.is_within(each.limits.pack_spread) }
    }
  }

  // Each module in stock is listed, and just once.
  claim if succeeds {
    result.offers.size + result.rejections.size == stock.modules.size
      and every candidate in stock.modules {
        result.offers.any(offer => offer.id == candidate.module.id)
          or result.rejections.any(rejection => rejection.id == candidate.module.id)
      }
  }

  claim if succeeds {
    every j in 0..result.offers.size {
      every i in 0..j { not is_better(result.offers[j], result.offers[i]) }
    }
  }

  // The reasons that are given for not offering a module are true.
  claim if fails Blocked(why) {
    blocks(why, pack.modules[..slot] + pack.modules[slot + 1..], pack.modules, stock.modules)
  }

  claim if succeeds {
    every rejection in result.rejections {
      any candidate in stock.modules {
        candidate.module.id == rejection.id
          and applies(rejection.objection, pack.modules, slot, candidate)
      }
    }
  }

  check_kept_modules(pack.modules, slot, stock)

  allowed = spread.allowed_in(pack.modules)
  var offers = List<Offer>(), rejections = List<Rejection>()
  for candidate in stock.modules {
    match consider(pack.modules, slot, allowed, candidate) {
      :offered(offer) => offers.push(offer)
      :rejected(objection) => rejections.push(Rejection { id: candidate.module.id, objection })
    }
  }

  offers.sort_by(offer => (-offer.capacity_ah.units, offer.spread.capacity_ah))
  Matches { offers, rejections }
}

// Returns the position of the module that most needs replacing, or none if the pack is empty.
// That's an unsafe one if there is one, then one that has an unsafe record in stock, and otherwise
// the one with the least capacity in the lowest grade. Of several that tie, it's the first.
pub fn find_worst(pack: [Graded], stock: Batch) -> Size? {
  claim (result is none) == pack.is_empty()
  claim if result is some(worst) { worst < pack.size }
  claim if result is some(worst) {
    if is_only_unsafe_in_stock(pack, stock.modules) {
      has_unsafe_record(stock.modules, pack[worst].key)
        and not pack[..worst].any(each => has_unsafe_record(stock.modules, each.key))
    } else {
      not pack.any(each => is_worse(each, pack[worst]))
        and pack[..worst].all(each => is_worse(pack[worst], each))
    }
  }

  // A module is never left in the pack, unsafe, while a safe one is taken out.
  claim if result is some(worst) and pack.any(each => each.failed_safety()) {
    pack[worst].failed_safety()
  }

  claim if result is some(worst) and pack.any(each => is_unsafe_anywhere(each, stock.modules)) {
    is_unsafe_anywhere(pack[worst], stock.modules)
  }

  if not pack.any(each => each.is_unsafe()) {
    if pack.find_where(each => stock.shows_unsafe(each)) is some(first) { return first }
  }

  pack.find_min_by(each => {
    (not each.is_unsafe(), rank(each.grade), each.corrected?.capacity_ah else 0)
  })
}

// A module that needs a retest comes last, since nothing is known to be wrong with it.
table rank(grade: Grade) -> Int {
  :recycle    => 0
  :stationary => 1
  :vehicle    => 2
  :retest     => 3
}

fn check_kept_modules(pack: [Graded], slot: Size, stock: Batch) fails Blocked {
  require slot < pack.size

  claim succeeds
    == (is_sound(pack[..slot] + pack[slot + 1..], pack)
      and not keeps_one_unsafe_in_stock(pack, slot, stock.modules))
  claim if fails Blocked(why) {
    blocks(why, pack[..slot] + pack[slot + 1..], pack, stock.modules)
  }

  kept = pack[..slot] + pack[slot + 1..]
  if kept.first_where(each => each.is_unsafe()) is some(found) {
    fail :keeps_unsafe(found.module.id)
  }

  // A module may be listed in both, and then a pass in the pack mustn't hide a failure in stock.
  // The one that's named is the first in the stock, as it's spelled there.
  for record in stock.modules {
    if stock.shows_unsafe(record) and kept.any(each => each.key == record.key) {
      fail :keeps_unsafe_in_stock(record.module.id)
    }
  }

  if kept.first_where(each => each.grade == :retest) is some(found) {
    fail :keeps_untested(found.module.id)
  }

  measured = spread.measure(kept)
  if not measured.is_within(spread.allowed_in(pack)) { fail :keeps_uneven(measured) }
}

type Decision = offered(Offer) | rejected(Objection)

fn consider(pack: [Graded], slot: Size, allowed: AllowedSpread, candidate: Graded) -> Decision {
  require slot < pack.size
  proved require allowed == spread.allowed_in(pack)
  proved require every at, each in pack { at == slot or each.corrected is not none }

  claim if every at, each in pack { at == slot or each.is_known_safe() } {
    (result is :offered(_)) == is_compatible(pack, slot, candidate)
  }

  claim if result is :offered(offer) { describes(offer, pack, slot, candidate) }
  claim if result is :rejected(objection) { applies(objection, pack, slot, candidate) }

  removed = pack[slot]
  if pack.any(each => each.key == candidate.key) { return :rejected(:already_in_pack) }
  if candidate.module.type_name != removed.module.type_name { return :rejected(:other_type) }
  if candidate.module.cell_count != removed.module.cell_count {
    return :rejected(:other_cell_count)
  }

  if candidate.grade != :vehicle { return :rejected(:not_for_vehicles(candidate.grade)) }

  var repaired = copy pack
  repaired[slot] = candidate
  Figures { limiting_id, capacity_ah, spread: measured } = repaired_pack.measure(repaired)
  if not measured.is_within(allowed) { return :rejected(:too_uneven(measured)) }

  :offered(Offer { id: candidate.module.id, limiting_id, capacity_ah, spread: measured })
}

// The rest of this file states the rules for the claims above.

spec fn is_compatible(pack: [Graded], slot: Size, candidate: Graded) -> Bool {
  pack.get(slot) is some(removed)
    and candidate.grade == :vehicle
    and candidate.module.type_name == removed.module.type_name
    and candidate.module.cell_count == removed.module.cell_count
    and not pack.any(each => each.key == candidate.key)
    and is_sound(swapped(pack, slot, candidate), pack)
}

spec fn is_sound(modules: [Graded], pack: [Graded]) -> Bool {
  modules.all(each => each.is_known_safe()) and is_even_for_every_type(modules, pack)
}

spec fn is_even_for_every_type(modules: [Graded], pack: [Graded]) -> Bool {
  pack.all(each => spread.is_even(modules, each.limits.pack_spread))
}

spec fn keeps_one_unsafe_in_stock(pack: [Graded], slot: Size, stock: [Graded]) -> Bool {
  any at, each in pack { at != slot and has_unsafe_record(stock, each.key) }
}

spec fn is_only_unsafe_in_stock(pack: [Graded], stock: [Graded]) -> Bool {
  not pack.any(each => each.failed_safety())
    and pack.any(each => has_unsafe_record(stock, each.key))
}

// The offer is for this candidate, and gives the figures of the pack with it.
spec fn describes(offer: Offer, pack: [Graded], slot: Size, candidate: Graded) -> Bool {
  offer.id == candidate.module.id and offer.figures().are_figures_of(swapped(pack, slot, candidate))
}

spec fn applies(objection: Objection, pack: [Graded], slot: Size, candidate: Graded) -> Bool {
  removed = pack.get(slot) else return false
  match objection {
    :already_in_pack => pack.any(each => each.key == candidate.key)
    :other_type => candidate.module.type_name != removed.module.type_name
    :other_cell_count => candidate.module.cell_count != removed.module.cell_count
    :not_for_vehicles(grade) => grade == candidate.grade and grade != :vehicle
    :too_uneven(measured) => is_too_wide(measured, swapped(pack, slot, candidate), pack)
  }
}

spec fn blocks(why: Blocked, kept: [Graded], pack: [Graded], stock: [Graded]) -> Bool {
  match why {
    :keeps_unsafe(id) => kept.any(each => each.module.id == id and each.failed_safety())
    :keeps_untested(id) => kept.any(each => each.module.id == id and each.grade == :retest)
    :keeps_uneven(measured) => is_too_wide(measured, kept, pack)
    :keeps_unsafe_in_stock(id) =>
      kept.any(each => each.key == spelling.key(id)) and has_unsafe_record(stock, spelling.key(id))
  }
}

spec fn is_too_wide(measured: Spread, modules: [Graded], pack: [Graded]) -> Bool {
  measured.is_spread_of(modules) and not is_even_for_every_type(modules, pack)
}

spec fn is_better(a: Offer, b: Offer) -> Bool {
  a.capacity_ah > b.capacity_ah
    or (a.capacity_ah == b.capacity_ah and a.spread.capacity_ah < b.spread.capacity_ah)
}

spec fn is_worse(a: Graded, b: Graded) -> Bool {
  if a.failed_safety() != b.failed_safety() { return a.failed_safety() }
  if a.grade != b.grade {
    return a.grade == :recycle
      or b.grade == :retest
      or (a.grade, b.grade) == (:stationary, :vehicle)
  }

  // A module that was measured outside the table isn't credited with any capacity.
  (a.corrected?.capacity_ah else 0) < (b.corrected?.capacity_ah else 0)
}

spec fn swapped(pack: [Graded], slot: Size, candidate: Graded) -> [Graded] {
  if slot < pack.size { pack[..slot] + [candidate] + pack[slot + 1..] } else { pack }
}
