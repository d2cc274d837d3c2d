// Chooses which modules come out of a pack, and which go in.
//
// It's quick to find the best pack that a group of modules can make if the spread is ignored, and
// no repair from that group can be better. If that pack spreads too far, the group is split in two.
// So the search only goes on with the few groups that could beat the best repair so far.

must not panic

import ./group {
  Axis, Group, Piece, can_fill, extent, is_even, is_even_on, swap_count, vacancies_bound_swaps,
  vacancies_need_spares,
}
import ./ranking { Rank, rank }
import ./standards { AllowedSpread }

// Returns the best repaired pack, or none if no repair takes at most `max_swaps`.
pub fn find_repair(whole: Group, allowed: AllowedSpread, max_swaps: Int) -> List<Piece>? {
  proved require whole.is_well_formed() and not whole.seats.is_empty()

  claim if result is some(lineup) {
    whole.admits(lineup) and is_even(lineup, allowed) and swap_count(lineup) <= max_swaps
  }

  claim if result is some(lineup) {
    whole.needs_at_least(swap_count(lineup), allowed)
  } else {
    whole.needs_at_least(max_swaps + 1, allowed)
  }

  claim terminates

  var best: Choice? = none
  proof vacancies_bound_swaps(whole, allowed)
  var pending = choose_from([whole], max_swaps)
  while not pending.is_empty() {
    invariant pending.all(each => each.is_sound(whole, max_swaps))
    invariant if best is some(found) {
      found.is_sound(whole, max_swaps) and is_even(found.lineup, allowed)
    }

    invariant every lineup: List<Piece> {
      if whole.admits(lineup)
          and is_even(lineup, allowed)
          and swap_count(lineup) < to_beat(best, max_swaps) {
        pending.any(each => each.group.admits(lineup))
      }
    }

    decreases pending.sum(each => most_steps(each.group.size()))

    choice = pending.pop() else never
    proof vacancies_bound_swaps(choice.group, allowed)
    if best is some(other) and other.rank <= choice.rank { continue }

    if find_uneven_axis(choice, allowed) is some(axis) {
      halves = choice.group.split(axis, allowed)
      proof vacancies_bound_swaps(halves[0], allowed)
      proof vacancies_bound_swaps(halves[1], allowed)
      pending += choose_from(halves, max_swaps)
    } else {
      best = choice
    }
  }

  best?.lineup
}

// The best pack that a group can make, however far it spreads.
data Choice { group: Group, lineup: List<Piece>, rank: Rank }

// Returns a choice for each group that can fill the pack within `max_swaps`, with the best one
// last, so that it's tried first.
fn choose_from(groups: [Group], max_swaps: Int) -> List<Choice> {
  proved require groups.all(group => group.is_well_formed())

  claim result.sum(each => most_steps(each.group.size()))
    <= groups.sum(each => most_steps(each.size()))
  claim every choice in result {
    groups.has(choice.group) and choice.is_sound(choice.group, max_swaps)
  }

  claim every group in groups {
    if group.vacancy_count() <= max_swaps and can_fill(group.seats, group.spares) {
      result.any(each => each.group == group)
    }
  }

  var choices = List<Choice>()
  for at, group in groups {
    invariant choices.sum(each => most_steps(each.group.size()))
      <= groups[..at].sum(each => most_steps(each.size()))
    invariant every done in groups[..at] {
      if done.vacancy_count() <= max_swaps and can_fill(done.seats, done.spares) {
        choices.any(each => each.group == done)
      }
    }

    if group.vacancy_count() > max_swaps or not group.has_enough_spares() { continue }
    lineup = line_up_best(group)
    choices.push(Choice { rank: rank(group, lineup), group, lineup })
  }

  choices.sort_with((a, b) => b.rank < a.rank)
  choices
}

// Of the axes on which the lineup spreads too far, returns the one on which its group is the most
// uneven. Always taking the first would split that finely before the others had ruled anything out.
fn find_uneven_axis(choice: Choice, allowed: AllowedSpread) -> Axis? {
  proved require choice.group.admits(choice.lineup) and not choice.lineup.is_empty()

  claim if result is some(axis) {
    not is_even_on(axis, choice.group.pieces(), allowed)
  } else {
    is_even(choice.lineup, allowed)
  }

  pieces = choice.group.pieces()
  Axis.all
    .filter(axis => extent(choice.lineup, axis).size() > axis.width(allowed))
    .max_by(axis => F64(extent(pieces, axis).size()) / F64(axis.width(allowed) + 1))
}

// Fills the vacant seats for the most capacity, then the least spread in it, and then from the
// earliest in stock. The largest spares show how high the lowest capacity can be, and the smallest
// of those that reach it show how low the highest can be.
fn line_up_best(group: Group) -> List<Piece> {
  proved require group.is_well_formed() and can_fill(group.seats, group.spares)

  claim group.admits(result) and swap_count(result) == group.vacancy_count()

  largest = group.ordered_by(spare => -spare.capacity).line_up()
  lowest = largest.map(piece => piece.capacity).min() else return []

  large_enough = group.keeping(spare => spare.capacity >= lowest)
  proof vacancies_need_spares(large_enough, largest)
  closest = large_enough.ordered_by(spare => spare.capacity).line_up()
  highest = closest.map(piece => piece.capacity).max() else never

  between = large_enough.keeping(spare => spare.capacity <= highest)
  proof vacancies_need_spares(between, closest)
  between.line_up()
}

// The rest of this file has terms for the proofs above.

spec fn Choice.is_sound(self, whole: Group, max_swaps: Int) -> Bool {
  @group.is_well_formed()
    and @group.narrows(whole)
    and @group.admits(@lineup)
    and swap_count(@lineup) == @group.vacancy_count()
    and @rank.swaps == @group.vacancy_count()
    and @rank.swaps <= max_swaps
}

// The search would have to have found any repair that takes fewer swaps than this.
spec fn to_beat(best: Choice?, max_swaps: Int) -> Int {
  if best is some(choice) { choice.rank.swaps } else { max_swaps + 1 }
}

// A group of this many modules takes one step, and then those of two smaller groups.
spec fn most_steps(size: Int) -> Int {
  claim result >= 1
  claim every smaller in 0..size { 2 * most_steps(smaller) < result }

  if size <= 0 { 1 } else { 1 + 2 * most_steps(size - 1) }
}
