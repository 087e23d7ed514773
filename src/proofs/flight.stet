// Why a flight's list of chosen leaves, and its residuals, stay true from step to step.
part of flight

proof fn is_picked_if_listed(
  picks: [Size],
  chosen: [[u32; lanes]],
  kinds: [u32; lanes],
  lane: Lane,
  leaf: u32,
) {
  require is_listed(picks, chosen, kinds, lane)

  claim leaf == no_leaf or is_among(chosen, lane, leaf) == picks.has(leaf)
}

spec fn Steps.are_chosen(self, chosen: [[u32; lanes]]) -> Bool {
  every k in 0..lanes {
    if @scores[k] > 0.0 { @leaves[k] != no_leaf and is_among(chosen, k, @leaves[k]) }
  }
}

// A step that's above its floor is an empty slot's, or has a chosen leaf and its true score.
spec fn Steps.are_candidates(self, floors: Row, chosen: [[u32; lanes]], right: Truth) -> Bool {
  every k in 0..lanes {
    if @scores[k] > floors[k] and @leaves[k] != no_leaf {
      is_among(chosen, k, @leaves[k])
        and @leaves[k] < right.directions.size
        and @scores[k] == right.score(@leaves[k], k, right.note_count)
    }
  }
}

spec fn is_from<n>(one: Group<n>, chosen: [[u32; lanes]]) -> Bool {
  every slot in 0..n {
    every k in 0..lanes {
      one.leaves[slot][k] == no_leaf or is_among(chosen, k, one.leaves[slot][k])
    }
  }
}

// A group that's alone has all the chosen leaves.
spec fn are_groups<n>(groups: [Group<n>], chosen: [[u32; lanes]], right: Truth) -> Bool {
  groups.size > 0
    and (every one in groups { one.is_true(right) and is_from(one, chosen) })
    and (groups.size > 1
      or (chosen.size <= n and every slot, row in chosen { groups[0].leaves[slot] == row }))
}

proof fn chosen_steps_add_no_kind(
  steps: [Steps],
  next: Steps,
  chosen: [[u32; lanes]],
  kinds: [u32; lanes],
) {
  require every k in 0..lanes { is_listed(kinds_in(steps_in(steps, k)), chosen, kinds, k) }
  require next.are_chosen(chosen)

  claim every k in 0..lanes {
    kinds_in(steps_in(steps + [next], k)) == kinds_in(steps_in(steps, k))
  }
}

spec fn are_levels(wanted: Wanted) -> Bool {
  every row in wanted {
    every k in 0..lanes { row[k] < 1024 }
  }
}

proof fn lane_is_real(wanted: Wanted, note_count: NoteCount, stock: Pantry, lane: Lane) {
  require are_levels(wanted)

  claim descent.is_real(course_for(stock, favorite_in(wanted, note_count, lane)))

  prove every leaf, levels in stock.flavors {
    levels.size == page.max_notes and descent.is_direction(stock.directions(note_count)[leaf])
  } by {
    descent.levels_have_a_direction(levels[..note_count])
  }

  descent.levels_are_a_residual(favorite_in(wanted, note_count, lane))
}

proof fn truth_is_sound(wanted: Wanted, note_count: NoteCount, steps: [Steps], stock: Pantry) {
  spec right = truth_after(wanted, note_count, steps, stock)

  require are_levels(wanted), has_true_scores(wanted, note_count, steps, stock)

  claim right.is_about(stock)

  lane_is_real(wanted, note_count, stock, 0)
  prove every k in 0..lanes { descent.is_residual(right.residuals[k]) } by {
    descent.true_scores_never_stray(
      course_for(stock, favorite_in(wanted, note_count, k)),
      steps_in(steps, k),
    )
  }
}

pub proof fn true_flight_is_sound(searches: Flight, stock: Pantry) {
  require searches.is_true(stock)

  claim searches.truth(stock).is_about(stock)

  truth_is_sound(searches.wanted, searches.note_count, searches.steps, stock)
}

pub proof fn true_flight_never_strays(searches: Flight, stock: Pantry, lane: Lane) {
  spec right = course_for(stock, searches.favorite(lane))

  require searches.is_true(stock)

  claim descent.never_strays(right, steps_in(searches.steps, lane))

  lane_is_real(searches.wanted, searches.note_count, stock, lane)
  descent.true_scores_never_stray(right, steps_in(searches.steps, lane))
}

pub proof fn new_flight_is_true(searches: Flight, stock: Pantry) {
  require searches.is_new(), stock.stays_within(searches.note_count)

  claim searches.is_true(stock)

  prove every k in 0..lanes {
    every note in 0..searches.note_count {
      searches.residual[note][k] == searches.truth(stock).note(k, note)
    }
  } by {
    flavor.needs_no_division(searches.wanted[note][k])
    descent.levels_are_a_residual(searches.favorite(k))
  }
}

proof fn true_steps_are_due(
  wanted: Wanted,
  note_count: NoteCount,
  steps: [Steps],
  stock: Pantry,
  residual: sparse.Residuals,
  next: Steps,
) {
  spec before = truth_after(wanted, note_count, steps, stock)
  spec after = truth_after(wanted, note_count, steps + [next], stock)

  require are_levels(wanted), has_true_scores(wanted, note_count, steps, stock)
  require before.agrees_with(next), every k in 0..lanes { before.is_in(residual, k) }

  claim has_true_scores(wanted, note_count, steps + [next], stock) and after.is_about(stock)
  claim every k in 0..lanes { after.is_due(residual, next, k) }

  truth_is_sound(wanted, note_count, steps, stock)
  prove has_true_scores(wanted, note_count, steps + [next], stock)
  truth_is_sound(wanted, note_count, steps + [next], stock)
  prove every k in 0..lanes { after.is_due(residual, next, k) } by {
    truth.step_is_due(before, after, residual, next, k)
  }
}
