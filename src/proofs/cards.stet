// Why stopping at the first 0 in a lane leaves no portion or fault off its card.
part of cards

proof fn portions_come_first(weighed: Weighed, lane: Lane, slot: Size, count: Size) {
  spec portions = portions_in(weighed.leaves, weighed.grams, lane, count)

  require count <= weighed.grams.size

  claim if slot < count { 0 <= weighed.grams[slot][lane] <= weighed.grams[0][lane] }
  claim if slot < count and weighed.grams[slot][lane] > 0 { not portions.is_empty() }
  claim if slot < count and weighed.grams[slot][lane] == 0 {
    portions == portions_in(weighed.leaves, weighed.grams, lane, slot)
  }

  if slot < count {
    grams = ranking.lane_of(weighed.grams, lane)
    prove 0 <= grams[count - 1] <= grams[slot] <= grams[0]
    portions_come_first(weighed, lane, slot, count - 1)
  }
}

// The run is the start of the list, up to the first fault that's below `least`.
spec fn is_run(listed: [Fault], run: [Fault], least: Fault) -> Bool {
  run.size < listed.size
    and listed[run.size] < least
    and every at, fault in run { fault == listed[at] and fault >= least }
}

spec fn are_cut_from(listed: [Fault], weak: [Fault], strong: [Fault]) -> Bool {
  is_run(listed, weak, too_weak) and is_run(listed[weak.size..], strong, 1)
}

spec fn Card.is_from(self, searches: Flight, weighed: Weighed, cupped: Cupped, lane: Lane) -> Bool {
  @portions() == weighed.portions(lane)
    and if @has_flavor {
      @levels == cupped.cups.map(row => Int(row[lane]))
        and are_cut_from(in_lane(cupped.faults, lane), faults_on(@weak), faults_on(@strong))
    } else {
      @lines.is_empty() and every level in searches.favorite(lane) { level == 0 }
    }
}

proof fn both_runs_have_all(
  listed: [Fault],
  weak: [Fault],
  strong: [Fault],
  levels: [Int],
  wanted: [Int],
  tolerance: Level,
) {
  require are_cut_from(listed, weak, strong), faults.is_falling(listed)
  require faults.are_those_off(listed, levels, wanted, tolerance.units)

  claim are_sides(weak, strong, levels, wanted, tolerance)
}

proof fn card_is_right(
  card: Card,
  searches: Flight,
  weighed: Weighed,
  cupped: Cupped,
  lane: Lane,
  stock: Pantry,
  settings: Settings,
) {
  spec as_weighed = cup.blend_of(stock.flavors, weighed.portions(lane), searches.note_count)

  require card.is_from(searches, weighed, cupped, lane), searches.has_no_faint_leaf(stock)
  require weighing.is_recipe(
    weighed.portions(lane),
    searches,
    lane,
    stock,
    settings.max_kinds,
    settings.batch.units,
    settings.increment,
  )
  require cupped.describes(lane, as_weighed, searches.favorite(lane), settings.tolerance)

  claim card.is_right(searches.favorite(lane), searches, lane, stock, settings)

  flight.no_pick_is_too_faint(searches, stock, lane)
  if card.has_flavor {
    both_runs_have_all(
      in_lane(cupped.faults, lane),
      faults_on(card.weak),
      faults_on(card.strong),
      card.levels,
      searches.favorite(lane),
      settings.tolerance,
    )
  }
}
