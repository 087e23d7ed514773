// Compares `plan` with a slow model of README.md's four steps, which knows only what `find` prints.
import server/scenarios { CommandResult, run_command, write_file }
import /src/flavor { Tea }
import /src/main { with_tool }
import /src/recipe { Grams }
import /src/samples { Day, FewKinds, Kind }
import /src/settings { Limit }
import /src/tasting
import ./fixtures { PlanInput, run_plan_on, sheet_text }

// A recipe as it's read from what `find` prints. The weights are by the leaves' positions.
data Card { text: Text, weights: List<(Size, Grams)>, mismatch: Limit }

fn found_card(day: Day, leaves: [Tea], favorite: Tea, options: Str) -> Card? {
  write_file("some", sheet_text(notes_for(day), leaves))
  write_file("one", sheet_text(notes_for(day), [favorite]))
  text = run_command("find some one {options}").stdout.trim_prefix("{favorite.name}\n")
  if text.contains("No recipe") { return none }

  mismatch = text.cut_text("Mismatch: ").1 else panic("a recipe has a mismatch")
  percent = tasting.Percent.read(mismatch.cut('%').0) else panic("that's a number")
  Card { text, weights: weights_in(day, text), mismatch: percent }
}

fn weights_in(day: Day, text: Str) -> List<(Size, Grams)> {
  text.lines().filter_map(line => {
    (numbers, name) = line.cut_text(" g  ")
    wanted = try name
    leaf = try day.stock.find_where(one => one.name == wanted)
    (Size(leaf), try Grams.read(try numbers.words().get(1)))
  })
}

fn notes_for(day: Day) -> List<Text> {
  List.filled_by(day.favorites[0].levels.size, note => "n{note}")
}

// Follows the owner's steps with `find`, and weighs out one batch at a time.
fn plan_by_hand(day: Day, options: Str, limit: Limit) -> Text {
  var left = day.on_hand.map(grams => Grams.units(grams.units))
  var wanted = List<Grams>.filled(left.size, 0), blocks = List<Text>()
  for order in day.orders {
    favorite = day.favorites[order.favorite]
    var needed: Int = order.batches, aside = Set<Size>()
    for leaf, grams in left {
      if grams == 0 { aside.add(leaf) }
    }

    while needed > 0 {
      var leaves = List<Tea>()
      for leaf, one in day.stock {
        if not aside.has(leaf) { leaves.push(one) }
      }

      found = found_card(day, leaves, favorite, options)
      if found is not some(card) or card.mismatch > limit {
        gives = found.map(bad => "a mismatch of {bad.mismatch}%") else "no recipe"
        title = "{favorite.name}: {needed} of {order.batches} batches"
        var block = "{title} not made\n  What's left gives {gives}.\n"
        match found_card(day, day.stock, favorite, options) {
          some(best) if best.mismatch <= limit => {
            for (leaf, grams) in best.weights { wanted[leaf] += grams * needed }
            block.add("\n{title} after buying\n{best.text}")
          }
          some(best) => {
            block.add("  The whole stock's recipe has a mismatch of {best.mismatch}%, ")
            block.add("though a closer blend may exist.\n")
          }
          none => block.add("  The whole stock gives no recipe within the limit.\n")
        }

        blocks.push(block)
        break
      }

      var made = 0
      while needed > 0 and card.weights.all(((leaf, grams)) => left[leaf] >= grams) {
        for (leaf, grams) in card.weights { left[leaf] -= grams }
        (made, needed) = (made + 1, needed - 1)
      }

      if made > 0 {
        blocks.push("{favorite.name}: {made} of {order.batches} batches\n{card.text}")
      }

      for (leaf, grams) in card.weights {
        if left[leaf] < grams { aside.add(leaf) }
      }
    }
  }

  (blocks + [totals_by_hand(day, left, wanted)]).join("\n")
}

fn totals_by_hand(day: Day, left: [Grams], wanted: [Grams]) -> Text {
  var used = "", to_buy = ""
  for leaf, one in day.stock {
    (taken, missing) = (day.on_hand[leaf] - left[leaf], wanted[leaf] - left[leaf])
    if taken > 0 { used.add("\n  {one.name}: {taken} g, {left[leaf]} g left") }
    if missing > 0 { to_buy.add("\n  {one.name}: {missing} g") }
  }

  if used.is_empty() { used = " nothing" }
  if to_buy.is_empty() { to_buy = " nothing" }
  "Leaf used:{used}\nTo buy:{to_buy}\n"
}

fn options_for(day: Day, max_kinds: FewKinds) -> Text {
  "-k {max_kinds} -b {day.batch} --round {day.increment} -t 0.3"
}

fn run_plan_for(day: Day, options: Str, limit: Limit) -> CommandResult {
  have = List.filled_by(day.stock.size, leaf => "{day.stock[leaf].name},{day.on_hand[leaf]}\n")
  ordered = day.orders.map(one => "{day.favorites[one.favorite].name},{one.batches}\n")
  run_plan_on(PlanInput {
    stock: sheet_text(notes_for(day), day.stock),
    favorites: sheet_text(notes_for(day), day.favorites),
    on_hand: "name,grams\n{have.join("")}",
    orders: "name,batches\n{ordered.join("")}",
    options: "{options} --limit {limit}",
  })
}

test "a plan is what I'd get by running find on what's left, again and again" (
  seed: u32,
  kind: Kind,
  max_kinds: FewKinds,
  limit: Limit,
) with scenarios {
  set_time_limit(120s)
  day = samples.day(seed, kind)
  options = options_for(day, max_kinds)
  with_tool(() => {
    expect run_plan_for(day, options, limit)
      == CommandResult { stdout: plan_by_hand(day, options, limit) }
  })
}

// Rule 13 of NOTES.md. Like the blender, this knows only what's on hand and what was printed.
test "a plan has me buy just what I lack to make every recipe that it prints" (
  seed: u32,
  kind: Kind,
  max_kinds: FewKinds,
  limit: Limit,
) with scenarios {
  set_time_limit(120s)
  day = samples.day(seed, kind)
  with_tool(() => {
    printed = run_plan_for(day, options_for(day, max_kinds), limit).stdout
    var lacking = day.on_hand.map(grams => -Grams.units(grams.units))
    for block in printed.split_text("\n\n") {
      for (leaf, grams) in weights_in(day, block) {
        batches = block.cut_text(": ").1?.cut(' ').0.to_int() else panic("a title has batches")
        lacking[leaf] += grams * batches
      }
    }

    var to_buy = ""
    for leaf, grams in lacking {
      if grams > 0 { to_buy.add("\n  {day.stock[leaf].name}: {grams} g") }
    }

    expect printed.cut_text("To buy:").1
      == if to_buy.is_empty() { " nothing\n" } else { "{to_buy}\n" }
  })
}
