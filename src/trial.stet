// Runs both searches on made-up teas, and compares them.
import random
import ./flavor { Tea }
import ./invent
import ./plain
import ./pursuit { Step }
import ./recipe
import ./report
import ./search
import ./settings { Settings }
import ./sheet { Sheet }
import ./tasting

pub const tea_count = 4000
pub const favorite_count = 1000

// `differences` counts the favorites on which the two searches disagree.
pub data Outcome { text: Text, differences: Int }

pub fn run(seed: Int, teas: Size, lost: Size, settings: Settings) -> Outcome {
  require teas > 0, lost > 0

  var rng = random.new(seed)
  stock = invent.stock(edit rng, teas)
  favorites = invent.favorites(edit rng, stock.teas, lost)

  start = Clock.monotonic()
  found = search.search(stock.teas, favorites, settings.max_kinds)
  middle = Clock.monotonic()
  expected = plain.search(stock.teas, favorites, settings.max_kinds)
  end = Clock.monotonic()

  differences = count_differences(found, expected)
  step_count = found.sum(steps => steps.size)
  var text = "Trial {seed}: {teas.with_commas()} teas, {stock.notes.size} flavor notes, "
  text.add("{lost.with_commas()} lost favorites\n")
  text.add("Vector search: {milliseconds(middle - start)}, on all cores\n")
  text.add("Plain search: {milliseconds(end - middle)}, on one core\n")
  text.add(
    if differences == 0 {
      "They agree exactly on the leaf and score of all {step_count.with_commas()} steps.\n"
    } else {
      "They DISAGREE on {differences.with_noun("favorite", "favorites")}.\n"
    }
  )
  text.add(examples(stock, favorites, found, settings))
  Outcome { text, differences }
}

// A step's score is above zero, so two that are equal have the same bits.
fn count_differences(found: [List<Step>], expected: [List<Step>]) -> Int {
  require found.size == expected.size

  var count = 0
  for at, steps in found { count += Int(steps != expected[at]) }
  count
}

// Shows the best, median and worst recipes.
fn examples(stock: Sheet, favorites: [Tea], found: [List<Step>], settings: Settings) -> Text {
  proved require every steps in found {
    pursuit.keeps_to(steps, stock.teas.size, settings.max_kinds)
  }

  mismatches = List.filled_by(favorites.size, at => {
    portions =
      recipe.weigh(stock.teas, found[at], settings.max_kinds, settings.batch, settings.increment)
    tasting.taste(stock.teas, portions, favorites[at]).mismatch
  })

  ranked = List.filled_by(favorites.size, at => at).sorted_by(at => mismatches[at])

  var text = ""
  for (title, rank) in [("Best", 0), ("Median", ranked.size / 2), ("Worst", ranked.size - 1)] {
    at = ranked[rank]
    text.add("\n{title} match: {report.describe(stock, favorites[at], found[at], settings)}")
  }

  text
}

fn milliseconds(time: Duration) -> Text { "{(time.float_seconds() * 1000.0).to_fixed(1)} ms" }
