// Writes a plan for a person to read.
import unicode
import ./amounts { OnHand, Order }
import ./flavor { Level, Tea }
import ./plan { Plan, Shortfall }
import ./report
import ./sheet { Sheet }

pub fn describe(
  stock: Sheet,
  favorites: [Tea],
  on_hand: [OnHand],
  orders: [Order],
  planned: Plan,
  tolerance: Level,
) -> Text {
  var out = ""
  for at, filling in planned.fillings {
    (favorite, ordered) = (favorites[orders[at].favorite], orders[at].batches)
    name = report.title(favorite)
    for run in filling.made {
      out.add("{name}: {run.batches} of {ordered} batches\n")
      out.add("{report.details(stock, favorite, run.portions, tolerance)}\n")
    }

    if filling.shortfall is some(shortfall) {
      title = "{name}: {shortfall.batches} of {ordered} batches"
      out.add("{title} not made\n{reasons(shortfall)}\n")
      if shortfall.whole_stock is :within_limit(portions) {
        out.add("{title} after buying\n")
        out.add("{report.details(stock, favorite, portions, tolerance)}\n")
      }
    }
  }

  var used = List<Text>(), to_buy = List<Text>()
  for leaf, tea in stock.teas {
    left = planned.left[leaf]
    if left < on_hand[leaf] {
      used.push("{tea.name}: {on_hand[leaf] - left} g, {left} g left")
    }

    if planned.to_buy[leaf] > 0 { to_buy.push("{tea.name}: {planned.to_buy[leaf]} g") }
  }

  out + leaf_list("Leaf used", used) + leaf_list("To buy", to_buy)
}

fn reasons(shortfall: Shortfall) -> Text {
  var out = match shortfall.mismatch {
    some(mismatch) => "  What's left gives a mismatch of {mismatch}%.\n"
    none => "  What's left gives no recipe.\n"
  }

  match shortfall.whole_stock {
    :within_limit(_) => {}
    :over_limit(mismatch) => out.add(
      "  The whole stock's recipe has a mismatch of {mismatch}%, though a closer blend may exist.\n"
    )
    :no_recipe => out.add("  The whole stock gives no recipe within the limit.\n")
  }

  out
}

// It's a table so that each name is shown just as it is in a recipe.
fn leaf_list(heading: Str, lines: [Text]) -> Text {
  if lines.is_empty() { return "{heading}: nothing\n" }
  "{heading}:\n{unicode.format_table(lines.map(line => ["", line]), [])}"
}
