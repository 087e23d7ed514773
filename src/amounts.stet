// Reads the two files that only a plan needs: the leaf on hand, and the orders. Each is a CSV file
// that gives an amount for some of a sheet's teas.
import ./flavor { Tea }
import ./naming
import ./recipe { Grams }
import ./sheet { Invalid }

pub const most_on_hand: Grams = 1_000_000_000
pub const most_batches = 10_000
pub const most_orders = 1_000_000

pub type OnHand = Grams where 0 <= it <= most_on_hand
pub type Batches = Int where 1 <= it <= most_batches

// One row of the orders. `favorite` is a position among the favorites.
pub data Order { favorite: Size, batches: Batches }

// Returns the grams of each stocked leaf.
pub fn read_on_hand(text: Str, stock: [Tea]) -> List<OnHand> {
  var on_hand = List<OnHand>.filled(stock.size, 0)
  each_row(text, "grams", stock, "stock", (leaf, cell, line) => {
    on_hand[leaf] = read_grams(cell) else fail Invalid {
      line,
      message: "grams is \"{cell}\", which isn't a number from 0 to 1,000,000,000 "
        + "with at most two decimals",
    }
  })

  on_hand
}

pub fn read_orders(text: Str, favorites: [Tea]) -> List<Order> {
  claim if succeeds { result.size <= most_orders }

  var orders = List<Order>()
  each_row(text, "batches", favorites, "favorites", (favorite, cell, line) => {
    if orders.size == most_orders {
      fail Invalid { line, message: "a plan can't have over {most_orders.with_commas()} orders" }
    }

    batches = read_batches(cell) else fail Invalid {
      line,
      message: "batches is \"{cell}\", which isn't a whole number from 1 to 10,000",
    }

    orders.push(Order { favorite, batches })
  })

  orders
}

// Passes on each row's position among the teas, its second cell and its line.
fn each_row(
  text: Str,
  column: Str,
  teas: [Tea],
  sheet_name: Str,
  handle: fn(Size, Str, Int) fails Invalid,
) {
  var reader = sheet.at_header(text)
  if reader.row.map(cell => naming.key(cell)) != ["name", column] {
    fail Invalid { line: reader.line, message: "expected the header name,{column}" }
  }

  var places = Map<Text, Size>(), seen = Set<Text>()
  for place, tea in teas { places[naming.key(tea.name)] = place }

  while sheet.next_row(edit reader) {
    (row, line) = (reader.row[..], reader.line)
    sheet.check_width(row, 2, line)
    name = sheet.read_name(row[0], "tea", edit seen, line)
    place = places.get(naming.key(row[0]))
      else fail Invalid { line, message: "the {sheet_name} file has no tea called \"{name}\"" }
    handle(place, row[1], line)
  }
}

fn read_grams(cell: Str) -> OnHand? {
  if cell.is_blank() { return 0 }
  OnHand.of(try Grams.read(cell.trim()))
}

type Whole = Decimal(0)

fn read_batches(cell: Str) -> Batches? {
  number = try Whole.read(cell.trim())
  Batches.of(number.units)
}
