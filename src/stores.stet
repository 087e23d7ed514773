// What the fast path keeps of each sheet.
import ./cards
import ./load { Store }
import ./page { Page }
import ./pantry { Pantry }
import ./pen { Labels }

pub data Stock { pantry: Pantry, labels: Labels }

pub Stock is Store {
  fn of(take teas: Page) -> Stock {
    Stock { pantry: Pantry.of(teas), labels: cards.leaf_labels(teas) }
  }

  fn append(edit self, take more: Stock) {
    @pantry.append(more.pantry)
    @labels.append(more.labels)
  }
}

// No page is empty.
pub data Favorites { pages: List<Page> }

pub Favorites is Store {
  fn of(take teas: Page) -> Favorites {
    var only = teas
    only.shrink_to_fit()
    Favorites { pages: if only.count() == 0 { [] } else { [only] } }
  }

  fn append(edit self, take more: Favorites) { @pages.append(take more.pages) }
}
