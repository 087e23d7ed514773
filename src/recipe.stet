// Turns a search's steps into weights for a batch.
import ./flavor { Tea }
import ./pursuit { MaxKinds, Step }

pub type Grams = Decimal(2)
pub type Batch = Grams where it > 0

// `leaf` is a position in the stock.
pub data Portion { leaf: Size, grams: Grams }

// The amounts are scaled to whole numbers that add up to about this, to split the batch exactly.
pub const whole_blend = 1e15

pub spec fn each_leaf_once(portions: [Portion]) -> Bool {
  every leaf: Int { portions.count(portion => portion.leaf == leaf) <= 1 }
}

// Returns the portions, heaviest first. A leaf whose share rounds to nothing is left out.
pub fn weigh(stock: [Tea], steps: [Step], max_kinds: MaxKinds, batch: Batch) -> List<Portion> {
  claim result.size <= max_kinds
  claim every portion in result { portion.leaf < stock.size and portion.grams > 0 }
  claim each_leaf_once(result)
  claim result.is_empty() == steps.is_empty()
  claim result.is_empty() or result.sum(portion => portion.grams.units) == batch.units

  if steps.is_empty() { return [] }

  leaves = leaves_of(steps)
  if leaves.size > max_kinds { panic("the search used too many kinds") }
  if leaves.any(leaf => leaf >= stock.size) { panic("the search used a leaf that isn't stocked") }

  weights = Grams.units(batch.units).split_by_weights(shares(stock, steps, leaves))
    else panic("every step adds some leaf")

  var portions = List<Portion>()
  for at, leaf in leaves {
    invariant portions.sum(portion => portion.grams.units) == weights[..at].sum(w => w.units)
    invariant every portion in portions { leaves[..at].has(portion.leaf) and portion.grams > 0 }
    invariant each_leaf_once(portions)

    if weights[at] > 0 { portions.push(Portion { leaf, grams: weights[at] }) }
  }

  portions.sort_by(portion => -portion.grams.units)
  portions
}

// Returns each leaf once, in the order that they were first picked.
fn leaves_of(steps: [Step]) -> List<Size> {
  claim every i in 0..result.size { not result[..i].has(result[i]) }

  var leaves = List<Size>()
  for step in steps { leaves.push_unique(step.leaf) }
  leaves
}

fn shares(stock: [Tea], steps: [Step], leaves: [Size]) -> List<Int> {
  claim result.size == leaves.size

  amounts = leaves.map(leaf => amount_of(leaf, stock, steps))
  total = amounts.sum()
  amounts.map(amount => (amount / total * whole_blend).to_int() else panic("a share is at most 1"))
}

fn amount_of(leaf: Size, stock: [Tea], steps: [Step]) -> F64 {
  var amount = 0.0
  for step in steps {
    if step.leaf == leaf { amount += step.amount(stock[leaf]) }
  }

  amount
}
