// Turns a search's steps into weights for a batch.
import ./flavor { Tea }
import ./pursuit { MaxKinds, Step, kinds_in }

pub type Grams = Decimal(2)
pub type Batch = Grams where it > 0

// The smallest amount that the blender's scale shows.
pub type Increment = Grams where 0.01 <= it <= 1000

// A number of increments.
type Count = Decimal(0)

// `leaf` is a position in the stock.
pub data Portion { leaf: Size, grams: Grams }

// The amounts are scaled to whole numbers that add up to about this, to split the batch exactly.
pub const whole_blend = 1e15
pub const largest_share = 1 << 50

pub spec fn each_leaf_once(portions: [Portion]) -> Bool {
  every leaf: Int { portions.count(portion => portion.leaf == leaf) <= 1 }
}

// Rules 1, 2 and 3 of NOTES.md. The batch is in hundredths of a gram.
pub spec fn keeps_rules(portions: [Portion], leaf_count: Int, max_kinds: Int, batch: Int) -> Bool {
  (every portion in portions { portion.leaf < leaf_count and portion.grams > 0 })
    and each_leaf_once(portions)
    and portions.size <= max_kinds
    and (portions.is_empty() or portions.sum(portion => portion.grams.units) == batch)
}

// The first half of rule 12 of NOTES.md.
pub spec fn can_be_weighed(portions: [Portion], increment: Increment) -> Bool {
  every portion in portions { portion.grams.units % increment.units == 0 }
}

// The second half: each leaf is less than an increment from its share of the batch, even if it's
// left out. `lengths` has the strength of each stocked leaf.
pub spec fn is_in_proportion(
  portions: [Portion],
  steps: [Step],
  lengths: [F64],
  batch: Int,
  increment: Increment,
) -> Bool {
  whole = shares_in(steps, lengths).sum()
  portions.is_empty() == steps.is_empty()
    and (every portion in portions {
      kinds_in(steps).has(portion.leaf)
        and is_near(
          portion.grams.units,
          increment.units,
          batch,
          share_in(steps, lengths, portion.leaf),
          whole,
        )
    })
    and every leaf in kinds_in(steps) {
      is_near(0, increment.units, batch, share_in(steps, lengths, leaf), whole)
        or any portion in portions { portion.leaf == leaf }
    }
}

// The part is less than `margin` from `amount * share / whole`.
pub spec fn is_near(part: Int, margin: Int, amount: Int, share: Int, whole: Int) -> Bool {
  (part - margin) * whole < amount * share < (part + margin) * whole
}

// The part is less than 1 from `amount * share / whole`.
pub spec fn is_fair(part: Int, amount: Int, share: Int, whole: Int) -> Bool {
  (part - 1) * whole < amount * share < (part + 1) * whole
}

// A fair number of increments is a weight that keeps rule 12.
pub proof fn fair_count_is_near(count: Int, increment: Int, batch: Int, share: Int, whole: Int) {
  require increment > 0, batch >= 0, batch % increment == 0
  require is_fair(count, batch / increment, share, whole)

  claim is_near(count * increment, increment, batch, share, whole)
  claim count * increment % increment == 0
}

pub spec fn shares_in(steps: [Step], lengths: [F64]) -> [Int] {
  kinds_in(steps).map(leaf => share_in(steps, lengths, leaf))
}

// The leaf's part of all that the steps added, out of `whole_blend`.
pub spec fn share_in(steps: [Step], lengths: [F64], leaf: Int) -> Int {
  total = total_of(kinds_in(steps).map(kind => added(steps, lengths, kind)))
  (added(steps, lengths, leaf) / total * whole_blend).to_int_clamped(0, largest_share)
}

// How much of the leaf the steps added.
pub spec fn added(steps: [Step], lengths: [F64], leaf: Int) -> F64 {
  last = steps.last() else return 0.0
  earlier = added(steps[..steps.size - 1], lengths, leaf)
  if last.leaf != leaf { return earlier }
  earlier + F64(pursuit.step_share * last.score) / (lengths.get(leaf) else 1.0)
}

pub spec fn total_of(amounts: [F64]) -> F64 {
  claim not identical(result, -0.0)

  last = amounts.last() else return 0.0
  total_of(amounts[..amounts.size - 1]) + last
}

spec fn lengths_of(stock: [Tea]) -> [F64] { stock.map(leaf => pursuit.length(leaf.levels)) }

// Returns the portions, heaviest first. A leaf whose share rounds to nothing is left out.
pub fn weigh(
  stock: [Tea],
  steps: [Step],
  max_kinds: MaxKinds,
  batch: Batch,
  increment: Increment,
) -> List<Portion> {
  proved require pursuit.keeps_to(steps, stock.size, max_kinds)
  proved require batch.units % increment.units == 0
  claim keeps_rules(result, stock.size, max_kinds, batch.units)
  claim can_be_weighed(result, increment)
  claim is_in_proportion(result, steps, lengths_of(stock), batch.units, increment)

  if steps.is_empty() { return [] }

  leaves = leaves_of(steps)
  counts = Count.units(batch.units / increment.units).split_by_weights(shares(stock, steps, leaves))
    else panic("every step adds some leaf")
  weights = counts.map(count => Grams.units(count.units * increment.units))

  spec lengths = lengths_of(stock)
  spec whole = shares_in(steps, lengths).sum()
  prove every at, leaf in leaves {
    weights[at] >= 0
      and weights[at].units % increment.units == 0
      and is_near(
        weights[at].units,
        increment.units,
        batch.units,
        share_in(steps, lengths, leaf),
        whole,
      )
  } by {
    fair_count_is_near(
      counts[at].units,
      increment.units,
      batch.units,
      share_in(steps, lengths, leaf),
      whole,
    )
  }

  var portions = List<Portion>()
  for at, leaf in leaves {
    invariant portions.sum(portion => portion.grams.units) == weights[..at].sum(w => w.units)
    invariant every portion in portions { leaves[..at].has(portion.leaf) and portion.grams > 0 }
    invariant each_leaf_once(portions) and can_be_weighed(portions, increment)
    invariant every portion in portions {
      is_near(
        portion.grams.units,
        increment.units,
        batch.units,
        share_in(steps, lengths, portion.leaf),
        whole,
      )
    }

    // A leaf is only left out if its weight is 0.
    invariant every done in 0..at {
      weights[done] == 0 or any portion in portions { portion.leaf == leaves[done] }
    }

    if weights[at] > 0 { portions.push(Portion { leaf, grams: weights[at] }) }
  }

  portions.sort_by(portion => -portion.grams.units)
  portions
}

// Returns each leaf once, in the order that they were first picked.
fn leaves_of(steps: [Step]) -> List<Size> {
  claim result == kinds_in(steps)
  claim every i in 0..result.size { not result[..i].has(result[i]) }

  var leaves = List<Size>()
  for step in steps { leaves.push_unique(step.leaf) }
  leaves
}

fn shares(stock: [Tea], steps: [Step], leaves: [Size]) -> List<Int> {
  proved require leaves == kinds_in(steps), every leaf in leaves { leaf < stock.size }
  claim result == shares_in(steps, lengths_of(stock))

  amounts = leaves.map(leaf => amount_of(leaf, stock, steps))
  total = amounts.sum()
  prove identical(total, total_of(amounts))
  amounts.map(
    amount => (amount / total * whole_blend).to_int(0, largest_share)
      else panic("a share is at most 1")
  )
}

fn amount_of(leaf: Size, stock: [Tea], steps: [Step]) -> F64 {
  claim identical(result, added(steps, lengths_of(stock), leaf))

  length = pursuit.length(stock[leaf].levels)
  var amount = 0.0
  for step in steps {
    if step.leaf == leaf { amount += step.amount(length) }
  }

  amount
}
