// The course that a search has to take, as pursuit.stet describes it. This is only for claims.
// There's one such course for each favorite, so any two searches that follow it agree.
import ./flavor { Tea }
import ./intensity { highest, is_under_a_third }
import ./pursuit { Step, is_unbeaten, kinds_in, score_of }

// All that decides one favorite's steps.
pub spec data Course {
  directions: List<List<F32>>,
  intensities: List<Int>,
  favorite_intensity: Int,
  first_residual: List<F32>,
  choosing_floor: F32,
  topping_up_floor: F32,
  max_kinds: Int,
}

pub spec fn of(stock: [Tea], favorite: Tea, max_kinds: Int) -> Course {
  Course {
    directions: directions_of(stock),
    intensities: intensities_of(stock),
    favorite_intensity: highest(favorite.hundredths()),
    first_residual: pursuit.first_residual(favorite),
    choosing_floor: pursuit.choosing_floor(favorite),
    topping_up_floor: pursuit.topping_up_floor(favorite),
    max_kinds,
  }
}

pub spec fn directions_of(stock: [Tea]) -> [List<F32>] {
  stock.map(leaf => pursuit.direction_of(leaf.hundredths()))
}

pub spec fn intensities_of(stock: [Tea]) -> [Int] { stock.map(leaf => highest(leaf.hundredths())) }

// The leaf is stocked, and isn't too faint.
pub spec fn Course.may_use(self, leaf: Int) -> Bool {
  0 <= leaf < @intensities.size and not is_under_a_third(@intensities[leaf], @favorite_intensity)
}

pub spec fn Course.direction(self, leaf: Int) -> [F32] { @directions.get(leaf) else [] }

pub spec fn subtracted(residual: [F32], direction: [F32], score: F32) -> [F32] {
  range_list(0, residual.size).map(note => {
    residual[note] - pursuit.step_share * score * (direction.get(note) else 0.0)
  })
}

pub spec fn Course.residual(self, steps: [Step]) -> [F32] {
  claim result.size == @first_residual.size

  last = steps.last() else return @first_residual
  subtracted(@residual(steps[..steps.size - 1]), @direction(last.leaf), last.score)
}

// What a leaf scores after these steps.
pub spec fn Course.score(self, steps: [Step], leaf: Int) -> F32 {
  score_of(@direction(leaf), @residual(steps), @first_residual.size)
}

// After these steps, the whole stock still competes, and a leaf is good enough.
pub spec fn Course.is_choosing(self, steps: [Step]) -> Bool {
  (steps.is_empty() or @is_choosing(steps[..steps.size - 1]))
    and kinds_in(steps).size < @max_kinds
    and any leaf in 0..@directions.size { @may_use(leaf) and @score(steps, leaf) > @choosing_floor }
}

// The step has the best of the leaves that compete, with its score, which is above the floor.
pub spec fn Course.is_next(self, steps: [Step], step: Step) -> Bool {
  step.score > 0.0
    and step.score == @score(steps, step.leaf)
    and if @is_choosing(steps) {
      step.leaf < @directions.size
        and @may_use(step.leaf)
        and step.score > @choosing_floor
        and every leaf in 0..@directions.size {
          if @may_use(leaf) {
            is_unbeaten(step.leaf, step.score, leaf, @score(steps, leaf))
          }
        }
    } else {
      kinds_in(steps).has(step.leaf)
        and step.score > @topping_up_floor
        and every leaf in kinds_in(steps) {
          is_unbeaten(step.leaf, step.score, leaf, @score(steps, leaf))
        }
    }
}

pub spec fn Course.starts_with(self, steps: [Step]) -> Bool {
  last = steps.last() else return true
  @starts_with(steps[..steps.size - 1]) and @is_next(steps[..steps.size - 1], last)
}

// Each step has its own leaf's score, to the bit, whether or not that leaf was the best.
pub spec fn Course.has_scores(self, steps: [Step]) -> Bool {
  claim result or not @starts_with(steps)

  last = steps.last() else return true
  earlier = steps[..steps.size - 1]
  @has_scores(earlier) and last.score > 0.0 and last.score == @score(earlier, last.leaf)
}

// These are all of its steps.
pub spec fn Course.has_steps(self, steps: [Step]) -> Bool {
  @starts_with(steps)
    and not @is_choosing(steps)
    and every leaf in kinds_in(steps) { not (@score(steps, leaf) > @topping_up_floor) }
}

// Each favorite has the steps of its own course.
pub spec fn are_followed(
  stock: [Tea],
  favorites: [Tea],
  max_kinds: Int,
  found: [List<Step>],
) -> Bool {
  found.size == favorites.size
    and every at in 0..found.size { of(stock, favorites[at], max_kinds).has_steps(found[at]) }
}

pub proof fn keeps_to_the_stock(course: Course, steps: [Step]) {
  require course.max_kinds >= 0, course.starts_with(steps)

  claim pursuit.keeps_to(steps, course.directions.size, course.max_kinds)
  claim every step in steps { course.may_use(step.leaf) }

  if not steps.is_empty() { keeps_to_the_stock(course, steps[..steps.size - 1]) }
}

pub proof fn all_agree(
  stock: [Tea],
  favorites: [Tea],
  max_kinds: Int,
  a: [List<Step>],
  b: [List<Step>],
) {
  require are_followed(stock, favorites, max_kinds, a)
  require are_followed(stock, favorites, max_kinds, b)

  claim identical(a, b)

  prove every at in 0..favorites.size { identical(a[at], b[at]) } by {
    has_one_answer(of(stock, favorites[at], max_kinds), a[at], b[at])
  }
}

proof fn has_one_answer(course: Course, a: [Step], b: [Step]) {
  require course.has_steps(a), course.has_steps(b)

  claim identical(a, b)

  if a.size <= b.size { never_forks(course, a, b) } else { never_forks(course, b, a) }
}

proof fn never_forks(course: Course, short: [Step], long: [Step]) {
  require short.size <= long.size, course.starts_with(short), course.starts_with(long)
  decreases long.size

  claim identical(short, long[..short.size])
  claim short.size == long.size or course.is_next(short, long[short.size])

  if short.size < long.size {
    never_forks(course, short, long[..long.size - 1])
  } else if not short.is_empty() {
    never_forks(course, short[..short.size - 1], long[..long.size - 1])
  }
}
