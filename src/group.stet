// Up to n chosen leaves of each lane, laid out by note, so that their sums stay in registers.
import ./descent
import ./flight { Lane, Row, Steps, lanes, no_leaf }
import ./page { NoteCount }
import ./pantry { Pantry, Quad, has_note, is_sparse, level_at, note_at, part_at }
import ./pursuit { step_share }
import ./sparse { Residuals, with_products }
import ./truth { Truth }

pub data Group<n> { leaves: [[u32; lanes]; n], parts: List<[Row; n]> }

// Each slot has its leaf's direction, and an empty one has zeros.
pub spec fn Group.is_true(self, right: Truth) -> Bool {
  @parts.size == right.note_count and every slot in 0..n {
    every k in 0..lanes { has_leaf(@parts, slot, k, @leaves[slot][k], right) }
  }
}

spec fn has_leaf<n>(parts: [[Row; n]], slot: Int, lane: Lane, leaf: Int, right: Truth) -> Bool {
  0 <= slot < n and (leaf == no_leaf or leaf < right.directions.size) and every note, row in parts {
    row[slot][lane] == if leaf == no_leaf { 0.0 } else { right.part(leaf, note) }
  }
}

pub inline fn of<n>(
  chosen: [[u32; lanes]],
  stock: Pantry,
  note_count: NoteCount,
  right: ProofOnly<Truth>,
) -> Group<n> {
  proved require chosen.size <= n, right.is_about(stock), right.note_count == note_count
  claim result.is_true(right)
  claim every slot in 0..n {
    every k in 0..lanes {
      result.leaves[slot][k] == if slot < chosen.size { chosen[slot][k] } else { no_leaf }
    }
  }

  var leaves = [[no_leaf; lanes]; n], parts = List.filled(note_count, [[F32(0); lanes]; n])
  leaves[..chosen.size].copy_from(chosen)
  for slot, row in chosen {
    for lane, leaf in row {
      invariant every at in 0..n {
        every k in 0..lanes {
          has_leaf(
            parts,
            at,
            k,
            if at < slot + Int(k < lane) { chosen[at][k] } else { no_leaf },
            right,
          )
        }
      }

      if leaf == no_leaf { continue }
      quads = stock.sparse_direction(leaf, proof_only(note_count))
      put(edit parts, slot, lane, quads, proof_only(right.direction(leaf)))
    }
  }

  Group { leaves, parts }
}

inline fn put<n>(
  edit parts: [[Row; n]],
  slot: Size,
  lane: Lane,
  quads: [Quad],
  direction: ProofOnly<List<F32>>,
) {
  proved require slot < n, is_sparse(quads, direction), direction.size == parts.size
  proved require every note, part in direction { part >= 0.0 and parts[note][slot][lane] == 0.0 }
  claim every note, part in direction { parts[note][slot][lane] == part }
  claim differ_only_in(slot, lane, parts, old parts)

  for at, quad in quads {
    for j in 0..4 {
      invariant every note, part in direction {
        parts[note][slot][lane] == if has_note(quads, 4 * at + j, note) { part } else { 0.0 }
      }

      prove note_at(quads, 4 * at + j) == quad.notes[j]
        and identical(part_at(quads, 4 * at + j), quad.parts[j])
      parts[quad.notes[j]][slot][lane] = quad.parts[j]
    }
  }
}

spec fn differ_only_in<n>(slot: Int, lane: Lane, a: [[Row; n]], b: [[Row; n]]) -> Bool {
  a.size == b.size and every note in 0..a.size {
    every at in 0..n {
      every k in 0..lanes {
        (at == slot and k == lane) or identical(a[note][at][k], b[note][at][k])
      }
    }
  }
}

pub spec fn Group.has_scores(self, scores: Row, slot: Int, right: Truth, count: Int) -> Bool {
  0 <= slot < n and every k in 0..lanes {
    @leaves[slot][k] == no_leaf or scores[k] == right.score(@leaves[slot][k], k, count)
  }
}

pub spec fn Group.has_all(self, steps: Steps) -> Bool {
  every k in 0..lanes {
    if steps.scores[k] > 0.0 {
      steps.leaves[k] != no_leaf and any slot in 0..n { @leaves[slot][k] == steps.leaves[k] }
    }
  }
}

// Takes steps whose leaves are all in this group, and returns the group's new scores.
pub inline fn Group.step_and_score(
  self,
  edit rows: Residuals,
  steps: Steps,
  right: ProofOnly<Truth>,
) -> [Row; n] {
  proved require right.is_sound(), @is_true(right), @has_all(steps)
  proved require every k in 0..lanes { right.is_due(rows, steps, k) }
  claim every k in 0..lanes { right.is_in(rows, k) }
  claim every slot in 0..n { @has_scores(result[slot], slot, right, right.note_count) }

  added = amounts(steps)
  var scores = [[F32(0); lanes]; n]
  for note, parts in @parts {
    invariant every done in 0..note {
      every k in 0..lanes { rows[done][k] == right.note(k, done) }
    }

    invariant every slot in 0..n { @has_scores(scores[slot], slot, right, note) }

    own = parts_for(steps, @leaves, parts)
    left = less_products(rows[note], added, own)
    prove every k in 0..lanes { left[k] == right.note(k, note) } by {
      step_is_true(self, right, old rows, steps, k, note, own[k])
    }

    rows[note] = left
    for slot in 0..n {
      invariant every at in 0..n { @has_scores(scores[at], at, right, note + Int(at < slot)) }

      spec earlier = scores[slot]
      scores[slot] = with_products(scores[slot], parts[slot], left)
      prove every k in 0..lanes {
        if @leaves[slot][k] != no_leaf {
          scores[slot][k] == right.score(@leaves[slot][k], k, note + 1)
        }
      } by {
        truth.scores_one_more(right, @leaves[slot][k], k, note, parts[slot][k], left[k], earlier[k])
      }
    }
  }

  scores
}

// Returns each lane's part of its step's leaf. A lane whose leaf isn't there gets the first slot's.
inline fn parts_for<n>(steps: Steps, leaves: [[u32; lanes]; n], parts: [Row; n]) -> Row {
  claim every k in 0..lanes { is_picked(result[k], steps.leaves[k], leaves, parts, k, n) }

  var own = parts[0]
  for slot in 1..n {
    own = where_equal(leaves[slot], steps.leaves, parts[slot], own)
  }

  own
}

spec fn is_picked<n>(
  part: F32,
  leaf: u32,
  leaves: [[u32; lanes]; n],
  parts: [Row; n],
  lane: Lane,
  count: Int,
) -> Bool {
  any slot in 0..min(count, n) {
    identical(part, parts[slot][lane])
      and (leaves[slot][lane] == leaf
        or every other in 0..min(count, n) { leaves[other][lane] != leaf })
  }
}

inline fn where_equal(a: [u32; lanes], b: [u32; lanes], then: Row, otherwise: Row) -> Row {
  claim every k in 0..lanes {
    identical(result[k], if a[k] == b[k] { then[k] } else { otherwise[k] })
  }

  var row = otherwise
  for k in 0..lanes {
    (yes, no) = (then[k], otherwise[k])
    row[k] = if a[k] == b[k] { yes } else { no }
  }

  row
}

inline fn amounts(steps: Steps) -> Row {
  claim every k in 0..lanes { identical(result[k], amount(steps.scores[k])) }

  var row = [F32(0); lanes]
  for k in 0..lanes { row[k] = amount(steps.scores[k]) }
  row
}

inline fn amount(score: F32) -> F32 {
  if score > 0.0 { step_share * score } else { 0.0 }
}

inline fn less_products(sums: Row, a: Row, b: Row) -> Row {
  claim every k in 0..lanes { identical(result[k], sums[k] - a[k] * b[k]) }

  var row = sums
  for k in 0..lanes { row[k] = sums[k] - a[k] * b[k] }
  row
}

proof fn step_is_true<n>(
  group: Group<n>,
  right: Truth,
  rows: Residuals,
  steps: Steps,
  lane: Lane,
  note: Size,
  part: F32,
) {
  spec added = amount(steps.scores[lane])

  require right.is_sound(), group.is_true(right), group.has_all(steps), note < right.note_count
  require right.is_due(rows, steps, lane),
    is_picked(part, steps.leaves[lane], group.leaves, group.parts[note], lane, n)

  claim rows[note][lane] - added * part == right.note(lane, note)

  if steps.scores[lane] > 0.0 {
    equal_parts_explain_alike(rows[note][lane], added, part, right.part(steps.leaves[lane], note))
  }
}

proof fn equal_parts_explain_alike(unexplained: F32, added: F32, a: F32, b: F32) {
  require a == b, descent.lowest <= unexplained <= 11.0, 0.0 <= added <= 20_000.0, 0.0 <= b <= 1.01

  claim unexplained - added * a == unexplained - added * b
}
