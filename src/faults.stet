// Lists the notes that are too weak or too strong in each lane's cup.
import masks
import ./flight { Lane, lanes }
import ./page { Note }

// A note that's off, packed so that those listed earlier are larger. From the top, it has a bit
// that's set if the note is too weak, 14 bits of gap, 6 of note, inverted, and 10 of wanted level.
pub type Fault = u32
pub const too_weak: Fault = 1 << 30

// In hundredths. A gap from this still fits in a fault.
pub const strongest_cup = 8191

pub inline fn note_of(fault: Fault) -> Note { Int((~fault >> 10) & 63) }
pub inline fn wanted_of(fault: Fault) -> Int { Int(fault & 1023) }

pub inline fn level_of(fault: Fault) -> Int {
  gap = Int((fault >> 16) & 0x3fff)
  wanted_of(fault) + if fault >= too_weak { -gap } else { gap }
}

pub spec fn is_off(got: Int, wanted: Int, tolerance: Int) -> Bool {
  got < wanted - tolerance or got > wanted + tolerance
}

pub spec fn tells(fault: Fault, note: Int, got: Int, wanted: Int) -> Bool {
  note_of(fault) == note
    and level_of(fault) == got
    and wanted_of(fault) == wanted
    and (fault >= too_weak) == (got < wanted)
}

// Each fault tells the truth about a note that's off, and none is left out.
pub spec fn are_those_off(listed: [Fault], got: [Int], wanted: [Int], tolerance: Int) -> Bool {
  got.size == wanted.size
    and (every fault in listed {
      note = note_of(fault)
      fault == 0
        or (note < got.size
          and is_off(got[note], wanted[note], tolerance)
          and tells(fault, note, got[note], wanted[note]))
    })
    and every note in 0..got.size {
      if is_off(got[note], wanted[note], tolerance) {
        any fault in listed { fault != 0 and note_of(fault) == note }
      }
    }
}

pub spec fn in_lane(rows: [[Fault; lanes]], lane: Lane) -> [Fault] { rows.map(row => row[lane]) }

// Only 0 is repeated.
pub spec fn is_falling(listed: [Fault]) -> Bool {
  every j in 0..listed.size {
    every i in 0..j { listed[j] == 0 or listed[i] > listed[j] }
  }
}

// The fault is 0 if the note is close enough.
pub spec fn is_verdict(fault: Fault, note: Int, got: Int, wanted: Int, tolerance: Int) -> Bool {
  fault < 2 * Int(too_weak)
    and if is_off(got, wanted, tolerance) {
      fault != 0 and tells(fault, note, got, wanted)
    } else {
      fault == 0
    }
}

pub inline fn judge(
  note: Note,
  got: [u32; lanes],
  wanted: [u32; lanes],
  tolerance: u32,
) -> [Fault; lanes] {
  proved require every k in 0..lanes { got[k] <= strongest_cup and wanted[k] < 1024 }
  claim every k in 0..lanes { is_verdict(result[k], note, got[k], wanted[k], tolerance) }

  var row = [Fault(0); lanes]
  for k in 0..lanes { row[k] = verdict(note, got[k], wanted[k], tolerance) }

  row
}

inline fn verdict(note: Note, got: u32, wanted: u32, tolerance: u32) -> Fault {
  proved require got <= strongest_cup, wanted < 1024
  claim is_verdict(result, note, got, wanted, tolerance)

  gap = max(got, wanted) - min(got, wanted)
  fault = (if got < wanted { too_weak } else { 0 }) | (gap << 16) | (u32(63 - note) << 10) | wanted
  if gap > tolerance { fault } else { 0 }
}

// Sorts each lane by finding its largest that's left, until no lane has any.
pub inline fn largest_first(verdicts: [[Fault; lanes]]) -> List<[Fault; lanes]> {
  claim every k in 0..lanes { has_down_to(in_lane(result, k), in_lane(verdicts, k), 0) }

  var sorted = List<[Fault; lanes]>(), last = [Fault.max_value(); lanes]
  sorted.reserve(verdicts.size + 1)
  loop {
    invariant every k in 0..lanes {
      has_down_to(in_lane(sorted, k), in_lane(verdicts, k), last[k])
    }

    next = largest_below(verdicts, last)
    sorted.push(next)
    prove every k in 0..lanes {
      has_down_to(in_lane(sorted, k), in_lane(verdicts, k), next[k])
    }

    if masks.bitmask_x16(k => next[k] != 0) == 0 { return sorted }
    last = next
  }
}

inline fn largest_below(verdicts: [[Fault; lanes]], last: [Fault; lanes]) -> [Fault; lanes] {
  claim every k in 0..lanes { is_largest_below(result[k], in_lane(verdicts, k), last[k]) }

  var next = [Fault(0); lanes]
  for row in verdicts {
    for k in 0..lanes {
      next[k] = max(next[k], if row[k] < last[k] { row[k] } else { 0 })
    }
  }

  next
}

spec fn is_largest_below(next: Fault, verdicts: [Fault], last: Fault) -> Bool {
  (next == 0 or (next < last and verdicts.has(next)))
    and every fault in verdicts { fault <= next or fault >= last }
}

// The list has the faults from the largest down to `last`, and no others.
pub spec fn has_down_to(sorted: [Fault], verdicts: [Fault], last: Fault) -> Bool {
  is_falling(sorted)
    and (every fault in sorted { fault >= last and (fault == 0 or verdicts.has(fault)) })
    and every fault in verdicts {
      fault == 0 or fault == Fault.max_value() or fault < last or sorted.has(fault)
    }
}

pub proof fn sorting_loses_none(
  sorted: [Fault],
  verdicts: [Fault],
  got: [Int],
  wanted: [Int],
  tolerance: Int,
) {
  require has_down_to(sorted, verdicts, 0), got.size == verdicts.size, wanted.size == verdicts.size
  require every note, fault in verdicts {
    is_verdict(fault, note, got[note], wanted[note], tolerance)
  }

  claim are_those_off(sorted, got, wanted, tolerance)
}
