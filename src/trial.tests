import ./samples { usual }

test "a small trial agrees, and shows three recipes" {
  outcome = run(each(1, 2), 40, 7, Settings { ..usual, max_kinds: each(1, 5) })

  expect outcome.differences == 0
  expect outcome.text.contains(": 40 teas, 48 flavor notes, 7 lost favorites\n")
  expect outcome.text.count("Mismatch: ") == 3
}

test "another leaf, or a score that's one bit off, is a difference" {
  step = Step { leaf: 3, score: 1.5 }
  off_by_a_bit = Step { ..step, score: F32.from_bits(step.score.bits() + 1) }
  found: List<List<Step>> = [[step], [Step { ..step, leaf: 4 }], [off_by_a_bit], [step, step]]
  expect count_differences(found, [[step], [step], [step], [step]]) == 3
}
