const clean = Mark { lateness: 0, is_hinted: false, traps: [:hundred, :ident] }
const hinted = Mark { ..clean, is_hinted: true }
const forgetful = Mark { ..clean, lateness: 12, slips: [:ident] }

test "the commonest slip comes first, with its outcomes in order" {
  found = tally([forgetful, hinted, clean, forgetful])
  expect found[0] == Habit { slip: :ident, outcomes: [:slipped, :cleared, :slipped] }
  expect found[1] == Habit { slip: :hundred, outcomes: [:cleared] }
  expect found[..3].map(habit => habit.trend()) == [:stubborn, :sound, :untried]
}

test "a habit fades after two unaided fits" {
  expect tally([forgetful, clean, hinted])[0].trend() == :stubborn
  expect tally([forgetful, clean, clean])[0].trend() == :fading
}

expect commonest([]) is none
expect commonest([clean]) is none
expect commonest([clean, forgetful]) == :ident
