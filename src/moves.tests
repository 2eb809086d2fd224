import ./overruns { bob, overrun_in, trial_in }

fn advises_a_move(years: Str, clues: [Str]) -> Bool {
  overrun = overrun_in(years, clues) else panic("the book fits as it is")
  advice(trial_in(years, clues), overrun, moved => moved) is not none
}

test "a move is advised only if the whole book would then fit" {
  expect advises_a_move("1912", ["Ada is 9910 at the trial", bob])
  expect not advises_a_move("1912", ["Ada is 9911 at the trial", bob])
  expect not advises_a_move("0001 to 9600", ["Ada is 45 at the trial", bob])

  pilate = "Ada is 45 at the trial"
  expect advises_a_move("0033", [pilate, "Bob was born {each("in", "on or after")} 9599"])
  expect not advises_a_move("0033", [pilate, "Bob was born in 9600"])
  expect not advises_a_move("0033", [pilate, "Bob was born 9600 years after the trial"])

  late = "Ada was born 2 years after the trial"
  expect advises_a_move("9999", [late, "Bob was born {each("in", "on or before")} 0401"])
  expect not advises_a_move("9999", [late, "Bob was born in 0400"])
  expect not advises_a_move("9999", [late, "Bob is 9700 at the trial"])
}

test "a move is advised if it would bring a real clash to light" {
  expect advises_a_move("0033", ["Bob was born on 29 February 0033", "Ada is 45 at the trial"])
}
