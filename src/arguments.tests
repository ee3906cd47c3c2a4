test "options may stand anywhere" {
  expected = Arguments { step: 60, tail: 7, allowance: 40, pond: "p", hydrograph: "-" }
  expect parse(["--step", "60", "--tail", "7", "--uplift", "40", "p", "-"]) == expected
  expect parse(["p", "--tail", "000000000000000000000007", "-", "--step", "60", "--uplift", "040"])
    == expected
}

test "there's no table, tail or allowance by default, and one dash doesn't make an option" {
  expect parse(["-p", "-h"])
    == Arguments { step: none, tail: 0, allowance: 0, pond: "-p", hydrograph: "-h" }
}

test "each option's limits are allowed" {
  expect parse(["p", "h", "--step", "1", "--tail", "604800"]).tail == 604_800
  expect parse(["p", "h", "--step", "604800", "--tail", "0"]).step == 604_800
  expect parse(["--uplift", "0", "p", "h"]).allowance == 0
  expect parse(["p", "--uplift", "200", "h"]).allowance == 200
}

test "usage errors" {
  words: List<Setting> = each(
    [],
    ["p"],
    ["p", "h", "x"],
    ["-", "h"],
    ["--help"],
    ["--", "p", "h"],
    ["--", "h"],
    ["p", "h", "--step=1"],
    ["p", "h", "--step"],
    ["p", "h", "--step", "0"],
    ["p", "h", "--step", "604801"],
    ["p", "h", "--tail", "-1"],
    ["p", "h", "--tail", "+1"],
    ["p", "h", "--tail", "1.0"],
    ["p", "h", "--tail", ""],
    ["p", "h", "--tail", "99999999999999999999999"],
    ["p", "h", "--step", "--tail", "1"],
    ["p", "h", "--step", "1", "--step", "1"],
    ["p", "h", "--tail", "0", "--tail", "0"],
    ["p", "h", "--uplift"],
    ["--uplift", "p", "h"],
    ["p", "h", "--uplift", "201"],
    ["p", "h", "--uplift", "-0"],
    ["p", "h", "--uplift", "12.5"],
    ["p", "h", "--uplift", "40%"],
    ["p", "h", "--uplift", "0", "--uplift", "0"],
  )
  expect parse(words) fails UsageError { .. }
}

test "--check may stand before or after POND" {
  words: List<Setting> = each(["--check", "-plan", "p"], ["p", "--check", "-plan"])
  expect asks_for_check(words) and parse_check(words) == CheckArguments { plan: "-plan", pond: "p" }
}

test "usage errors with --check" {
  words: List<Setting> = each(
    ["--check"],
    ["--check", "plan"],
    ["p", "plan", "--check"],
    ["--check", "plan", "p", "h"],
    ["--check", "-", "p"],
    ["--check", "plan", "-"],
    ["--check", "--plan", "p"],
    ["--check", "plan", "--help"],
    ["--check", "--check", "p"],
    ["--check", "plan", "--check", "plan", "p"],
    ["--check", "plan", "p", "--step", "1"],
    ["--tail", "0", "--check", "plan", "p"],
    ["--tail", "--check", "p"],
    ["--check", "plan", "p", "--uplift", "0"],
    ["--check", "plan", "--uplift"],
  )
  expect asks_for_check(words)
  expect parse_check(words) fails UsageError { .. }
}
