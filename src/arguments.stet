// Reads the command line. std/cli isn't used, since it has `--help`, `--` and `--step=N`, and takes
// `-x` for an option, none of which the spec allows.
import system { Setting }
import ./report { Step }
import ./units { Percent, Seconds, max_percent, max_seconds }

pub const check_synopsis = "pondroute --check PLAN POND"

pub const synopsis =
  "pondroute [--step N] [--tail N] [--uplift PERCENT] POND HYDRO, or {check_synopsis}"

pub data UsageError { reason: Text }

pub data Arguments {
  step: Step?,
  tail: Seconds,
  allowance: Percent,
  pond: Setting,
  hydrograph: Setting,
}

// Reads the argument after an option, if there is one.
fn option_value(option: Str, value: Setting?, least: Size, most: Size) -> Int {
  claim if succeeds { least <= result <= most }

  if value?.parse_digits(10) is some(number) and least <= number <= most { return Int(number) }

  fail UsageError { reason: "{option} needs a whole number from {least} to {most}" }
}

pub fn parse(words: [Setting]) -> Arguments {
  var step: Step? = none, tail: Seconds? = none, allowance: Percent? = none
  var paths = List<Setting>(), at = 0
  while words.get(at) is some(word) {
    if not word.starts_with("--") {
      paths.push(word)
      at += 1
      continue
    }

    if word == "--step" and step is none {
      step = option_value(word, words.get(at + 1), least: 1, most: max_seconds)
    } else if word == "--tail" and tail is none {
      tail = option_value(word, words.get(at + 1), least: 0, most: max_seconds)
    } else if word == "--uplift" and allowance is none {
      allowance = option_value(word, words.get(at + 1), least: 0, most: max_percent)
    } else {
      fail UsageError { reason: "unknown or repeated option {word}" }
    }

    at += 2
  }

  [pond, hydrograph] = paths else fail UsageError { reason: "expected two paths" }
  if pond == "-" { fail UsageError { reason: "POND can't be standard input" } }
  Arguments { step, tail: tail else 0, allowance: allowance else 0, pond, hydrograph }
}

pub data CheckArguments { plan: Setting, pond: Setting }

// Whether these are for `parse_check`, and not `parse`.
pub fn asks_for_check(words: [Setting]) -> Bool { words.any(word => word == "--check") }

pub fn parse_check(words: [Setting]) -> CheckArguments {
  given = match words {
    [option, plan, pond] if option == "--check" => CheckArguments { plan, pond }
    [pond, option, plan] if option == "--check" => CheckArguments { plan, pond }
    else => fail UsageError { reason: "expected --check PLAN, and one other path" }
  }

  for path in [given.plan, given.pond] {
    if path.starts_with("--") {
      fail UsageError { reason: "expected a path, and not {path}" }
    }

    if path == "-" {
      fail UsageError { reason: "PLAN and POND can't be standard input" }
    }
  }

  given
}
