// Runs the real main on a simulated machine, for the tests in end_to_end/.
import server/scenarios { CommandResult, run_command }
import ./end_to_end/samples { site_pond, site_storm }

// Runs `scene` on a simulated machine that has the program and these files.
pub fn on_machine(files: [(Str, [u8])], scene: fn()) {
  scenarios.run(main, autostart: false, files: files, scene)
}

// Runs the program once, on a machine that has these files.
pub fn result_of(arguments: Str, files: [(Str, [u8])], input: [u8] = []) -> CommandResult {
  var outcome = CommandResult {}
  on_machine(files, () => { outcome = run_command(arguments, input: input) })
  outcome
}

// Runs the program where p.txt holds `pond`, and h.txt holds `hydrograph`.
pub fn expect_run(
  arguments: Str,
  pond: [u8],
  hydrograph: [u8],
  expected: CommandResult,
  input: [u8] = [],
) {
  expect result_of(arguments, [("p.txt", pond), ("h.txt", hydrograph)], input) == expected
}

// Checks a plan, where h.txt holds `storm`.
pub fn run_check(plan: Str, storm: Str = site_storm, pond: Str = site_pond) -> CommandResult {
  result_of("--check plan.txt p.txt", [("p.txt", pond), ("plan.txt", plan), ("h.txt", storm)])
}

pub fn refusal(exit_code: Int, message: Str) -> CommandResult {
  CommandResult { exit_code, stderr: "pondroute: {message}\n" }
}

pub fn as_bytes(files: [(Text, Text)]) -> List<(Str, [u8])> {
  files.map(((path, text)) => (path[..], text.bytes))
}

// Returns `WORD: DETAIL`, or none if the run gave its results.
pub fn failure_of(outcome: CommandResult) -> Text? {
  if outcome.exit_code <= 1 { return none }
  "{outcome.stderr.trim_prefix("pondroute: ").trim_suffix("\n")}"
}
