// Runs the real main on a simulated machine, for the tests in end_to_end/.
import random
import system { FakeDisk }
import tasks
import server/scenarios { CommandResult, run_command }
import ./end_to_end/samples { plain_pond, plain_storm, site_pond, site_storm }
import ./input_model { Filler, lines_of, stretched }
import ./model { Drawn }

// Runs `scene` on a simulated machine that has the program and these files.
pub fn on_machine(files: [(Str, [u8])], scene: fn()) {
  scenarios.run(main, autostart: false, files: files, scene)
}

// Runs the program once, on a machine that has these files.
pub fn result_of(arguments: Str, files: [(Str, [u8])], input: [u8] = []) -> CommandResult {
  var outcome = CommandResult {}
  on_machine(files, () => { outcome = run_command(arguments, input: input) })
  outcome
}

// Runs the program where p.txt holds `pond`, and h.txt holds `hydrograph`.
pub fn expect_run(
  arguments: Str,
  pond: [u8],
  hydrograph: [u8],
  expected: CommandResult,
  input: [u8] = [],
) {
  expect result_of(arguments, [("p.txt", pond), ("h.txt", hydrograph)], input) == expected
}

// Checks a plan, where h.txt holds `storm`.
pub fn run_check(plan: Str, storm: Str = site_storm, pond: Str = site_pond) -> CommandResult {
  result_of("--check plan.txt p.txt", [("p.txt", pond), ("plan.txt", plan), ("h.txt", storm)])
}

pub fn refusal(exit_code: Int, message: Str) -> CommandResult {
  CommandResult { exit_code, stderr: "pondroute: {message}\n" }
}

pub fn as_bytes(files: [(Text, Text)]) -> List<(Str, [u8])> {
  files.map(((path, text)) => (path[..], text.bytes))
}

// Returns `WORD: DETAIL`, or none if the run gave its results.
pub fn failure_of(outcome: CommandResult) -> Text? {
  if outcome.exit_code <= 1 { return none }
  "{outcome.stderr.trim_prefix("pondroute: ").trim_suffix("\n")}"
}

const little_memory = 300_000
const more_than_memory = 1_000_000

// Reads both files, and fails the test if that takes more than a little memory.
fn read_in_little_memory(pond: Str, hydrograph: Str) -> Scenario {
  var disk = FakeDisk.new()
  disk.files["p.txt"] = copy pond.bytes
  disk.files["h.txt"] = copy hydrograph.bytes
  with Fs, Disk, FileInfo, FileControl = take disk {
    tasks.isolated(limits: tasks.Limits { memory: little_memory }, () => {
      read_scenario(Arguments {
        step: none,
        tail: 0,
        allowance: 0,
        pond: "p.txt",
        hydrograph: "h.txt",
      })
    })
  }
}

test "filler that's larger than memory changes nothing" (drawn: Drawn, filler: Filler, seed: u64) {
  set_time_limit(120s)
  var rng = random.new(seed)
  (pond, storm) = (drawn.case().pond_text(), drawn.case().hydrograph_text())
  long_pond = stretched(edit rng, lines_of(pond), filler, more_than_memory)
  long_storm = stretched(edit rng, lines_of(storm), filler, more_than_memory)
  expect read_in_little_memory(long_pond, long_storm) == read_in_little_memory(pond, storm)
}

test "junk that's larger than memory is malformed" {
  piece = each("\u{0}", "x", "\r", "-", "1.", "1 ", "123456789,")
  line = each("", "stage 2 ", "weir ") + piece.repeat(more_than_memory / piece.size)
  expect read_in_little_memory("{plain_pond}{line}\n", plain_storm) fails Failure {
    word: "malformed",
    detail: "p.txt:3",
    ..,
  }
}
