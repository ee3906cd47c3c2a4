import random
import system { FakeDisk }
import tasks
import ./end_to_end/samples { plain_pond, plain_storm }
import ./failure { Failure }
import ./input_model { Filler, lines_of, stretched }
import ./model { Drawn }

const little_memory = 300_000
const more_than_memory = 1_000_000

// Reads both files, and fails the test if that takes more than a little memory.
fn read_in_little_memory(pond: Str, hydrograph: Str) -> Scenario {
  var disk = FakeDisk.new()
  disk.files["p.txt"] = copy pond.bytes
  disk.files["h.txt"] = copy hydrograph.bytes
  with Fs, Disk, FileInfo, FileControl = take disk {
    tasks.isolated(limits: tasks.Limits { memory: little_memory }, () => {
      read_scenario(Arguments {
        step: none,
        tail: 0,
        allowance: 0,
        pond: "p.txt",
        hydrograph: "h.txt",
      })
    })
  }
}

test "filler that's larger than memory changes nothing" (drawn: Drawn, filler: Filler, seed: u64) {
  set_time_limit(120s)
  var rng = random.new(seed)
  (pond, storm) = (drawn.case().pond_text(), drawn.case().hydrograph_text())
  long_pond = stretched(edit rng, lines_of(pond), filler, more_than_memory)
  long_storm = stretched(edit rng, lines_of(storm), filler, more_than_memory)
  expect read_in_little_memory(long_pond, long_storm) == read_in_little_memory(pond, storm)
}

test "junk that's larger than memory is malformed" {
  piece = each("\u{0}", "x", "\r", "-", "1.", "1 ", "123456789,")
  line = each("", "stage 2 ", "weir ") + piece.repeat(more_than_memory / piece.size)
  expect read_in_little_memory("{plain_pond}{line}\n", plain_storm) fails Failure {
    word: "malformed",
    detail: "p.txt:3",
    ..,
  }
}
