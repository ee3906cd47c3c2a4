import ./input { problem_from, read_text }
import ./pond { weir_at }
import ./stages { Stage, Stages }

const crest = 500_000

// Reads a plan for a pond that goes from -1 m to 1 m, and has a weir named w at `crest`.
fn parse(text: Str) -> Plan {
  var file = PlanFile()
  read_text(text, line => file.add_line(line))
  rows: List<Stage> = [
    Stage { level: -1_000_000, volume: 0 },
    Stage { level: 1_000_000, volume: 9 },
  ]
  file.finish(Pond { stages: Stages { rows }, outlets: [weir_at(crest)] })
}

fn problem_in(text: Str) -> Text { problem_from(() => parse(text)) }

const one_storm = "storm a e h.txt\n"

test "lines may come in any order, and limits may repeat" {
  plan = parse(
    "dry e w\nstorm a e ../a#\ndrain F -0.5 060\nrelease e 1.5\nfreeboard F 0.3\ndry e w\nstorm e F -"
  )
  expect plan.storms == [
    PlannedStorm { name: "a", event: "e", path: "../a#", allowance: 0 },
    PlannedStorm { name: "e", event: "F", path: "-", allowance: 0 },
  ]
  expect plan.limits == [
    Limit { event: "e", requirement: :dry(weir_at(crest)) },
    Limit { event: "F", requirement: :drain(-500_000, 60) },
    Limit { event: "e", requirement: :release(1500) },
    Limit { event: "F", requirement: :freeboard(300_000) },
    Limit { event: "e", requirement: :dry(weir_at(crest)) },
  ]
}

test "a path is kept as it's written, up to 1024 bytes" {
  piece = each("0", "1", "x", "é", "0./-")
  path = piece.repeat(1024 / piece.size)
  expect parse("storm a e {path}\ndry e w").storms[0].path == path
  expect problem_in("storm a e {path}{each("0", "x", "0".repeat(2000))}\ndry e w") == "malformed 1"
}

test "a storm's allowance is its field after PATH, if it has one" {
  zeros = "0".repeat(2000)
  plan = parse("storm a e 40\nstorm b e h 0\nstorm c e h {zeros}40\nstorm d e h 200\ndry e w")
  expect plan.storms.map(storm => storm.allowance) == [0, 0, 40, 200]
}

test "malformed lines" {
  line = each(
    "Storm b e h",
    "stage 0 0",
    "storm b e",
    "storm b e my storm",
    "storm b e h 12.5",
    "storm b e h -0",
    "storm b e h 40%",
    "storm b e h 40 40",
    "storm b e h 40 # future",
    "storm b.c e h",
    "storm b {"e".repeat(33)} h",
    "release e",
    "release e -1",
    "release e 1.0001",
    "release é 1",
    "freeboard e -0",
    "freeboard e 1 # m",
    "dry e",
    "dry e w!",
    "drain e 0",
    "drain e 0 1.0",
    "drain e 0 -1",
    "drain e 0 1 1",
  )
  expect problem_in(one_storm + line) == "malformed 2"
}

test "each limit is allowed" {
  least = "release e 0\nfreeboard e 0\ndrain e -1 0\n"
  most = "release e 1000000\nfreeboard e 1000\ndrain e 1 604800\n"
  expect problem_in(one_storm + least + most) == "ok"
}

test "just past each limit is out of range" {
  line = each(
    "storm b e h 201",
    "storm b e h {"9".repeat(40)}",
    "release e 1000000.001",
    "release e {"9".repeat(40)}",
    "freeboard e 1000.001",
    "drain e 0 604801",
    "drain e -1.001 0",
    "drain e 1.001 0",
  )
  expect problem_in(one_storm + line) == "range 2"
}

test "a plan needs a storm and a limit, and no two storms share a name" {
  expect problem_in(each("", one_storm, "release e 1")) == "incomplete"
  expect problem_in(one_storm + "storm A e h.txt\nstorm a other g.txt") == "repeat 3"
}

test "a limit's event needs a storm, and its outlet has to be in the pond" {
  line = each("release a 1", "freeboard E 1", "dry x w", "dry e W", "drain x 0 0")
  expect problem_in(one_storm + line) == "unknown 2"
}

test "the first storm whose event has no limit is unknown, after the limits' own failures" {
  storms = "{one_storm}storm b E h\nstorm c x h\n"
  expect problem_in("dry e w\n{storms}") == "unknown 3"
  expect problem_in("dry e w\n{storms}freeboard E 0") == "unknown 4"
  expect problem_in("dry e w\n{storms}freeboard E 0\ndrain x 0 0") == "ok"
  expect problem_in(storms) == "incomplete"
  expect problem_in(storms + each("release y 1", "dry e W")) == "unknown 4"
  expect problem_in(storms + "drain e 2 0") == "range 4"
}

test "one storm or limit too many is out of range, before it's repeated" {
  storms = List.filled_by(100, i => "storm s{i} e h\n").join("")
  limits = "release e 1\ndry e w\n".repeat(50)
  expect problem_in(storms + limits) == "ok"
  expect problem_in(storms + each("storm s100 e h", "storm s0 e h")) == "range 101"
  expect problem_in(limits + "freeboard e 1") == "range 101"
  expect problem_in(storms + limits + each("storm s! e h", "release e x")) == "malformed 201"
}

test "the first failure wins" {
  expect problem_in(
    each("storm a! e h 201", "storm a e {"x".repeat(1025)} 201", "storm a e h 201 1")
  ) == "malformed 1"
  expect problem_in(each("drain e 99999 x", "release e! 9999999", "freeboard e! 9999"))
    == "malformed 1"
  expect problem_in("drain e 10000.001 0") == "range 1"
  expect problem_in("drain e 2 0") == "incomplete"
  expect problem_in("dry x x\ndrain e 2 0\n{one_storm}{one_storm}") == "repeat 4"
  expect problem_in("drain x 2 0\n{one_storm}") == "unknown 1"
  expect problem_in("dry e x\ndrain e 2 0\n{one_storm}") == "unknown 1"
  expect problem_in("drain e 2 0\ndry e x\n{one_storm}") == "range 1"
}
