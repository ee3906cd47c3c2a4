// Generated ponds and storms, and a slow model of what the program should print for them. The model
// is written from SPEC.md, in big integers, and shares no code with the program.
import big { Integer }
import random { Rng }

// A number from 1 to 999,000, whose size varies widely so that ponds may fill, drain or do neither.
data Amount { digits: Digits, zeros: Zeros }
type Digits = Int where 1 <= it <= 999
type Zeros = Int where 0 <= it <= 3
type Gap = Int where 1 <= it <= 4
type Allowance = Int where 1 <= it <= 200

fn Amount.value(self) -> Int { @digits * 10.pow(@zeros) }

data DrawnOutlet { is_weir: Bool, height: u8, size: Amount, coefficient: Digits }

// What a test generates. Each list holds what's added to the first row of its table.
pub data Drawn {
  floor: i16,
  first_layer: (Digits, Amount),
  more_layers: [(Amount, Amount)?; 2],
  outlets: [DrawnOutlet?; 3],
  start_height: u8?,
  first_flow: Amount?,
  second_reading: (Gap, Amount?),
  more_readings: [(Gap, Amount?)?; 2],
  tail: Gap?,
  allowance: Allowance?,
}

pub data CaseOutlet { is_weir: Bool, level: Int, size: Int, coefficient: Int }

// A valid input, in R1's units. The readings are as they're written.
pub data Case {
  stages: List<(Int, Int)>,
  outlets: List<CaseOutlet>,
  start: Int?,
  readings: List<(Int, Int)>,
  tail: Int,
  allowance: Int = 0,
}

pub fn Drawn.case(self) -> Case {
  floor = Int(@floor) * 1000
  var level = floor + @first_layer.0 * 1000, volume = @first_layer.1.value() * 1000
  var stages: List<(Int, Int)> = [(floor, 0), (level, volume)]
  for (rise, more_volume) in @more_layers.filter_map(layer => layer) {
    level += rise.value() * 1000
    volume += more_volume.value() * 1000
    stages.push((level, volume))
  }

  depth_mm = (level - floor) / 1000
  outlets = @outlets.filter_map(outlet => outlet).map(outlet => CaseOutlet {
    is_weir: outlet.is_weir,
    level: floor + depth_mm * outlet.height / 256 * 1000,
    size: outlet.size.value(),
    coefficient: outlet.coefficient * 5,
  })

  var time = 0
  var readings: List<(Int, Int)> = [(0, @first_flow?.value() else 0)]
  var later: List<(Gap, Amount?)> = [@second_reading]
  later.append(@more_readings.filter_map(reading => reading))
  for (gap, flow) in later {
    time += gap
    readings.push((time, flow?.value() else 0))
  }

  start = @start_height.map(height => floor + depth_mm * height / 255 * 1000)
  Case { stages, outlets, start, readings, tail: @tail else 0, allowance: @allowance else 0 }
}

type StageCount = Int where 2 <= it <= 1000
type OutletCount = Int where 0 <= it <= 50
type ReadingCount = Int where 2 <= it <= 8

// What a test generates to reach the limits on rows, outlets, levels, volumes and flows.
pub data WideDrawn {
  seed: u64,
  stages: StageCount,
  outlets: OutletCount,
  readings: ReadingCount,
  allowance: Allowance? = none,
}

// A number from `low` to `high`. Each end is likely, and so is every size in between.
fn any_size(edit rng: Rng, low: Int, high: Int) -> Int {
  match rng.below(6) {
    0 => low
    1 => high
    2 => low + rng.below(high - low + 1)
    else => low + rng.below(min(high - low, 10.pow(1 + rng.below(12))) + 1)
  }
}

// Returns `count` rising numbers, of which the first is `low` and the last is `high`.
fn rising(edit rng: Rng, count: Int, low: Int, high: Int) -> List<Int> {
  spare = high - low - (count - 1)
  var offsets: List<Int> = [0, spare]
  for _ in 2..count { offsets.push(any_size(edit rng, 0, spare)) }
  offsets.sort()
  List.filled_by(count, i => low + i + offsets[i])
}

pub fn WideDrawn.case(self) -> Case {
  var rng = random.new(@seed)

  // The files give levels in mm and volumes in L.
  floor = any_size(edit rng, -1_000_000, 10_000_001 - @stages)
  bank = any_size(edit rng, floor + @stages - 1, 10_000_000)
  capacity = any_size(edit rng, @stages - 1, 100_000_000_000)
  levels = rising(edit rng, @stages, floor, bank)
  litres = rising(edit rng, @stages, 0, capacity)
  stages = List.filled_by(@stages, i => (levels[i] * 1000, litres[i] * 1000))

  // If each outlet could be any size, one of fifty would nearly always keep the pond empty.
  largest = any_size(edit rng, 1, 100_000_000)
  var outlets = List<CaseOutlet>()
  for _ in 0..@outlets {
    is_weir = rng.below(2) == 0
    outlets.push(CaseOutlet {
      is_weir,
      level: (bank - any_size(edit rng, 1, bank - floor)) * 1000,
      size: any_size(edit rng, 1, if is_weir { largest.ceil_div(100) } else { largest }),
      coefficient: any_size(edit rng, 1, 5000),
    })
  }

  allowance = @allowance else 0
  greatest_flow = last_passing(0, 1_000_000_000, flow => raised(flow, allowance) <= 1_000_000_000)
  var readings = List<(Int, Int)>()
  for time in rising(edit rng, @readings, 0, @readings + rng.below(8)) {
    readings.push((time, any_size(edit rng, 0, greatest_flow)))
  }

  start: Int? = if rng.below(4) == 0 { none } else { any_size(edit rng, floor, bank) * 1000 }
  Case { stages, outlets, start, readings, tail: rng.below(4), allowance }
}

// A pond such as an engineer would draw: 2.4 m deep, holding 4,980 m³, with two orifices and an
// overflow weir. The storm lasts three hours, has two bursts, and peaks at `peak_flow` mL/s.
pub fn ordinary_case(peak_flow: Int, start: Int?, tail: Int) -> Case {
  cubic_metres = [0, 310, 705, 1190, 1765, 2430, 3185, 4035, 4980]
  percents = [
    (0, 0),
    (600, 4),
    (1500, 17),
    (2100, 58),
    (2417, 100),
    (3000, 71),
    (4200, 23),
    (5400, 12),
    (6311, 49),
    (7200, 30),
    (9000, 6),
    (10_800, 0),
  ]
  Case {
    stages: List.filled_by(9, i => (101_200_000 + i * 300_000, cubic_metres[i] * 1_000_000)),
    outlets: [
      CaseOutlet { is_weir: false, level: 101_275_000, size: 17_671, coefficient: 610 },
      CaseOutlet { is_weir: false, level: 102_150_000, size: 70_686, coefficient: 620 },
      CaseOutlet { is_weir: true, level: 103_250_000, size: 2500, coefficient: 1705 },
    ],
    start,
    readings: percents.map(((time, percent)) => (time, peak_flow * percent / 100)),
    tail,
  }
}

pub fn decimals(count: Int, places: Int) -> Text {
  digits = count.abs().zero_pad(places + 1)
  point = digits.size - places
  "{if count < 0 { "-" } else { "" }}{digits[..point]}.{digits[point..]}"
}

pub fn Case.pond_text(self) -> Text {
  var text = ""
  for i, outlet in @outlets {
    (word, size) = if outlet.is_weir {
      ("weir", decimals(outlet.size, 3))
    } else {
      ("orifice", "{outlet.size}")
    }

    text.add(
      "{word} o{i} {decimals(outlet.level / 1000, 3)} {size} {decimals(outlet.coefficient, 3)}\n"
    )
  }

  if @start is some(level) { text.add("start {decimals(level / 1000, 3)}\n") }
  for (level, volume) in @stages {
    text.add("stage {decimals(level / 1000, 3)} {decimals(volume / 1000, 3)}\n")
  }

  text
}

pub fn Case.options(self) -> Text {
  "--tail {@tail}" + if @allowance > 0 { " --uplift {@allowance}" } else { "" }
}

pub fn Case.hydrograph_text(self) -> Text {
  @readings.map(((time, flow)) => "{time} {decimals(flow, 3)}\n").join("")
}

fn product(factors: [Int]) -> Integer {
  var total = Integer.from_int(1)
  for factor in factors { total = total.mul_int(factor) }
  total
}

fn quotient(n: Integer, divisor: Int) -> Integer {
  n.div_rounded(Integer.from_int(divisor), :floor) else panic("the divisor is 0")
}

fn small(n: Integer) -> Int { n.to_int() else panic("{n} is too large") }

// The last of `low..=high` that passes a test, which holds at `low` and stays false once it's
// false.
fn last_passing(low: Int, high: Int, passes: fn(Int) -> Bool) -> Int {
  var found = low
  for bit in reverse 0..48 {
    if found + (1 << bit) <= high and passes(found + (1 << bit)) { found += 1 << bit }
  }

  found
}

// R3
pub fn Case.level(self, v: Int) -> Int {
  for i in reverse 1..@stages.size {
    (z0, v0) = @stages[i - 1]
    (z1, v1) = @stages[i]
    if v0 <= v <= v1 {
      return z0 + small(quotient(product([z1 - z0, v - v0]), v1 - v0))
    }
  }

  panic("{v} is outside the stages")
}

// R5 to R7
fn CaseOutlet.flow(self, level: Int) -> Int {
  (h, c) = (level - @level, @coefficient)
  if h <= 0 { return 0 }
  square = if @is_weir {
    quotient(product([c, c, @size, @size, h, h, h]), 10.pow(18))
  } else {
    quotient(product([c, c, @size, @size, 196_133, h]), 10.pow(16))
  }

  small(square.magnitude.sqrt().to_integer())
}

// R8
fn Case.flow(self, v: Int) -> Int {
  level = @level(v)
  @outlets.sum(outlet => outlet.flow(level))
}

// R24
pub fn raised(flow: Int, percent: Int) -> Int {
  hundredths = flow * percent
  flow + hundredths / 100 + Int(hundredths % 100 >= 50)
}

// R24 and R25: the same case, with its allowance worked into its readings.
fn Case.with_raised_readings(self) -> Case {
  if @allowance == 0 { return self }
  var corners = List<(Int, Int)>()
  for (t2, q2) in @readings {
    if corners.last_items(2) is [(t0, q0), (t1, q1)]
        and q1 * (t2 - t0) == q0 * (t2 - t1) + q2 * (t1 - t0) {
      _ = corners.pop()
    }

    corners.push((t2, q2))
  }

  Case { ..self, readings: corners.map(((t, q)) => (t, raised(q, @allowance))), allowance: 0 }
}

// R9
pub fn Case.arrived(self, t: Int) -> Int {
  var p = 0
  for i in 1..@readings.size {
    (t0, q0) = @readings[i - 1]
    (t1, q1) = @readings[i]
    (d, s) = (t1 - t0, t - t0)
    if t < t1 {
      total = product([p, d]).add(product([2, q0, s, d])).add(product([q1 - q0, s, s]))
      return small(quotient(total, 2 * d))
    }

    p += (q0 + q1) * d
  }

  p / 2
}

pub data Second { storage: Int, inflow: Int = 0, outflow: Int = 0, spill: Int = 0 }

// R4, R10 and R11. The list is indexed by time.
pub fn Case.history(self) -> List<Second> {
  capacity = @stages[@stages.size - 1].1
  start = if @start is some(level) {
    last_passing(-1, capacity, v => @level(v) < level) + 1
  } else {
    0
  }

  storm = @with_raised_readings()
  var history: List<Second> = [Second { storage: start }]
  for t in 1..=@readings[@readings.size - 1].0 + @tail {
    inflow = storm.arrived(t) - storm.arrived(t - 1)
    a = history[t - 1].storage + inflow
    storage = last_passing(0, capacity, v => v + @flow(v) <= a)
    outflow = if storage < capacity { a - storage } else { @flow(storage) }
    history.push(Second { storage, inflow, outflow, spill: a - storage - outflow })
  }

  history
}

fn volumes(seconds: [Second]) -> List<Text> {
  [seconds.sum(s => s.inflow), seconds.sum(s => s.outflow), seconds.sum(s => s.spill)].map(
    v => decimals(v, 6)
  )
}

pub fn Case.expected_output(self, step: Int?) -> Text {
  history = @history()
  end = history.size - 1
  var text = "", next = 0
  for t, second in history {
    if step is some(n) and (t % n == 0 or t == end) {
      state = "{decimals(@level(second.storage), 6)} {decimals(second.storage, 6)}"
      text.add("row {t} {state} {volumes(history[next..t + 1]).join(" ")}\n")
      next = t + 1
    }
  }

  // R12 to R15
  var fullest = 0, busiest = 1
  for t, second in history {
    if second.storage > history[fullest].storage { fullest = t }
    if second.outflow + second.spill > history[busiest].outflow + history[busiest].spill {
      busiest = t
    }
  }

  peak = @level(history[fullest].storage)
  totals = volumes(history)
  text.add("peak_level {decimals(peak, 6)} {fullest}\n")
  text.add(
    "peak_outflow {decimals(history[busiest].outflow + history[busiest].spill, 3)} {busiest}\n"
  )
  text.add("start_storage {decimals(history[0].storage, 6)}\n")
  text.add("inflow {totals[0]}\noutflow {totals[1]}\nspill {totals[2]}\n")
  text.add("end_storage {decimals(history[end].storage, 6)}\n")
  for i, outlet in @outlets {
    first = history.find_where(second => @level(second.storage) > outlet.level).map(t => "{t}")
    text.add("outlet o{i} {first else "never"} {decimals(outlet.flow(peak), 3)}\n")
  }

  text
}
