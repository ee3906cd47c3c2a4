// Orifices and weirs, and the flow that each is rated for at a level (R5 to R7).
import ./square_root { exact_root, floor_root }
import ./units { Area, Coefficient, Length, Level }

part proofs/outlets

pub type Shape = orifice(Area) | weir(Length)

pub data Outlet {
  name: Text,
  level: Level,  // an orifice's centre, or a weir's crest
  shape: Shape,
  coefficient: Coefficient,
}

// The rated flow in mL/s, as R5 to R7 write it.
pub spec fn Outlet.exact_flow(self, level: Int) -> Int {
  claim result >= 0

  h = level - @level
  c = @coefficient
  if h <= 0 { return 0 }
  match @shape {
    :orifice(a) => exact_root(c * c * a * a * 196_133 * h / 10_000_000_000_000_000)
    :weir(l) => exact_root(c * c * l * l * h * h * h / 1_000_000_000_000_000_000)
  }
}

const twice_gravity = 196_133  // in 0.0001 m/s²

// These take the square of each formula to (mL/s)².
const orifice_divisor = 10_000_000_000_000_000
const weir_divisor = 1_000_000_000_000_000_000

type Head = Int where 1 <= it <= 11_000_000_000  // micrometres

// Returns `a * b / divisor`, rounded down. The product may pass 128 bits, but the result may not.
fn scaled(a: i128, b: i128, divisor: i128) -> i128 {
  require a >= 0, b >= 0, divisor >= 1
  claim result == a * b / divisor

  a.mul_div(b, divisor, :floor) else panic("the limits keep a squared flow within 128 bits")
}

fn squared_orifice_flow(c: Coefficient, area: Area, head: Head) -> i128 {
  claim result == c * c * area * area * twice_gravity * head / orifice_divisor
  claim 0 <= result <= 1 << 76

  scaled(i128(c * c) * (area * area) * twice_gravity, head, orifice_divisor)
}

fn squared_weir_flow(c: Coefficient, length: Length, head: Head) -> i128 {
  claim result == c * c * length * length * head * head * head / weir_divisor
  claim 0 <= result <= 1 << 105

  scaled(i128(c * c) * (length * length), i128(head) * head * head, weir_divisor)
}

// Returns the rated flow in mL/s when the water stands at `level`.
pub fn Outlet.rated_flow(self, level: Level) -> Int {
  claim result == @exact_flow(level)
  claim 0 <= result <= 1 << 53

  head = level - @level
  if head <= 0 { return 0 }
  match @shape {
    :orifice(area) => floor_root(squared_orifice_flow(@coefficient, area, head))
    :weir(length) => floor_root(squared_weir_flow(@coefficient, length, head))
  }
}
