// The output that R21 to R23 ask for, byte for byte. src/check_report.stet is proved against this,
// so the two are kept apart however alike they look.
import ./design { Design, Storm }
import ./expected { six_decimals, three_decimals }
import ./hydrograph { greatest_flow }
import ./plan { Limit, Requirement }
import ./scenario

part proofs/expected_check

pub spec fn storm_line(storm: Storm) -> [u8] {
  readings = storm.scenario.hydrograph.readings
  inflow = three_decimals(greatest_flow(readings, readings.size))
  outflow = three_decimals(storm.scenario.peak_outflow())
  level = six_decimals(storm.scenario.peak_level())
  spill = six_decimals(storm.scenario.spill())
  "storm " + storm.name.bytes + " " + inflow + " " + outflow + " " + level + " " + spill + "\n"
}

pub spec fn limit_fields(limit: Limit) -> [u8] {
  event = limit.event.bytes
  match limit.requirement {
    :release(flow) => "release " + event + " " + three_decimals(flow)
    :freeboard(depth) => "freeboard " + event + " " + six_decimals(depth)
    :dry(outlet) => "dry " + event + " " + outlet.name.bytes
    :drain(level, seconds) =>
      "drain " + event + " " + six_decimals(level) + " " + signed_decimal(seconds)
  }
}

pub spec fn value_field(requirement: Requirement, value: Int?) -> [u8] {
  amount = value else return "never".bytes
  match requirement {
    :release(_) => three_decimals(amount)
    :freeboard(_) | :dry(_) => six_decimals(amount)
    :drain(_, _) => signed_decimal(amount)
  }
}

// Each of a design's own limits has a worst storm.
pub spec fn limit_line(design: Design, limit: Limit) -> [u8] {
  position = design.worst_storm(limit, design.storms.size) else return []
  worst = design.storms[position]
  outcome = if design.passes(limit) { "pass".bytes } else { "fail".bytes }
  value = value_field(limit.requirement, worst.value(limit.requirement))
  outcome + " " + limit_fields(limit) + " " + value + " " + worst.name.bytes + "\n"
}

pub spec fn output(design: Design) -> [u8] {
  design.storms.flat_map(storm => storm_line(storm))
    + design.limits.flat_map(limit => limit_line(design, limit))
    + if design.is_approved() { "verdict pass\n".bytes } else { "verdict fail\n".bytes }
}
