part of expected_check

spec fn is_padded_storm(a: Storm, b: Storm) -> Bool {
  a.name == b.name and a.event == b.event and a.scenario.is_padded_to(b.scenario)
}

// The two differ only by rows of zero flow, at the end of any of `b`'s storms.
pub spec fn is_padded_design(a: Design, b: Design) -> Bool {
  a.limits == b.limits and a.storms.size == b.storms.size and every i in 0..a.storms.size {
    a.storms[i] == b.storms[i] or is_padded_storm(a.storms[i], b.storms[i])
  }
}

proof fn padding_keeps_storm_line(a: Storm, b: Storm) {
  require a == b or is_padded_storm(a, b)
  claim storm_line(a) == storm_line(b) and a.scenario.spill() == b.scenario.spill()

  if a != b {
    scenario.padding_keeps_run(a.scenario, b.scenario, 0, a.scenario.end_time)
    hydrograph.padding_keeps_peak(a.scenario.hydrograph.readings, b.scenario.hydrograph.readings)
  }
}

proof fn padding_keeps_value(a: Storm, b: Storm, requirement: Requirement) {
  require a == b or is_padded_storm(a, b)
  claim a.value(requirement) == b.value(requirement)

  level = if requirement is :drain(given, _) { given } else { 0 }
  if a != b {
    scenario.padding_keeps_run(a.scenario, b.scenario, level, a.scenario.end_time)
  }
}

proof fn padding_keeps_worst(a: Design, b: Design, limit: Limit, count: Int) {
  require is_padded_design(a, b), 0 <= count <= a.storms.size
  claim every i in 0..count {
    a.storms[i].value(limit.requirement) == b.storms[i].value(limit.requirement)
  }

  claim a.worst_storm(limit, count) == b.worst_storm(limit, count)

  if count > 0 {
    padding_keeps_worst(a, b, limit, count - 1)
    padding_keeps_value(a.storms[count - 1], b.storms[count - 1], limit.requirement)
  }
}

proof fn padding_keeps_limit_line(a: Design, b: Design, limit: Limit) {
  require is_padded_design(a, b)
  claim a.passes(limit) == b.passes(limit)
  claim limit_line(a, limit) == limit_line(b, limit)

  padding_keeps_worst(a, b, limit, a.storms.size)
}

proof fn same_storm_lines(a: [Storm], b: [Storm], count: Int) {
  require 0 <= count <= a.size, a.size == b.size
  require every i in 0..a.size { storm_line(a[i]) == storm_line(b[i]) }
  claim a[..count].flat_map(storm => storm_line(storm))
    == b[..count].flat_map(storm => storm_line(storm))

  if count > 0 { same_storm_lines(a, b, count - 1) }
}

proof fn same_limit_lines(a: Design, b: Design, count: Int) {
  require is_padded_design(a, b), 0 <= count <= a.limits.size
  claim a.limits[..count].flat_map(limit => limit_line(a, limit))
    == b.limits[..count].flat_map(limit => limit_line(b, limit))

  if count > 0 {
    same_limit_lines(a, b, count - 1)
    padding_keeps_limit_line(a, b, a.limits[count - 1])
  }
}

// P10
pub proof fn padding_changes_nothing(a: Design, b: Design) {
  require is_padded_design(a, b)
  claim a.is_approved() == b.is_approved()
  claim output(a) == output(b)

  prove every i in 0..a.storms.size {
    storm_line(a.storms[i]) == storm_line(b.storms[i])
      and a.storms[i].scenario.spill() == b.storms[i].scenario.spill()
  } by {
    padding_keeps_storm_line(a.storms[i], b.storms[i])
  }

  prove every limit in a.limits { a.passes(limit) == b.passes(limit) } by {
    padding_keeps_limit_line(a, b, limit)
  }

  same_storm_lines(a.storms, b.storms, a.storms.size)
  same_limit_lines(a, b, a.limits.size)
}
