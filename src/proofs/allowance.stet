part of allowance

proof fn padding_keeps_raised_rows(
  shorter: [Reading],
  longer: [Reading],
  allowance: Percent,
  count: Int,
) {
  require is_padded(shorter, longer), can_raise(shorter, allowance), can_raise(longer, allowance)
  require every i in 1..longer.size { longer[i - 1].time < longer[i].time }
  require 0 <= count <= longer.size
  claim if count <= shorter.size {
    raised_rows(shorter, allowance, count) == raised_rows(longer, allowance, count)
  }

  claim if count >= shorter.size {
    is_padded(raised_rows(shorter, allowance, shorter.size), raised_rows(longer, allowance, count))
  }

  if count > 0 {
    padding_keeps_raised_rows(shorter, longer, allowance, count - 1)
  }
}

// Rows of zero flow at the end are still just that once they're raised, so P10 holds at any
// allowance.
pub proof fn raising_keeps_padding(shorter: [Reading], longer: [Reading], allowance: Percent) {
  require is_padded(shorter, longer), can_raise(shorter, allowance)
  require every i in 1..longer.size { longer[i - 1].time < longer[i].time }
  claim can_raise(longer, allowance)
  claim is_padded(
    raised_rows(shorter, allowance, shorter.size),
    raised_rows(longer, allowance, longer.size),
  )

  padding_keeps_raised_rows(shorter, longer, allowance, longer.size)
}

proof fn peak_is_kept(written: [Reading], allowance: Percent, top: Int, count: Int) {
  require can_raise(written, allowance), 0 <= count <= written.size, 0 <= top < written.size
  require not lies_on_slope(written, top),
    every reading in written { reading.flow <= written[top].flow }
  claim every reading in raised_rows(written, allowance, count) {
    reading.flow <= raised_flow(written[top].flow, allowance)
  }

  claim if top < count {
    any reading in raised_rows(written, allowance, count) {
      reading.flow == raised_flow(written[top].flow, allowance)
    }
  }

  if count > 0 { peak_is_kept(written, allowance, top, count - 1) }
}

// Leaving rows out never cuts a storm's peak: the greatest flow that's routed is the greatest that
// was written, raised.
pub proof fn peak_is_raised(written: [Reading], allowance: Percent, top: Int) {
  require can_raise(written, allowance), 0 <= top < written.size
  require every i in 1..written.size { written[i - 1].time < written[i].time }
  require every reading in written { reading.flow <= written[top].flow }
  claim every reading in raised_rows(written, allowance, written.size) {
    reading.flow <= raised_flow(written[top].flow, allowance)
  }

  claim any reading in raised_rows(written, allowance, written.size) {
    reading.flow == raised_flow(written[top].flow, allowance)
  }

  peak_is_kept(written, allowance, top, written.size)
}
