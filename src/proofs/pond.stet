part of pond

// No outlet is below the pond's floor, so R10 can always fall back on a storage of 0.
proof fn empty_pond_is_still(pond: Pond) { claim pond.exact_flow(0) == 0 }

// Q never falls as the pond fills. This is what lets a search stand in for trying every volume.
pub proof fn total_flow_rises(pond: Pond, less: Int, more: Int) {
  require 0 <= less <= more <= pond.capacity()
  claim pond.exact_flow(less) <= pond.exact_flow(more)

  stages.level_rises(pond.stages, less, more)
  lower = pond.stages.exact_level(less)
  higher = pond.stages.exact_level(more)
  prove every outlet in pond.outlets { outlet.exact_flow(lower) <= outlet.exact_flow(higher) } by {
    outlets.flow_rises(outlet, lower, higher)
  }
}
