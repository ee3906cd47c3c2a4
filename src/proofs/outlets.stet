part of outlets

// A higher level never gives an outlet less flow.
pub proof fn flow_rises(outlet: Outlet, lower: Int, higher: Int) {
  require lower <= higher
  claim outlet.exact_flow(lower) <= outlet.exact_flow(higher)

  h = lower - outlet.level
  k = higher - outlet.level
  c = outlet.coefficient
  if h > 0 and outlet.shape is :weir(l) {
    product_grows(c * c * l * l * h, h, c * c * l * l * k, k)
    product_grows(c * c * l * l * h * h, h, c * c * l * l * k * k, k)
    square_root.root_rises(
      c * c * l * l * h * h * h / weir_divisor,
      c * c * l * l * k * k * k / weir_divisor,
    )
  }
}
