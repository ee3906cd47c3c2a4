// pondroute [--step N] [--tail N] POND HYDRO
fn main() {}
