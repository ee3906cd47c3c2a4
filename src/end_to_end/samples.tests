// The input files that several of the end-to-end tests use.

// A pond of one cubic metre with no outlets, a litre of rain, and a plan that they pass.
pub const plain_pond = "stage 0 0\nstage 1 1\n"
pub const plain_storm = "0 1\n1 1\n"
pub const plain_plan = "storm a e h.txt\nrelease e 0\n"

// The pond of SPEC.md's first example, and a storm that takes it over its weir.
pub const weir_pond = "stage 0 0\nstage 1 1\nweir crest 0.5 1 1\nstart 0.4\n"
pub const short_storm = "0 146\n1 76\n2 0\n"

// A pond of 800 m³, and a storm of half an hour.
pub const site_pond = """
  stage 100 0
  stage 101 300
  stage 102 800
  orifice low 100.05 7854 0.61
  weir spillway 101.5 3 1.7

  """

pub const site_storm = "0 0\n600 400\n1800 0\n"
