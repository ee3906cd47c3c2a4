# pondroute

Routes a storm hydrograph through a detention pond, in exact integers. SPEC.md describes it.
