stet 55

limits
  // Replanning computes no geometry, so nothing in runtime/ may call it.
  only armindex, offline/, bench/, demo/, test/, tests/ may use offline/
