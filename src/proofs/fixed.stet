// Why the search gives the right load at its two extremes.
part of yielding

proof fn limit_is_within(strength: F64) {
  require strength >= 0.0

  claim 0.0 <= tie_breaker * strength <= strength
}

proof fn zeros_take_nothing(theory: Theory) {
  claim equivalent_stress(theory, stress.no_stress.invariants()) == 0.0
}

// With no fixed stress, a search is closed from the start, at the load that the point gets anyway.
proof fn needs_no_search(taken: F64, added: F64, limit: F64) {
  require taken == 0.0, limit >= 0.0

  claim not Search(taken, added, limit).is_open() and Search(taken, added, limit).trial == 1.0
  claim load_from(1.0, taken, added, limit) == larger(limit / added, 0.0)
}
