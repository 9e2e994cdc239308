// Finds the load at which a point yields on top of a fixed stress.
//
// The two stresses may have different principal axes, so that load takes a search. Each theory's
// stress is a convex function of the load. So if it starts below the strength, it crosses it once
// at most, and never comes back.
part of yielding

// A search's stresses are shares of the strength, and its loads are multiples of the one at which
// the point would yield with no fixed stress. So all of its numbers are near 1, in any units, and a
// theory's stress never changes faster than the load.
data Search {
  // The point yields between these loads.
  low: F64,
  high: F64,

  // The load to try next, which in the end is the answer.
  trial: F64,

  // The load that was tried last, and how far its stress was above the strength.
  last: F64,
  last_excess: F64,
}

// This is about the solver's own error, and far below the trillionth that settles a tie.
const tolerance = 4e-15

// Guessing along a straight line usually ends a search in under ten rounds. But rounding can
// mislead it, so the later rounds halve the range, and there are enough of them to close any.
const guessing_rounds = 24
const max_rounds = guessing_rounds + 50

// `taken` is the theory's stress with no load, and `added` is the ordinary stress's at load 1.
inline fn Search.new(taken: F64, added: F64, limit: F64) -> Search {
  // The fixed stress can't help or harm by more than its own share of the strength.
  needs_search = (taken < limit) & (added > 0.0) & added.is_finite()
  share = if needs_search { taken / limit } else { 0.0 }
  Search {
    low: 1.0 - share,
    high: 1.0 + share,
    trial: 1.0 + share,
    last: F64.infinity(),
    last_excess: F64.infinity(),
  }
}

inline fn Search.is_open(self) -> Bool { @high - @low > tolerance }

// Narrows the search, given the share of the strength that's used at its trial load.
inline fn Search.after(self, used: F64, is_guessing: Bool) -> Search {
  excess = used - 1.0
  low = if excess <= tolerance { @trial } else { @low }
  high = if excess < -tolerance { @high } else { @trial }

  // The first round gets a NaN, and so takes the steepest slope that there can be.
  slope = smaller((@last_excess - excess) / (@last - @trial), 1.0)
  guess = smaller(larger(@trial - excess / slope, low), high)
  trial = if is_guessing { guess } else { 0.5 * (low + high) }

  is_open = @is_open()
  Search {
    low: if is_open { low } else { @low },
    high: if is_open { high } else { @high },
    trial: if is_open { trial } else { @trial },
    last: if is_open { @trial } else { @last },
    last_excess: if is_open { excess } else { @last_excess },
  }
}

// The part of a stress that a theory heeds, in multiples of `unit`. Only pull heeds the mean
// stress, and a high one would swamp the rest when two stresses are added.
inline fn heeded(theory: Theory, state: Stress, unit: F64) -> Stress {
  if theory is :pull {
    state.over(unit)
  } else {
    state.times(0.25).deviator().over(unit).times(4.0)
  }
}

// Turns a search's answer into a load.
inline fn load_from(multiple: F64, taken: F64, added: F64, limit: F64) -> F64 {
  claim result >= 0.0
  claim if not (taken < limit) { result == 0.0 }

  // In this order, it only overflows if the load itself does.
  load = smaller(multiple, 1.0) * limit / added * larger(multiple, 1.0)
  if taken < limit { larger(load, 0.0) } else { 0.0 }
}

// Carries on a search for one point by itself.
spec fn Search.finished(self, theory: Theory, start: Stress, growth: Stress, round: Int) -> Search {
  decreases max_rounds - round

  if round >= max_rounds or not @is_open() { return self }

  used = equivalent_stress(theory, start.plus(growth.times(@trial)).invariants())
  @after(used, round < guessing_rounds).finished(theory, start, growth, round + 1)
}

// The load at which one point by itself yields.
spec fn load_on_fixed(theory: Theory, point: Point, strength: F64) -> F64 {
  opaque

  claim result >= 0.0

  // A fixed stress that reaches the strength is never called safe, whatever the load would do.
  claim if strength >= 0.0
      and not (equivalent_stress(theory, point.fixed.invariants()) < strength) {
    result == 0.0
  }

  // A fixed stress of all zeros changes no load.
  claim if strength >= 0.0 and identical(point.fixed, stress.no_stress) {
    result == yield_load(theory, point.stress.invariants(), strength)
  }

  limit = tie_breaker * strength
  taken = equivalent_stress(theory, point.fixed.invariants())
  added = equivalent_stress(theory, point.stress.invariants())
  proof {
    if strength >= 0.0 {
      limit_is_within(strength)
      if identical(point.fixed, stress.no_stress) {
        zeros_take_nothing(theory)
        needs_no_search(taken, added, limit)
      }
    }
  }

  (start, growth) = (heeded(theory, point.fixed, limit), heeded(theory, point.stress, added))
  load_from(
    Search(taken, added, limit).finished(theory, start, growth, 0).trial,
    taken,
    added,
    limit,
  )
}

// A search in each lane, whose whole stress is `start` plus the load times `growth`.
data Searches {
  start: Batch = Batch {},
  growth: Batch = Batch {},
  low: Row = stress.zeros,
  high: Row = stress.zeros,
  trial: Row = stress.zeros,
  last: Row = stress.zeros,
  last_excess: Row = stress.zeros,
}

inline fn Searches.get(self, lane: Size) -> Search {
  require lane < batch_size

  Search {
    low: @low[lane],
    high: @high[lane],
    trial: @trial[lane],
    last: @last[lane],
    last_excess: @last_excess[lane],
  }
}

inline fn Searches.set(edit self, lane: Size, search: Search) {
  require lane < batch_size

  @low[lane] = search.low
  @high[lane] = search.high
  @trial[lane] = search.trial
  @last[lane] = search.last
  @last_excess[lane] = search.last_excess
}

simd fn find_equivalents(theory: Theory, solved: Solved, edit stresses: Row) {
  claim every k in 0..batch_size {
    identical(stresses[k], equivalent_stress(theory, solved.get(k)))
  }

  for k in 0..batch_size { stresses[k] = equivalent_stress(theory, solved.get(k)) }
}

simd fn Searches.begin(
  edit self,
  theory: Theory,
  points: Points,
  taken: Row,
  added: Row,
  strengths: Row,
) {
  claim every k in 0..batch_size {
    limit = tie_breaker * strengths[k]
    identical(@start.get(k), heeded(theory, points.fixed.get(k), limit))
      and identical(@growth.get(k), heeded(theory, points.stresses.get(k), added[k]))
      and identical(@get(k), Search(taken[k], added[k], limit))
  }

  for k in 0..batch_size {
    limit = tie_breaker * strengths[k]
    @start.set(k, heeded(theory, points.fixed.get(k), limit))
    @growth.set(k, heeded(theory, points.stresses.get(k), added[k]))
    @set(k, Search(taken[k], added[k], limit))
  }
}

simd fn Searches.any_is_open(self) -> Bool {
  claim result or every k in 0..batch_size { not @get(k).is_open() }

  for k in 0..batch_size {
    if @get(k).is_open() { return true }
  }

  false
}

simd fn Searches.find_trials(self, edit whole: Batch) {
  claim every k in 0..batch_size {
    identical(whole.get(k), @start.get(k).plus(@growth.get(k).times(@trial[k])))
  }

  for k in 0..batch_size {
    whole.set(k, @start.get(k).plus(@growth.get(k).times(@trial[k])))
  }
}

simd fn Searches.narrow(edit self, used: Row, is_guessing: Bool) {
  claim identical(@start, old @start) and identical(@growth, old @growth)
  claim every k in 0..batch_size {
    identical(@get(k), (old self).get(k).after(used[k], is_guessing))
  }

  for k in 0..batch_size { @set(k, @get(k).after(used[k], is_guessing)) }
}

spec fn Searches.finished(self, lane: Size, theory: Theory, round: Int) -> Search {
  require lane < batch_size

  @get(lane).finished(theory, @start.get(lane), @growth.get(lane), round)
}

fn Searches.finish(edit self, theory: Theory, edit scratch: Scratch) {
  // A lane that has to wait for the others keeps the answer that it would get by itself.
  claim every k in 0..batch_size { identical(@get(k), (old self).finished(k, theory, 0)) }

  var whole = Batch {}, solved = Solved {}, used = stress.zeros
  for round in 0..max_rounds {
    invariant every k in 0..batch_size {
      identical(@finished(k, theory, round), (old self).finished(k, theory, 0))
    }

    if not @any_is_open() { return }

    @find_trials(edit whole)
    whole.solve(edit solved, edit scratch)
    find_equivalents(theory, solved, edit used)
    @narrow(used, round < guessing_rounds)
  }
}

simd fn Searches.find_loads(self, taken: Row, added: Row, strengths: Row, edit loads: Row) {
  claim every k in 0..batch_size {
    identical(loads[k], load_from(@trial[k], taken[k], added[k], tie_breaker * strengths[k]))
  }

  for k in 0..batch_size {
    loads[k] = load_from(@trial[k], taken[k], added[k], tie_breaker * strengths[k])
  }
}

// Finds the load at which each lane yields.
fn compare_on_fixed(
  points: Points,
  strengths: Row,
  edit scratch: Scratch,
  edit yield_loads: [Row; 3],
) {
  claim every theory: Theory {
    every k in 0..batch_size {
      identical(yield_loads[Int(theory)][k], load_on_fixed(theory, points.get(k), strengths[k]))
    }
  }

  var fixed = Solved {}, ordinary = Solved {}
  points.fixed.solve(edit fixed, edit scratch)
  points.stresses.solve(edit ordinary, edit scratch)

  var searches = Searches {}, taken = stress.zeros, added = stress.zeros
  for i, theory in Theory.all {
    invariant every done: Theory {
      every k in 0..batch_size {
        Int(done) >= i
          or identical(yield_loads[Int(done)][k], load_on_fixed(done, points.get(k), strengths[k]))
      }
    }

    find_equivalents(theory, fixed, edit taken)
    find_equivalents(theory, ordinary, edit added)
    searches.begin(theory, points, taken, added, strengths)
    searches.finish(theory, edit scratch)
    searches.find_loads(taken, added, strengths, edit yield_loads[i])
  }
}

// If the sum of two stresses would overflow, their halves are added.
inline fn scale_for(first: Stress, second: Stress) -> F64 {
  if first.plus(second).largest_component().is_finite() { 1.0 } else { 0.5 }
}

inline fn scaled_sum(first: Stress, second: Stress, scale: F64) -> Stress {
  first.times(scale).plus(second.times(scale))
}

inline fn unscaled(found: Invariants, scale: F64) -> Invariants {
  Invariants {
    greatest: found.greatest / scale,
    least: found.least / scale,
    spread: found.spread / scale,
    von_mises: found.von_mises / scale,
  }
}

spec fn invariants_of_sum(first: Stress, second: Stress) -> Invariants {
  scale = scale_for(first, second)
  unscaled(scaled_sum(first, second, scale).invariants(), scale)
}

// Solves the sum of two stresses in each lane.
simd fn solve_sums(first: Batch, second: Batch, edit solved: Solved, edit scratch: Scratch) {
  claim every k in 0..batch_size {
    identical(solved.get(k), invariants_of_sum(first.get(k), second.get(k)))
  }

  var sums = Batch {}, scales = stress.zeros
  for k in 0..batch_size {
    scales[k] = scale_for(first.get(k), second.get(k))
    sums.set(k, scaled_sum(first.get(k), second.get(k), scales[k]))
  }

  sums.solve(edit solved, edit scratch)
  for k in 0..batch_size { solved.set(k, unscaled(solved.get(k), scales[k])) }
}

// What to divide the whole stress at a load by, so that the larger of its two parts stays as it was
// given. Then no load makes that part overflow or vanish.
inline fn factor_for(fixed: Stress, ordinary: Stress, load: Load) -> F64 {
  if fixed.largest_component() <= load * ordinary.largest_component() { load } else { 1.0 }
}

// The invariants of a point's whole stress at a load are these, times the factor.
pub spec fn Point.whole_stress_at(self, load: Load) -> (Invariants, F64) {
  factor = factor_for(@fixed, @stress, load)
  (invariants_of_sum(@fixed.over(factor), @stress.times(load / factor)), factor)
}

pub simd fn Points.solve_whole_stress_at(self, load: Load, edit solved: Solved, edit factors: Row) {
  claim every k in 0..batch_size {
    identical((solved.get(k), factors[k]), @get(k).whole_stress_at(load))
  }

  var fixed = Batch {}, loaded = Batch {}, scratch = Scratch()
  for k in 0..batch_size {
    factors[k] = factor_for(@fixed.get(k), @stresses.get(k), load)
  }

  for k in 0..batch_size { fixed.set(k, @fixed.get(k).over(factors[k])) }
  for k in 0..batch_size { loaded.set(k, @stresses.get(k).times(load / factors[k])) }

  solve_sums(fixed, loaded, edit solved, edit scratch)
}
