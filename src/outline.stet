// Guesses a part's bounds from the points that have been seen so far.
//
// A point's cell depends on the bounds of the whole part, which aren't known until the last line.
// But most points fall in the same cell for any bounds that are still likely, and those can be
// painted at once and forgotten. A wrong guess only costs time: it's always noticed, and the points
// that relied on it are read again.
import ./grid { Scale }
import ./maps { Axis, Bounds }

// Scattered points prove a guess wrong about once in 2 to this power.
const depth = 24

// The outermost places that were seen on one side, outermost first. Outward is positive.
type Edge { places: [F64; depth] = [-F64.infinity(); depth], min_slack: F64 = 0.0 }
  claim every i in 0..depth { @places[i] <= @places[0] }

fn Edge.add(edit self, place: F64) {
  claim @places[0] >= old @places[0] and (place.is_nan() or @places[0] >= place)

  var at = depth
  while at > 0 and @places[at - 1] < place {
    if at < depth { @places[at] = @places[at - 1] }
    at -= 1
  }

  if at < depth { @places[at] = place }
}

// The part is taken to reach no further past its outermost point than that is past the innermost of
// these. So a flat face leaves no doubt, and a thinly sampled one leaves a lot.
fn Edge.slack(self) -> F64 { max(@places[0] - @places[depth - 1], @min_slack) }

fn Edge.limit(self) -> F64 { @places[0] + @slack() }

// Among the few points of a survey, four seldom tie by chance.
fn Edge.is_flat(self) -> Bool { @places[0] == @places[3] }

pub type Outline { low: [Edge; 3] = [Edge {}; 3], high: [Edge; 3] = [Edge {}; 3] }

pub fn Outline.new() -> Outline { Outline {} }

// Adds a point, or a batch by its outermost points.
pub fn Outline.add(edit self, bounds: Bounds) {
  claim every position: [F64; 3] {
    if (old self).known().has(position) or bounds.has(position) { @known().has(position) }
  }

  for axis in 0..3 {
    @low[axis].add(-bounds.low[axis])
    @high[axis].add(bounds.high[axis])
  }
}

// Among millions of rounded numbers, many tie without being on a flat face. So unless the survey
// has found one, this share of the part's size stays in doubt. It's about a unit in the fifth
// digit.
const lasting_doubt = 2e-5

pub fn Outline.end_survey(edit self) {
  if @is_empty() { return }

  known = @known()
  for axis in Axis.all {
    most = 2.0 * lasting_doubt * known.half_size(axis)
    if not @low[Int(axis)].is_flat() { @low[Int(axis)].min_slack = most }
    if not @high[Int(axis)].is_flat() { @high[Int(axis)].min_slack = most }
  }
}

fn Outline.is_empty(self) -> Bool { not @high[0].places[0].is_finite() }

fn Outline.bounds(self, reach: fn(Edge) -> F64) -> Bounds {
  var bounds = Bounds {}
  for axis in 0..3 {
    (bounds.low[axis], bounds.high[axis]) = (-reach(@low[axis]), reach(@high[axis]))
  }

  bounds
}

pub fn Outline.known(self) -> Bounds { @bounds(edge => edge.places[0]) }

// The scale of a view is at least `known`, and is guessed to be at most `limit`.
pub data Range { known: Scale, limit: Scale }

fn Range.is_possible(self) -> Bool {
  @limit.left <= @known.left and @known.top <= @limit.top and @known.span <= @limit.span
}

fn Range.has_grown_to(self, later: Range) -> Bool {
  later.known.left <= @known.left
    and @known.top <= later.known.top
    and 0.0 <= @known.span <= later.known.span
}

// The whole part may turn out to have this scale.
pub spec fn Range.allows(self, scale: Scale) -> Bool {
  @limit.left <= scale.left <= @known.left
    and @known.top <= scale.top <= @limit.top
    and 0.0 <= @known.span <= scale.span <= @limit.span
    and scale.span.is_finite()
}

// It leaves no doubt.
pub spec fn Range.is_exact(self) -> Bool { @known == @limit and @allows(@known) }

// A point's cell only moves on as the corner moves out, and only moves back as the span grows. That
// holds for the rounded arithmetic too. So its cell is between those that these two scales give.
pub fn Range.extremes(self) -> (Scale, Scale) {
  (Scale { ..@known, span: @limit.span }, Scale { ..@limit, span: @known.span })
}

pub proof fn is_between_extremes(range: Range, scale: Scale, x: F64, y: F64) {
  require range.allows(scale)

  claim range.extremes().0.spot(x, y).is_up_to(scale.spot(x, y))
  claim scale.spot(x, y).is_up_to(range.extremes().1.spot(x, y))

  // The scale is between the two.
  grid.spots_are_in_order(range.extremes().0, scale, x, y)

  // So its place is between theirs.
  grid.spots_are_in_order(scale, range.extremes().1, x, y)
}

pub proof fn extremes_meet(range: Range, x: F64, y: F64) {
  require range.is_exact()

  claim range.extremes().0.spot(x, y) == range.extremes().1.spot(x, y)

  grid.spots_are_in_order(range.extremes().0, range.extremes().1, x, y)
  grid.spots_are_in_order(range.extremes().1, range.extremes().0, x, y)
}

// A range for each axis that the maps may turn out to look along.
pub data Guess { ranges: [Range?; 3], likeliest: Axis }

// It has just one axis, and just one scale for that.
pub spec fn Guess.is_exact(self) -> Bool {
  every axis: Axis {
    match @ranges[Int(axis)] {
      some(range) => axis == @likeliest and range.is_exact()
      none => axis != @likeliest
    }
  }
}

// `along` is the axis that the user chose.
fn guess_between(known: Bounds, limit: Bounds, along: Axis?) -> Guess {
  likeliest = along else known.thinnest()
  var ranges: [Range?; 3] = [none; 3]
  for i, axis in Axis.all {
    if axis == likeliest or (along is none and may_be_thinnest(axis, known, limit)) {
      ranges[i] = Range { known: known.frame(axis).scale(), limit: limit.frame(axis).scale() }
    }
  }

  Guess { ranges, likeliest }
}

// Its best chance is to stay as it is while the others grow.
fn may_be_thinnest(axis: Axis, known: Bounds, limit: Bounds) -> Bool {
  var best = copy limit
  best.low[Int(axis)] = known.low[Int(axis)]
  best.high[Int(axis)] = known.high[Int(axis)]
  best.thinnest() == axis
}

// Returns none if no point has been seen.
pub fn Outline.guess(self, along: Axis?) -> Guess? {
  if @is_empty() { return none }
  guess_between(@known(), @bounds(edge => edge.limit()), along)
}

pub fn certainty(bounds: Bounds, along: Axis?) -> Guess {
  require bounds.is_box()

  claim result.is_exact()
  claim result.ranges[Int(result.likeliest)] is some(range)
    and identical(range.known, bounds.frame(result.likeliest).scale())

  likeliest = along else bounds.thinnest()
  scale = bounds.frame(likeliest).scale()
  proof maps.has_a_scale(bounds, likeliest)
  var ranges: [Range?; 3] = [none; 3]
  ranges[Int(likeliest)] = Range { known: scale, limit: scale }
  Guess { ranges, likeliest }
}

// Returns what's left of this guess in the light of a later one, or none if it has proved wrong.
pub fn Guess.narrowed(self, later: Guess) -> Guess? {
  // It allows nothing that this one didn't.
  claim if result is some(left) {
    every i in 0..3 {
      if left.ranges[i] is some(range) {
        @ranges[i] is some(earlier) and every scale: Scale {
          if range.allows(scale) { earlier.allows(scale) }
        }
      }
    }
  }

  // Nothing is narrower than a certainty, and it doesn't prove itself wrong.
  claim if later.is_exact() { result == later or (result is none and self != later) }

  var ranges: [Range?; 3] = [none; 3]
  for i in 0..3 {
    (some(earlier), some(next)) = (@ranges[i], later.ranges[i]) else continue
    limit = Scale {
      left: max(earlier.limit.left, next.limit.left),
      top: min(earlier.limit.top, next.limit.top),
      span: min(earlier.limit.span, next.limit.span),
    }

    range = Range { known: next.known, limit }
    if range.is_possible() and earlier.has_grown_to(next) { ranges[i] = range }
  }

  if ranges[Int(later.likeliest)] is none { return none }
  Guess { ranges, likeliest: later.likeliest }
}
