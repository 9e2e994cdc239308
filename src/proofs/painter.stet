// Why a point that is painted or hidden shows for any bounds that are allowed.
part of painter

proof fn settles(mark: Mark, canvas: Canvas, along: Axis, range: Range, first: u32, last: u32) {
  x = mark.position[Int(maps.axes_seen(along).0)]
  y = mark.position[Int(maps.axes_seen(along).1)]

  require first == range.extremes().0.spot(x, y).index(),
    last == range.extremes().1.spot(x, y).index()

  claim if first == last and canvas.shows(first, mark.shade, mark.bands) {
    mark.is_settled(canvas, along, range)
  }

  claim if canvas.hides(first, last, mark.shade, mark.bands) {
    mark.is_settled(canvas, along, range)
  }

  prove every scale: Scale {
    if range.allows(scale) {
      first % fine <= scale.spot(x, y).column <= last % fine
        and first / fine <= scale.spot(x, y).row <= last / fine
    }
  } by {
    outline.is_between_extremes(range, scale, x, y)
  }
}
