// Joins what's proved of following a pass to what's proved of placing it.
part of survey

proof fn same_start(start: Int, track: Track, pass: Pass, road: Road) {
  require track.follows(pass), begins_at(start, pass, road)
  claim placing.begins_at(start, track, pass.heading, road.markers)
}

proof fn moving_keeps_coats(
  start: Int,
  heading: Heading,
  strokes: [Stroke],
  placed: [Spray],
  line: Int,
  millimeter: Int,
) {
  require placing.are_moved(start, heading, strokes, placed)
  claim coats_in(placed, line, millimeter)
    == wheel.coats_in(strokes, line, ahead(start, heading, millimeter))

  last = strokes.size - 1
  if last >= 0 {
    moving_keeps_coats(start, heading, strokes[..last], placed[..last], line, millimeter)
  }
}

proof fn moved_where_the_guns_went(start: Position, track: Track, pass: Pass, placed: [Spray]) {
  require track.follows(pass), placing.are_moved(start, pass.heading, track.strokes, placed)
  claim are_where_the_guns_went(placed, start, pass)

  prove every line: Int, millimeter: Position {
    coats_in(placed, line, millimeter)
      == wheel.coats_in(track.strokes, line, ahead(start, pass.heading, millimeter))
  } by {
    moving_keeps_coats(start, pass.heading, track.strokes, placed, line, millimeter)
  }
}
