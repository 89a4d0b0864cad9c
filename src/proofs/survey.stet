// Joins what's proved of following a pass to what's proved of placing it.
part of survey

proof fn moved_where_the_guns_went(start: Position, track: Track, pass: Pass, placed: [Spray]) {
  require track.follows(pass), placing.are_moved(start, pass.heading, track.strokes, placed)
  claim are_where_the_guns_went(placed, start, pass)

  prove every line: Int, millimeter: Position {
    layers_in(placed, line, millimeter)
      == wheel.layers_in(track.strokes, spot_at(start, pass.heading, line, millimeter))
  }
}
