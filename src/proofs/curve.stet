part of curve

pub proof fn curve_rises(curve: Curve, a: Uniform, b: Uniform) {
  require a <= b

  claim curve.draw(a) <= curve.draw(b)
  claim curve.draw(a).is_finite() and curve.draw(b).is_finite()

  (i, j) = (curve.index_for(a), curve.index_for(b))
  piece_rises(curve.pieces[i], a, b)
  piece_rises(curve.pieces[j], a, b)
  if i < j { pieces_are_in_order(curve, i, j) }
  if j < i - 1 { pieces_are_in_order(curve, j, i - 1) }
}

pub proof fn pieces_are_in_order(curve: Curve, i: Int, j: Int) {
  require 0 <= i < j < curve.pieces.size
  decreases j

  claim curve.pieces[i].high <= curve.pieces[j].low
  claim curve.pieces[i].until <= curve.pieces[j].until

  if i < j - 1 { pieces_are_in_order(curve, i, j - 1) }
}

proof fn piece_rises(piece: Piece, a: Uniform, b: Uniform) {
  require a <= b

  claim piece.low <= piece.draw(a) <= piece.draw(b) <= piece.high

  if piece.ramp is some(ramp) {
    chance_on_arc_rises(ramp, a, b)
    arc.arc_rises(ramp.arc, ramp.chance_on_arc(a), ramp.chance_on_arc(b), ramp.axis)
  }
}

proof fn chance_on_arc_rises(ramp: Ramp, a: Uniform, b: Uniform) {
  require a <= b

  claim ramp.chance_on_arc(a) <= ramp.chance_on_arc(b)

  floats.scaling_rises(ramp.share, a - ramp.skipped, b - ramp.skipped)
}

pub proof fn piece_owns_its_inputs(curve: Curve, i: Int, uniform: Uniform) {
  require 0 <= i < curve.pieces.size, curve.pieces[i].from < uniform <= curve.pieces[i].until

  claim identical(curve.piece_for(uniform), curve.pieces[i])

  j = curve.index_for(uniform)
  if j < i - 1 { pieces_are_in_order(curve, j, i - 1) }
  if i < j - 1 { pieces_are_in_order(curve, i, j - 1) }
}

pub proof fn draw_is_in_its_piece(curve: Curve, uniform: Uniform) {
  spec piece = curve.piece_for(uniform)

  claim any own in curve.pieces { identical(own, piece) }
  claim piece.low <= curve.draw(uniform) <= piece.high
  claim if curve.pieces[0].from < uniform { piece.from < uniform <= piece.until }
  claim if uniform == piece.until { curve.draw(uniform) == piece.high }

  piece_rises(curve.piece_for(uniform), uniform, uniform)
}
