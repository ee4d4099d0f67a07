part of fitting

proof fn serving_honors(fitted: Curve, sites: [Site], said: Statement) {
  require serve_all(fitted.pieces, sites, sites.size), is_covered(said, sites), said.is_valid()

  claim honors(fitted, said)

  curve.draw_is_in_its_piece(fitted, 0.0)
  curve.draw_is_in_its_piece(fitted, 1.0)
  if said is :percentile(chance, value)
      and sites.first_where(own => covers(own, said)) is some(own) {
    site.inputs_rise(0, chance.units)
    input = input_at(chance.units)
    prove assembly.pass_through(fitted.pieces, chance.units, own.value)
    if fitted.pieces.find_where(piece => passes_through(piece, input, own.value)) is some(i) {
      curve.piece_owns_its_inputs(fitted, i, input)
      curve.draw_is_in_its_piece(fitted, input)
      prove fitted.draw(input) == value
    }
  }
}
