part of fitting

proof fn serving_honors(fitted: Curve, sites: [Site], said: Statement) {
  require serve_all(fitted.pieces, sites, sites.size), is_covered(said, sites), said.is_valid()

  claim honors(fitted, said)

  curve.draw_is_in_its_piece(fitted, 0.0)
  curve.draw_is_in_its_piece(fitted, 1.0)
  if said is :percentile(chance, value)
      and sites.first_where(own => covers(own, said)) is some(own) {
    site.inputs_rise(0, chance.units)
    input = input_at(chance.units)
    prove assembly.pass_through(fitted.pieces, chance.units, own.value)
    if fitted.pieces.find_where(piece => passes_through(piece, input, own.value)) is some(i) {
      curve.piece_owns_its_inputs(fitted, i, input)
      curve.draw_is_in_its_piece(fitted, input)
      prove fitted.draw(input) == value
    }
  }
}

proof fn masses_give_chance(fitted: Curve, sites: [Site], said: Statement) {
  require fitted.pieces[0].from == 0.0, match_masses(fitted.pieces, sites, sites.size)
  require is_covered(said, sites), said.is_valid()

  claim gives_chance(fitted, said)

  if said is :exactly(chance, value) {
    if chance == 0 {
      prove every piece in fitted.pieces {
        piece.slope is not none or (piece.low == piece.high and piece.low != value)
      }
    } else if sites.first_where(own => covers(own, said)) is some(own)
        and fitted.pieces.find_where(piece => is_mass_of(piece, own)) is some(i) {
      prove every start: Steps {
        if runs_from(fitted.pieces[i], start, own.mass()) {
          is_run_of(fitted, value, start, chance.units)
        }
      } by {
        only_piece_is_run(fitted, i, value, start, chance.units)
      }
    }
  }
}

proof fn only_piece_is_run(fitted: Curve, i: Int, value: F64, start: Steps, steps: Int) {
  require fitted.pieces[0].from == 0.0, 0 <= i < fitted.pieces.size
  require runs_from(fitted.pieces[i], start, steps), fitted.pieces[i].slope is none
  require every j, piece in fitted.pieces {
    if piece.slope is none { piece.low == piece.high and (piece.low == value) == (j == i) }
  }

  claim is_run_of(fitted, value, start, steps)

  prove every uniform: Uniform {
    (fitted.pieces[i].from < uniform <= fitted.pieces[i].until)
      == (fitted.draw(uniform) == value
        and uniform > 0.0
        and fitted.piece_for(uniform).slope is none)
  } by {
    curve.draw_is_in_its_piece(fitted, uniform)
    if fitted.pieces[i].from < uniform <= fitted.pieces[i].until {
      curve.piece_owns_its_inputs(fitted, i, uniform)
    }
  }
}

spec fn is_anchor_within(slot: Slot, axis: Axis, least: Int, most: Int) -> Bool {
  slot.site.is_anchor(axis) and least <= slot.least <= most
}
