part of fitting

proof fn serving_honors(fitted: Curve, sites: [Site], said: Statement) {
  require serve_all(fitted.pieces, sites, sites.size), is_covered(said, sites), said.is_valid()

  claim honors(fitted, said)

  curve.draw_is_in_its_piece(fitted, 0.0)
  curve.draw_is_in_its_piece(fitted, 1.0)
  if said is :percentile(chance, value)
      and sites.first_where(own => covers(own, said)) is some(own) {
    site.inputs_rise(0, chance.units)
    input = input_at(chance.units)
    prove assembly.pass_through(fitted.pieces, chance.units, own.value)
    if fitted.pieces.find_where(piece => passes_through(piece, input, own.value)) is some(i) {
      curve.piece_owns_its_inputs(fitted, i, input)
      curve.draw_is_in_its_piece(fitted, input)
      prove fitted.draw(input) == value
    }
  }
}

proof fn masses_give_chance(fitted: Curve, sites: [Site], said: Statement) {
  require fitted.pieces[0].from == 0.0, match_masses(fitted.pieces, sites, sites.size)
  require is_covered(said, sites), said.is_valid()

  claim gives_chance(fitted, said)

  if said is :exactly(chance, value) {
    if chance == 0 {
      prove every piece in fitted.pieces {
        piece.ramp is not none or (piece.low == piece.high and piece.low != value)
      }
    } else if sites.first_where(own => covers(own, said)) is some(own)
        and fitted.pieces.find_where(piece => is_mass_of(piece, own)) is some(i) {
      prove every start: Steps {
        if runs_from(fitted.pieces[i], start, own.mass()) {
          is_run_of(fitted, value, start, chance.units)
        }
      } by {
        only_piece_is_run(fitted, i, value, start, chance.units)
      }
    }
  }
}

proof fn only_piece_is_run(fitted: Curve, i: Int, value: F64, start: Steps, steps: Int) {
  require fitted.pieces[0].from == 0.0, 0 <= i < fitted.pieces.size
  require runs_from(fitted.pieces[i], start, steps), fitted.pieces[i].ramp is none
  require every j, piece in fitted.pieces {
    if piece.ramp is none { piece.low == piece.high and (piece.low == value) == (j == i) }
  }

  claim is_run_of(fitted, value, start, steps)

  prove every uniform: Uniform {
    (fitted.pieces[i].from < uniform <= fitted.pieces[i].until)
      == (fitted.draw(uniform) == value
        and uniform > 0.0
        and fitted.piece_for(uniform).ramp is none)
  } by {
    curve.draw_is_in_its_piece(fitted, uniform)
    if fitted.pieces[i].from < uniform <= fitted.pieces[i].until {
      curve.piece_owns_its_inputs(fitted, i, uniform)
    }
  }
}

proof fn zero_has_its_chance(fitted: Curve, sites: [Site], statements: [Statement]) {
  require every said in statements {
    said.is_valid() and honors(fitted, said) and gives_chance(fitted, said)
  }

  require fitted.draw(0.0) >= 0.0, is_laid_in_ratios(fitted, sites)
  require every own in sites { site.is_stated(own, statements) }

  claim every uniform: Uniform {
    (fitted.draw(uniform) == 0.0) == give_zero(statements, uniform)
  }

  prove every uniform: Uniform {
    if fitted.draw(uniform) == 0.0 { give_zero(statements, uniform) }
  } by {
    drawn_zero_is_given(fitted, sites, statements, uniform)
  }

  prove every uniform: Uniform {
    every said in statements {
      if gives_zero(said, uniform) { fitted.draw(uniform) == 0.0 }
    }
  } by {
    given_zero_is_drawn(fitted, said, uniform)
  }
}

spec fn is_laid_in_ratios(fitted: Curve, sites: [Site]) -> Bool {
  site.suit_axis(sites, :ratio)
    and fitted.pieces[0].from == 0.0
    and ramps_are_positive(fitted.pieces)
    and match_masses(fitted.pieces, sites, sites.size)
}

// Some input that's at least as large draws 0, and no draw is lower than that.
proof fn given_zero_is_drawn(fitted: Curve, said: Statement, uniform: Uniform) {
  require said.is_valid(), honors(fitted, said), gives_chance(fitted, said)
  require fitted.draw(0.0) >= 0.0, gives_zero(said, uniform)

  claim fitted.draw(uniform) == 0.0

  curve.curve_rises(fitted, 0.0, uniform)
  match said {
    :percentile(chance, _) => curve.curve_rises(fitted, uniform, input_at(chance.units))
    :exactly(chance, value) => {
      prove every start: Steps {
        if is_run_of(fitted, value, start, chance.units) { fitted.draw(uniform) <= value }
      } by {
        run_ends_later(fitted, value, start, chance.units, uniform)
      }
    }
    else => curve.curve_rises(fitted, uniform, 1.0)
  }
}

proof fn run_ends_later(fitted: Curve, value: F64, start: Steps, steps: Steps, uniform: Uniform) {
  require is_run_of(fitted, value, start, steps), steps > 0, uniform <= input_at(steps)

  claim fitted.draw(uniform) <= value

  site.inputs_rise(start, start + steps)
  curve.curve_rises(fitted, uniform, input_at(start + steps))
}

// Only the exact value's own piece can draw 0, and no piece can come before it.
proof fn drawn_zero_is_given(
  fitted: Curve,
  sites: [Site],
  statements: [Statement],
  uniform: Uniform,
) {
  require is_laid_in_ratios(fitted, sites), fitted.draw(uniform) == 0.0
  require every own in sites { site.is_stated(own, statements) }

  claim give_zero(statements, uniform)

  // The input's piece holds 0, and every piece but the first lies above 0.
  curve.draw_is_in_its_piece(fitted, uniform)
  piece = fitted.piece_for(uniform)
  prove every i in 1..fitted.pieces.size { fitted.pieces[i].low > 0.0 } by {
    curve.pieces_are_in_order(fitted, 0, i)
  }

  // So this is the first piece, and its run of inputs starts at 0.
  prove piece.from == 0.0 and piece.ramp is none
  if sites.first_where(own => is_mass_of(piece, own)) is some(own) {
    prove every start: Steps {
      if runs_from(piece, start, own.mass()) { uniform <= input_at(own.mass()) }
    } by {
      site.inputs_rise(0, start)
    }

    mass_of_zero_is_given(own, statements, uniform)
  }
}

proof fn mass_of_zero_is_given(zero: Site, statements: [Statement], uniform: Uniform) {
  require zero.value == 0.0, zero.ranks?.first == 0, site.is_stated(zero, statements)
  require zero.mass() > 0, uniform <= input_at(zero.mass())

  claim give_zero(statements, uniform)
}

// The lower limit has none of the rest of the chance below it, and the upper one has all of it.
proof fn two_limits_are_not_lopsided(
  statements: [Statement],
  sites: [Site],
  slots: [Slot],
  axis: Axis,
) {
  require rises_from_a_limit(statements), statements.any(said => said is :at_most(_))
  require site.are_sites_of(sites, statements), axis == axis_of(statements)
  require is_layout(slots, sites), are_settled(slots, sites, sites.size, axis)

  claim not are_lopsided(sites, axis)

  (last, rest) = (sites.size - 1, left_over(sites))
  prove sites.size > 0 and sites[0].ranks?.first == 0 and sites[0].is_anchor(axis)
  prove sites[last].ranks?.last == certain and sites[last].is_anchor(axis)

  // So the rest is bounded on both sides.
  prove vagueness.has_below(sites, 0, axis, 0, 0)
  prove vagueness.has_below(sites, last, axis, rest, rest)
}
