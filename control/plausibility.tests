const heater = PlausibleStep { after: 4, moves: Range(1.0, 8.0) }
const cooler = PlausibleStep { after: 4, moves: Range(-8.0, -1.0) }

test "a model is plausible up to the ends of the range, and not beyond" {
  expect heater.objection(Model.integrator(each(0.25, 2.0))) is none
  expect cooler.objection(Model.integrator(-1.0)) is none

  rate = each(-1.0, 0.0, 0.125, 2.5)
  expect heater.objection(Model.integrator(rate)) == :step_response(4.0 * rate)
}

test "a model that starts the right way and then turns back is implausible" {
  expect heater.objection(Model { reading_weights: [1.0], command_weights: [3.0, -3.1] })
    == :wrong_direction
  expect cooler.objection(Model { reading_weights: [1.0], command_weights: [-3.0, 3.1] })
    == :wrong_direction
}

expect heater.objection(Model.integrator(F64.nan())) == :not_finite
expect heater.is_valid() and cooler.is_valid()
expect not PlausibleStep { ..heater, after: 0 }.is_valid()

test "a range has to say which way the process goes" {
  moves = each(Range(-1.0, 1.0), Range(0.0, 1.0), Range(2.0, 1.0), Range(F64.nan(), 1.0))
  expect not PlausibleStep { after: 4, moves }.is_valid()
}
