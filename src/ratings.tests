const both = Ratings { max_power: 19_000, max_current: 30.4 }

test "the inverter takes the least of the field's power and what each rating allows" {
  expect both.intake(600, 18_239.999) == 18_239.999
  expect both.intake(600, 20_000) == 18_240
  expect both.intake(700, 20_000) == 19_000
  expect both.intake(0, 5) == 0
  expect Ratings { max_current: 0.1 }.intake(0.1, 1) == 0.01
}

test "a rating that's absent limits nothing" (voltage: Voltage, offered: Power) {
  expect Ratings {}.intake(voltage, offered) == offered
}

test "the largest ratings don't overflow" {
  most: Power = 1_000_000_000_000
  expect Ratings { max_power: 1_000_000_000 }.intake(10_000, most) == 1_000_000_000
  expect Ratings { max_current: 1_000_000 }.intake(10_000, most) == 10_000_000_000
}

test "clipping is by power just if the usable power equals the power rating" {
  expect both.clipped(20_000, 19_000) == Clipped { by_power: 1000, by_current: 0 }
  expect both.clipped(20_000, 18_999.999) == Clipped { by_power: 0, by_current: 1000.001 }
  expect both.clipped(19_000, 19_000) == Clipped { by_power: 0, by_current: 0 }
}
