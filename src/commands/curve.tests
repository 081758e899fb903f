import server/scenarios
import /src/main { golden_text, printed_by }
import /src/sky { Sky }
import ./output { read_curve }
import ./runs { amp_tolerance, unusual_currents, unusual_lights, unusual_run, unusual_weather }

test "curve prints each string's current and the field's power" with scenarios {
  expect printed_by("curve --rows 2 --cloud-cover 0 --min-voltage 600 --max-voltage 600.1") == """
      voltage_v,power_w,string_1_a,string_2_a
      600.0,10328.630,8.6072,8.6072
      600.1,10329.176,8.6062,8.6062

      """
}

test "curve shows two strings in different shade" with scenarios {
  expect printed_by(
    "curve --at 80s --rows 2 --module-pitch 1.5 --min-voltage 427.4 --max-voltage 427.8"
  ) == golden_text("shaded_curve.csv")
}

test "curve prints the model's current for each string, at the chosen time" with scenarios {
  (option, time) = each(("", 0s), ("--at 7500ms", 7500ms))
  lights = unusual_lights(Sky(unusual_weather), time)
  points = read_curve(printed_by("curve {unusual_run} {option}"))
  expect points.size == 731
  for at in 0..points.size by 73 {
    point = points[at]
    volts = 12.0 + F64(at) / 10.0
    currents = unusual_currents(lights, volts)
    expect point.string_amps.size == 3 and point.volts.is_near(volts, 1e-9)
    expect point.watts.is_near(volts * currents.sum(), volts * 3.0 * amp_tolerance)
    for string, current in currents {
      expect point.string_amps[string].is_near(current, amp_tolerance)
    }
  }
}

test "curve falls to nothing at open circuit, whatever the ratings and the sweeps" with scenarios {
  expect printed_by(
    "curve --cloud-cover 0 --rows 1 --min-voltage 755.7 --max-voltage 756.1 --max-power 1 "
      + "--max-current 0.1 --recheck --sweep-interval 250ms"
  ) == """
      voltage_v,power_w,string_1_a
      755.7,17.683,0.0234
      755.8,9.747,0.0129
      755.9,1.808,0.0024
      756.0,0.000,0.0000
      756.1,0.000,0.0000

      """
}

test "curve ignores the ratings" with scenarios {
  expect printed_by("curve {unusual_run} --max-power 1 --max-current 0.1")
    == printed_by("curve {unusual_run}")
}

test "curve ignores --recheck" with scenarios {
  command = "curve --min-voltage 600 --max-voltage 601 --sweep-interval 200ms"
  expect printed_by("{command} --recheck") == printed_by(command)
}
