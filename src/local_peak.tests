import ./ratings { Ratings }
import ./samples { curve_of }
import ./units { Limits, Power, Volts }

// The voltage of the local peak that holds a tracker that has just stepped up to each of the
// curve's voltages, or down to the lowest.
fn local_peaks(powers: [Power], step: VoltageStep) -> Text {
  curve = curve_of(powers)
  peaks = curve.limits.voltages().map(voltage => {
    reach = curve.limits.around(voltage, step)
    local_peak_at(curve, if reach.low < voltage { reach.low } else { reach.high }, voltage, step)
  })

  peaks.map(peak => if peak is some(point) { "{point.voltage}" } else { "-" }).join(" ")
}

test "all of the lower hill counts as its local peak, and none of the higher one" {
  expect local_peaks([1, 3, 5, 4, 2, 6, 9, 7], 0.1) == "10.2 10.2 10.2 10.2 10.2 - - -"
}

test "a tracker in a valley belongs to the hill that it came down, since it turns back" {
  curve = curve_of([1, 3, 5, 4, 2, 6, 9, 7])
  expect local_peak_at(curve, 10.3, 10.4, 0.1) == OperatingPoint { voltage: 10.2, power: 5 }
  expect local_peak_at(curve, 10.5, 10.4, 0.1) is none
}

test "a tracker that steps onto another hill and loses power still belongs to its own" {
  curve = curve_of([9, 3, 1, 4, 5, 4, 2, 1])
  expect local_peak_at(curve, 10.4, 10.1, 0.3) == OperatingPoint { voltage: 10.4, power: 5 }
  expect local_peak_at(curve, 10.0, 10.3, 0.3) is none
}

test "a limit can be a local peak" {
  expect local_peaks([5, 4, 1, 8, 9, 2, 1, 3], 0.1) == "10.0 10.0 10.0 - - - - 10.7"
}

test "a ripple that the tracker steps over doesn't hold it" {
  expect local_peaks([1, 4, 3, 6, 9], 0.1) == "10.1 10.1 10.1 - -"
  expect local_peaks([1, 4, 3, 6, 9], 0.2) == "- - - - -"
}

test "a climbing tracker is judged by the hill where it would settle, however far away that is" {
  // Each of 49,998 steps of 0.2 V lands on a hill of its own, a little higher than the last. Then
  // there's a dip that stops the tracker, and the global peak.
  var rising: List<Power> =
    List.filled_by(99_997, at => if at % 2 == 0 { Power(at + 1) } else { 0 })
  rising.append([0, 1, 1, 200_000])
  limits = Limits { low: 0, high: 10_000 }
  expect local_peak_at(PowerCurve(limits, rising), 0, 0.2, 0.2)
    == OperatingPoint { voltage: 9999.6, power: 99_997 }
  expect local_peak_at(PowerCurve(limits, rising.reversed()), 10_000, 9999.8, 0.2)
    == OperatingPoint { voltage: 0.4, power: 99_997 }
}

test "the whole step back from a limit may take a tracker to another hill" {
  // From 10.4 V it's cut short at 10.5 V, and goes back to the global peak at 10.2 V.
  rescued = curve_of([1, 2, 9, 1, 4, 5])
  expect local_peak_at(rescued, 10.4, 10.5, 0.3) is none
  expect local_peak_at(rescued, 10.1, 10.4, 0.3) is none
  expect local_peak_at(curve_of([5, 4, 1, 9, 2, 1]), 10.4, 10.1, 0.3) is none

  // It turns back to 10.4 V, is cut short at 10.6 V, and then climbs all the way down to 10.0 V.
  expect local_peak_at(curve_of([9, 3, 1, 4, 5, 4, 2]), 10.4, 10.1, 0.3) is none
  expect local_peak_at(curve_of([9, 3, 1, 4, 5, 4, 2]), 10.0, 10.3, 0.3) is none

  // It leaves the global peak for the limit, and never lands on it again.
  trapped = curve_of([1, 1, 2, 1, 9, 1, 5])
  expect local_peak_at(trapped, 10.1, 10.4, 0.3) == OperatingPoint { voltage: 10.6, power: 5 }
}

test "a tracker that runs from limit to limit is judged by the best voltage that it visits" {
  // It visits 10.0 V, 10.4 V, 10.6 V and 10.2 V in turn.
  (from, to) = each((100, 104), (104, 106), (106, 102), (102, 100))
  expect local_peak_at(curve_of([2, 1, 4, 1, 5, 1, 3]), Volts.units(from), Volts.units(to), 0.4)
    is none
  expect local_peak_at(curve_of([2, 9, 4, 1, 5, 1, 3]), Volts.units(from), Volts.units(to), 0.4)
    == OperatingPoint { voltage: 10.4, power: 5 }
}

test "a tracker that's stranded past open circuit isn't marked until it finds power" {
  curve = curve_of([9, 1, 5, 4, 0, 0])
  expect local_peak_at(curve, 10.5, 10.4, 0.1) is none
  expect local_peak_at(curve, 10.4, 10.3, 0.1) == OperatingPoint { voltage: 10.2, power: 5 }
}

test "level ground is only a peak if it falls away on both sides" {
  expect local_peaks([1, 1, 2, 2, 9, 3, 3, 3], 0.1) == "- - - - - - - -"
  expect local_peaks([1, 1, 5, 5, 2, 1, 9], 0.1) == "10.2 10.2 10.2 10.2 10.2 10.2 -"
}

test "a peak within 1% of the global one isn't held against the tracker" {
  expect local_peaks([99, 1, 100], 0.1) == "- - -"
  expect local_peaks([98.999, 1, 100], 0.1) == "10.0 10.0 -"
}

test "there's no peak past open circuit" { expect local_peaks([5, 9, 0, 0, 0], 0.1) == "- - - - -" }

test "a hill that reaches the power rating is never a local peak" {
  curve = curve_of([1, 5, 1, 9, 8])
  expect local_peak_at(curve.taken_by(Ratings { max_power: 5 }), 10.0, 10.1, 0.1) is none
  expect local_peak_at(curve.taken_by(Ratings { max_power: 6 }), 10.0, 10.1, 0.1)
    == OperatingPoint { voltage: 10.1, power: 5 }
}
