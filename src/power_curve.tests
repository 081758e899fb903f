import ./samples { curve_of }

test "the global peak is the highest point, even at a limit, and the lowest voltage wins a tie" {
  expect curve_of([1, 5, 2, 7, 3]).global_peak() == OperatingPoint { voltage: 10.3, power: 7 }
  expect curve_of([1, 5, 2, 7, 9]).global_peak() == OperatingPoint { voltage: 10.4, power: 9 }
  expect curve_of([0, 0, 0]).global_peak() == OperatingPoint { voltage: 10, power: 0 }
}

test "a current rating moves the global peak to a higher voltage" {
  expect curve_of([1, 9, 1, 6, 5]).taken_by(Ratings { max_current: 0.5 }).global_peak()
    == OperatingPoint { voltage: 10.3, power: 5.15 }
}
