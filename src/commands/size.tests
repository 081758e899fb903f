import server/scenarios
import /src/main { printed_by }
import ./output { energy_row, read_series, read_sizes }
import ./runs { rated_run, rechecked_run, unusual_run }

const size_header = "max_power_w,dc_ac_ratio,harvested_wh,clipped_wh,clipped_percent,clipped_s\n"

test "size prints a row for each rating, in the order given" with scenarios {
  rows: List<Text> = [
    "19000,1.09,431.473,47.136,9.14,55.000\n",
    "25000,0.83,435.593,30.345,5.88,55.000\n",
    "12000,1.73,322.225,183.256,35.54,80.000\n",
  ]

  expect printed_by("size 19000 25000 12000 {rated_run}") == size_header + rows.join("")
  expect printed_by("size 12000 19000 12000 {rated_run}")
    == size_header + rows[2] + rows[0] + rows[2]
}

test "size gives no percentage of nothing, and its ratio ignores the weather and the limits"
    with scenarios {
  expect printed_by("size 5000 --sunlight 0 --duration 1s {each("", "--max-voltage 300")}")
    == size_header + "5000,4.15,0.000,0.000,,0.000\n"
}

test "each row of size has the figures of its report and its series" with scenarios {
  for row in read_sizes(printed_by("size 600 250 {unusual_run}")) {
    options = "{unusual_run} --max-power {row.max_power}"
    report = printed_by("report {options}")
    clipped = energy_row(report, "Clipped by power")
    expect "{row.harvested_wh} Wh" == energy_row(report, "Harvested").energy
    expect "{row.clipped_wh} Wh" == clipped.energy and "{row.clipped_percent}%" == clipped.share

    ticks = read_series(printed_by("series {options}"))
    expect row.clipped_seconds == 0.25 * F64(ticks.count(tick => tick.is_clipped()))
  }
}

test "--recheck applies to every row of size" with scenarios {
  expect printed_by("size 12000 16000 25000 {rechecked_run}")
    == size_header
      + "12000,1.73,195.708,73.415,23.33,54.000\n"
      + "16000,1.30,226.081,23.137,7.35,27.000\n"
      + "25000,0.83,227.877,0.000,0.00,0.000\n"
}

test "every row of size saves a grid voltage for last" with scenarios {
  expect printed_by("size 15000 25000 --recheck --step 10 --duration 70s")
    == size_header
      + "15000,1.38,197.954,38.625,15.94,34.200\n"
      + "25000,0.83,232.318,0.000,0.00,0.000\n"
}

test "size repeats the row of a repeated rating, with rechecks and a current rating"
    with scenarios {
  expect printed_by(
    "size 6000 9000 6000 --recheck --max-current 14.5 --rows 2 --modules 18 --cells 72 "
      + "--bypass-diodes 2 --photocurrent 10.5 --seed 3 --grid-step 100 --step 25 --tick 1s "
      + "--sweep-interval 25s --duration 135s"
  )
    == size_header
      + "6000,2.17,145.652,90.420,34.97,65.000\n"
      + "9000,1.45,178.049,49.832,19.27,65.000\n"
      + "6000,2.17,145.652,90.420,34.97,65.000\n"
}
