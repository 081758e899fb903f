// shadesim: a simulator of a solar field under moving cloud shadows, and of its inverter's tracker.
import cli
import io
import ./options { Options }
import ./report
import ./simulation
import ./sizing
import ./sky { Sky }
import ./tables

// It uses no port, so what it writes can only depend on the options.
fn run(options: Options, write: fn([u8]) fails io.Error) uses nothing {
  // Whatever is simulated is what the options describe.
  claim before simulation.Run.new(scenario, _) { options.describes(scenario) }
  claim before sizing.compare(scenario, _) { options.describes(scenario) }
  claim before Sky.new(weather) { options.describes_weather(weather) }

  match options.command {
    :report(chosen) => write(report.text(options.scenario(), chosen.min_stretch))
    :series => tables.write_series(options.scenario(), write)
    :size(max_powers) => tables.write_sizes(options.scenario(), max_powers, write)
    :curve(curve) => {
      field = options.field()
      lights = field.lights(Sky(options.weather()), curve.at)
      tables.write_curve(field.solve_strings(lights), options.limits(), write)
    }
  }
}

fn main() -> u8 {
  options = cli.read<Options>("shadesim") catch e { return cli.report(e) }
  io.with_stdout(write => run(options, write)) catch e {
    return match e {
      cli.Error(mistake) => cli.report(mistake)
      io.Error(reason) => io.report(1, "shadesim: the output is incomplete: {reason}")
    }
  }

  0
}
