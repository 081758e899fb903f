// shadesim: a simulator of a solar field under moving cloud shadows, and of its inverter's tracker.
import cli
import io
import ./options { Options }
import ./sky { Sky }
import ./tables

fn run(options: Options, write: fn([u8]) fails io.Error) {
  field = options.field()
  sky = Sky(options.weather())
  match options.command {
    :curve(curve) => {
      tables.write_curve(field.solve_strings(field.lights(sky, curve.at)), options.limits(), write)
    }
  }
}

fn main() -> u8 {
  options = cli.read<Options>("shadesim") catch e { return cli.report(e) }
  io.with_stdout(write => run(options, write)) catch e {
    return io.report(1, "shadesim: the output is incomplete: {e}")
  }

  0
}
