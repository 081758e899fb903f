// What a run comes to: its energy, its sweeps, its stretches on a local peak, and what the
// inverter's limits cost.
import ./account
import ./meter { Energy, LimitCost, Meter }
import ./power_curve { OperatingPoint }
import ./simulation { Run, Sample, Scenario }
import ./sky { Sky }
import ./tracker { Settings }
import ./units { Watts }

// A sweep, and the return to its best voltage. The end of the run may cut either short.
pub data Sweep { start: Duration, visited: Int, best: OperatingPoint, meter: Meter }

// The peak that held the tracker during a tick, and the one that it missed.
pub data Gap { local: OperatingPoint, global: OperatingPoint }

fn Gap.watts(self) -> Watts { @global.power - @local.power }

// Consecutive ticks on a local peak.
pub data Stretch { start: Duration, widest_gap: Gap, meter: Meter }

// Consecutive ticks that are shown as one line of a timeline.
pub data TimelineLine { start: Duration, meter: Meter, has_sweep: Bool, has_local_peak: Bool }

pub type Summary {
  pub readonly total: Meter = Meter(),
  pub readonly sweeps: List<Sweep> = [],
  pub readonly stretches: List<Stretch> = [],
  pub readonly timeline: List<TimelineLine> = [],
  pub readonly limit_cost: LimitCost,
  settings: Settings,
  ticks_per_line: Int,
  was_on_local_peak: Bool = false,
}

spec fn loss(meter: Meter) -> Int {
  meter.available - meter.clipped_by_power - meter.clipped_by_current - meter.harvested
}

// The energy that was lost outside every sweep and every stretch.
spec fn Summary.other_loss(self) -> Int {
  loss(@total)
    - @sweeps.sum(sweep => loss(sweep.meter))
    - @stretches.sum(stretch => loss(stretch.meter))
}

// The usable energy that the tracker missed, by where it was.
pub data Losses { in_sweeps: Energy, on_local_peaks: Energy, other: Energy }

pub fn Summary.losses(self) -> Losses {
  claim result.in_sweeps >= 0 and result.on_local_peaks >= 0 and result.other == @other_loss()
  claim @total.available
    == @total.harvested
      + @total.clipped_by_power
      + @total.clipped_by_current
      + result.in_sweeps
      + result.on_local_peaks
      + result.other

  in_sweeps = @sweeps.sum(sweep => sweep.meter.lost())
  on_local_peaks = @stretches.sum(stretch => stretch.meter.lost())
  Losses { in_sweeps, on_local_peaks, other: @total.lost() - in_sweeps - on_local_peaks }
}

// How many sweeps, with their returns, took a whole interval.
pub fn Summary.sweeps_leaving_no_time(self) -> Int {
  @sweeps.count(sweep => sweep.meter.ticks == @settings.sweep_interval)
}

// What a run shows about local peaks.
pub type Verdict = never_tracked | never_stuck | got_stuck

pub fn Summary.verdict(self) -> Verdict {
  if @total.tracked_ticks == 0 { return :never_tracked }
  if @stretches.is_empty() { :never_stuck } else { :got_stuck }
}

// Whether the meter has the figures of the plain account, for as many ticks as it has counted.
spec fn is_total_of(scenario: Scenario, sky: Sky, meter: Meter) -> Bool {
  account.of(scenario, sky, meter.ticks) is some(plain)
    and meter.available == plain.available
    and meter.harvested == plain.harvested
    and meter.clipped_by_power + meter.clipped_by_current == plain.clipped
    and meter.tracked_ticks == plain.tracked_ticks
}

// Runs the scenario, and divides it into a timeline of at most `max_lines` lines.
pub fn summarize(scenario: Scenario, max_lines: Int) -> Summary {
  require max_lines > 0
  claim result.total.ticks == scenario.ticks
  claim result.other_loss() >= 0
  claim result.limit_cost.limits == scenario.settings.limits
  claim result.limit_cost.within == result.total.available
  claim is_total_of(scenario, Sky(scenario.weather), result.total)

  var summary = Summary {
    limit_cost: LimitCost(scenario.settings.limits),
    settings: scenario.settings,
    ticks_per_line: scenario.ticks.ceil_div(max_lines),
  }

  var run = Run(scenario, with_peak_at_any_voltage: true)
  while not run.is_over() {
    invariant summary.total.ticks == run.tracker.tick
    invariant is_total_of(scenario, Sky(scenario.weather), summary.total)

    summary.add(run.next_sample())
  }

  summary
}

fn Summary.add(edit self, sample: Sample) {
  claim @total.is_sum_of(old @total, sample)
  claim if sample.peak_at_any_voltage is not none {
    @limit_cost.within == old @limit_cost.within + sample.available.power.units
  }

  // A tick's loss is counted once: in a sweep, in a stretch, or else as other loss.
  claim @other_loss() - (old self).other_loss()
    == if sample.move.is_tracking and sample.local_peak is none {
      sample.usable.power.units - sample.harvested.units
    } else {
      0
    }

  @add_to_timeline(sample)
  if not sample.move.is_tracking { @add_to_sweep(sample) }
  if sample.local_peak is some(peak) { @add_to_stretch(sample, peak) }
  @was_on_local_peak = sample.local_peak is not none

  // `summarize` asks for this peak, and is proved to count every tick here.
  if sample.peak_at_any_voltage is some(peak) { @limit_cost.add(sample.available.power, peak) }
  @total.add(sample)
}

fn Summary.add_to_timeline(edit self, sample: Sample) {
  if @total.ticks % @ticks_per_line == 0 {
    @timeline.push(TimelineLine {
      start: sample.time,
      meter: Meter(),
      has_sweep: false,
      has_local_peak: false,
    })
  }

  edit line = @timeline[@timeline.size - 1]
  line.meter.add(sample)
  if sample.move.is_sweeping { line.has_sweep = true }
  if sample.local_peak is not none { line.has_local_peak = true }
}

fn Summary.add_to_sweep(edit self, sample: Sample) {
  claim @sweeps[@sweeps.size - 1].best == sample.sweep_best

  if @total.ticks % @settings.sweep_interval == 0 {
    @sweeps.push(Sweep { start: sample.time, visited: 0, best: sample.sweep_best, meter: Meter() })
  }

  edit sweep = @sweeps[@sweeps.size - 1]
  sweep.meter.add(sample)
  sweep.best = sample.sweep_best
  if sample.move.is_sweeping and @settings.grid_has(sample.voltage) { sweep.visited += 1 }
}

fn Summary.add_to_stretch(edit self, sample: Sample, peak: OperatingPoint) {
  gap = Gap { local: peak, global: sample.usable }
  if not @was_on_local_peak {
    @stretches.push(Stretch { start: sample.time, widest_gap: gap, meter: Meter() })
  }

  edit stretch = @stretches[@stretches.size - 1]
  stretch.meter.add(sample)
  if gap.watts() > stretch.widest_gap.watts() { stretch.widest_gap = gap }
}
