// Judges whether a tracker is held by a local peak.
import ./foresight { Leg, circles, ends_up_circling, settle }
import ./power_curve { OperatingPoint, PowerCurve }
import ./units { Voltage, VoltageStep }

// The local peak that holds a tracker that has just stepped from `previous` to `voltage`. That's
// the top of the hill where it would settle, or none if that's within 1% of the global peak's
// power. A circling tracker may step off its hill and back, so its voltage alone doesn't tell.
pub fn local_peak_at(
  curve: PowerCurve,
  previous: Voltage,
  voltage: Voltage,
  step: VoltageStep,
) -> OperatingPoint? {
  require curve.limits.has(previous), curve.limits.has(voltage)
  claim if result is some(peak) { curve.is_peak(peak) }

  // The tracker is never blamed unless the curve has clearly more to give somewhere else. The last
  // claim implies this, but shares the code's calls. This one only reads the curve, so it would
  // outlast a mistake in that rule.
  claim if result is some(peak) {
    any other: Voltage {
      curve.limits.has(other) and peak.power * 100 < curve.power_at(other) * 99
    }
  }

  // One that's already circling is judged by that hill, whichever way it has just stepped.
  claim every center: Voltage {
    if (center == voltage and circles(curve, center, previous, step))
        or (center == previous and circles(curve, center, voltage, step)) {
      top = curve.hilltop(center)
      result == if top.power * 100 < curve.global_peak().power * 99 { top } else { none }
    }
  }

  // This is the whole rule. Any tracker, climbing or circling, is judged by the hill where it would
  // settle, however far away that is, unless it's stranded with no power at either end of its step.
  claim if curve.power_at(previous) == 0 and curve.power_at(voltage) == 0 {
    result is none
  } else {
    start = Leg { from: previous, to: voltage }
    end = settle(curve, start, step)
    ends_up_circling(curve, start, step, end)
      and result
        == if curve.power_at(end) > 0
            and curve.hilltop(end).power * 100 < curve.global_peak().power * 99 {
              curve.hilltop(end)
            } else {
              none
            }
  }

  // Past open circuit the curve is flat at zero, which isn't on any hill, and isn't a climb.
  if curve.power_at(previous) == 0 and curve.power_at(voltage) == 0 { return none }
  settled = settle(curve, Leg { from: previous, to: voltage }, step)
  if curve.power_at(settled) == 0 { return none }

  top = curve.hilltop(settled)
  if top.power * 100 < curve.global_peak().power * 99 { top } else { none }
}
