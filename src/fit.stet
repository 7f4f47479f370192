// Fits the load curve with a series of flat steps. A step lasts for as long as the load stays
// within the tolerance of some one level, and its runtime is worked out for its peak. Only the
// present step is kept.
import bytes { Bytes }
import ./battery { Battery }
import ./units { Charge, Seconds, Watts }

pub type Step {
  pub readonly low: Watts,
  pub readonly peak: Watts,
  pub readonly runtime: Seconds,  // the shortest that there has been in this step
}

pub Step is Bytes

// Every load in the step was within the tolerance of this level.
pub spec fn Step.is_around(self, level: Int, tolerance: Int) -> Bool {
  level - tolerance <= @low and @peak <= level + tolerance
}

// The step has had this load and no other, and no earlier runtime holds it down.
pub spec fn Step.starts_at(self, load: Watts, battery: Battery, charge: Charge) -> Bool {
  @low == load and @peak == load and @runtime == battery.runtime(load, charge)
}

// The load is near enough to the step's for them all to be within the tolerance of one level.
pub spec fn Step.has_room_for(self, load: Int, tolerance: Int) -> Bool {
  max(@peak, load) - min(@low, load) <= 2 * tolerance
}

// A step widens just enough to take in each load that it has room for. Any other starts a new one.
pub spec fn follows(
  previous: Step?,
  next: Step,
  load: Watts,
  tolerance: Int,
  battery: Battery,
  charge: Charge,
) -> Bool {
  if previous is some(step) and step.has_room_for(load, tolerance) {
    next.low == min(step.low, load)
      and next.peak == max(step.peak, load)
      and next.runtime == min(step.runtime, battery.runtime(next.peak, charge))
  } else {
    next.starts_at(load, battery, charge)
  }
}

// Returns the step that follows a change to the load, the batteries or their charge.
pub fn next_step(
  previous: Step?,
  load: Watts,
  tolerance: Watts,
  battery: Battery,
  charge: Charge,
) -> Step {
  claim follows(previous, result, load, tolerance, battery, charge)
  claim result.low <= load <= result.peak <= load + 2 * tolerance
  claim result.runtime <= battery.runtime(result.peak, charge)

  // The runtime is only ever shorter than the peak's in order to keep it from rising.
  claim result.runtime == battery.runtime(result.peak, charge)
    or (previous is some(step) and result.runtime == step.runtime and result.peak >= step.peak)

  if previous is some(step) {
    low = min(step.low, load)
    peak = max(step.peak, load)
    if peak - low <= 2 * tolerance {
      return Step { low, peak, runtime: min(step.runtime, battery.runtime(peak, charge)) }
    }
  }

  Step { low: load, peak: load, runtime: battery.runtime(load, charge) }
}
