// Asks whether cheap seals make pumps fail. Finding out which seal a pump has means digging through
// its paper records, so we only do that for the pumps that the package chooses.

import random { Rng }
import riskset { Design, Period, Subject }

const last_day = 1000

data Pump { subject: Subject, has_cheap_seal: Bool }

// In this made-up fleet, three pumps in ten have a cheap seal, which triples their failure rate.
fn make_pump(edit rng: Rng) -> Pump {
  has_cheap_seal = rng.chance(0.3)
  installed = rng.below(last_day)
  fails_on = installed + rng.below(if has_cheap_seal { 10_000 } else { 30_000 })
  subject = Subject {
    periods: [Period { from: installed, through: min(fails_on, last_day) }],
    events: if fails_on <= last_day { [fails_on] } else { [] },
    labels: [["north", "south", "harbor"][rng.below(3)]],
    measures: [rng.between(20, 90)],  // The power, in kilowatts.
  }

  Pump { subject, has_cheap_seal }
}

fn percent(part: F64, whole: F64) -> Text { "{(100.0 * part / whole).to_fixed(1)}%" }

fn main() {
  var rng = random.new(1)
  pumps = List.filled_by(20_000, _ => make_pump(edit rng))

  // Each failure gets four controls from the same site, whose power is within 5 kW of its own.
  design = Design { controls_per_case: 4, tolerances: [5] }
  sample = riskset.sample(pumps.map(pump => pump.subject), design, seed: 2027)

  for set in sample.sets.first_items(4) {
    note = if set.is_short { " (short)" } else { "" }
    Console.print("Day {set.time}: pump {set.case} failed. Controls: {set.controls}{note}")
  }

  Console.print("{sample.sets.size} failures need {sample.chosen.size} of {pumps.size} histories.")

  // Failed pumps are all in the sample, so an unweighted share would overstate the cheap seals.
  cheap = sample.chosen.filter(chosen => pumps[chosen.subject].has_cheap_seal)
  unweighted = percent(F64(cheap.size), F64(sample.chosen.size))
  weighted = percent(cheap.sum(chosen => chosen.weight), sample.chosen.sum(chosen => chosen.weight))
  actual = percent(F64(pumps.count(pump => pump.has_cheap_seal)), F64(pumps.size))
  failed =
    percent(F64(sample.sets.count(set => pumps[set.case].has_cheap_seal)), F64(sample.sets.size))
  Console.print("Cheap seals are in {failed} of the failed pumps, and {unweighted} of the sample.")
  Console.print("The weights put them in {weighted} of the fleet. The true share is {actual}.")
}
