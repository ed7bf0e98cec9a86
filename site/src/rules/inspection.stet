// The inspector's report at dawn.
import ./night { Night }
import ./pile { cube_size, top_of }

// The inspector has never been known to say anything else.
pub const verdict = "Adequate."

// How far into the morning the inspector has arrived, has measured, and speaks.
pub const arrived_ms = 1900
pub const measured_ms = 3000
pub const verdict_ms = 3900

pub fn shows_tally(night: Night) -> Bool {
  not night.tally.marks.is_empty() and night.morning_ms < verdict_ms
}

// `height` is in millimetres. So is `lean`, which is how far right of the rock's middle the top is.
pub data Report { height: Int, standing: Int, believed: Int, fallen: Int, lean: Int, looks: Int }

pub fn inspect(night: Night) -> Report {
  // Only the real pile counts, and every cube is accounted for.
  claim result.standing == night.world.pile.cubes.size and result.height == 20 * result.standing
  claim result.standing + result.fallen == night.world.landed
  claim result.standing <= result.believed
  claim result.lean == (night.world.pile.cubes.last() else 0)
  claim result.believed == night.memory.cubes.size and result.looks == night.looks

  cubes = night.world.pile.cubes
  Report {
    height: cubes.size * cube_size,
    standing: cubes.size,
    believed: night.memory.cubes.size,
    fallen: night.world.strays.size,
    lean: top_of(cubes),
    looks: night.looks,
  }
}

pub fn Report.remark(self) -> Text {
  if @standing + @fallen == 0 { return "The rock has been left in excellent condition." }
  if @standing == 0 { return "The ground has been thoroughly covered." }

  is_leaning = @lean.abs() >= 9
  if @standing >= 18 {
    return remark_on_tall_pile(@standing >= 24, is_leaning, @looks)
  }

  if @believed >= 2 * @standing + 3 { return "Most of the work appears to be conceptual." }
  if @looks >= 6 { return "Applicant is reminded which end does the work." }
  if @fallen > @standing { return "More of a patio, really." }
  if is_leaning { return "Nobody is to breathe near it." }
  if @standing >= 8 and @looks == 0 { return "Never looked once. I suspect a mirror." }
  if @standing >= 8 { return "I have seen taller. I would rather not say where." }
  if @standing == 1 { return "A pile, in the legal sense." }
  "Would be noticed by a short passer-by."
}

table remark_on_tall_pile(is_towering: Bool, is_leaning: Bool, looks: Int) -> Str {
  true  | true  | _     => "I have measured it from a safe distance."
  true  | false | 0     => "All that, and not one glance. There is no form for this."
  true  | false | _     => "It will need a lamp on top, for the owls."
  false | true  | _     => "Tall, and evidently on its way somewhere."
  false | false | 0     => "Applicant really ought to see it some time."
  false | false | 1..=3 => "I was obliged to tilt my head. I shall be claiming for it."
  false | false | _     => "Tall, but it appears to have been inspected already."
}
