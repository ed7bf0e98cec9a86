// The words for the time of night, the breeze, the wombat's thoughts and the inquest's findings.
import ./rules/hearing { side_of }
import ./rules/history { Event }
import ./rules/inspection { verdict_ms }
import ./rules/night { Night, ms_per_minute }

const dusk_hour = 21

// To the last ten minutes, so that it can be read as it runs.
pub fn time_of_night(elapsed_ms: Int) -> Text {
  minutes = elapsed_ms / ms_per_minute / 10 * 10
  hour = (dusk_hour + minutes / 60) % 24
  half_of_day = if hour < 12 { "am" } else { "pm" }
  "{(hour + 11) % 12 + 1}:{(minutes % 60).zero_pad(2)} {half_of_day}"
}

pub fn describe_breeze(speed: F64) -> Text {
  if speed.abs() < 3.0 { return "still" }
  force = if speed.abs() < 10.0 { "light" } else if speed.abs() < 20.0 { "fresh" } else { "rude" }
  if speed < 0.0 { "← {force}" } else { "{force} →" }
}

const self_praise: List<Text> = [
  "Perfect.",
  "Perfect again.",
  "I have a gift.",
  "Like a spirit level with fur.",
  "That is the sound of quality.",
  "No need to check that one.",
  "They will speak of this in the burrows.",
  "Plumb. Utterly plumb.",
  "And Mother wanted me to dig.",
  "Looking is for amateurs.",
  "I could do this with my back turned.",
  "It may be visible from Tasmania.",
  "One almost wishes for a challenge.",
]

// Until the first cube is down, these double as instructions.
pub fn thought(night: Night, let_go_early: Bool) -> Text {
  if not night.has_begun() { return "A fine rock. But it lacks something." }
  if night.morning_ms >= verdict_ms { return "Adequate! Wait until Mother hears." }
  if night.gaze is :looking(illusion) { return on_seeing(illusion.cubes, night.memory.cubes) }
  if night.is_dawn() { return "My masterpiece." }
  if let_go_early { return "Too soon. I must hold until the cube appears." }

  landed = night.world.landed
  if landed > 0 { return self_praise[(landed - 1) % self_praise.size] }
  if night.wombat.is_raising or night.world.falling is not none {
    "Steady. I let go as the cube sways over the rock."
  } else if night.wombat.stance.abs() < 7.0 {
    "About here. Now I raise the rump, and hold it."
  } else {
    "I shuffle until the outline is over the rock."
  }
}

fn on_seeing(believed: [Int], real: [Int]) -> Text {
  if believed == real {
    "Exactly as I thought."
  } else if believed.size == real.size {
    "All there. Somebody has been nudging it."
  } else {
    "Ah. I had counted {believed.size}, and I see {real.size}."
  }
}

pub fn findings(event: Event) -> List<Text> {
  var found = List<Text>()
  if event.cause is :landing(_, landing) {
    found.push(match side_of(landing.error) {
      some(side) => "{landing.error.abs()} mm {side.name}"
      none => "0 mm"
    })
  }

  if event.spill() is some(spill) {
    found.push("Lost {spill.cubes.size}, to the {spill.side.name}")
  } else if event.marked_joint() is some(joint) {
    tenths = joint.tenths_to_spare()
    found.push("{tenths / 10}.{tenths % 10} mm to spare")
  }

  found
}

expect time_of_night(0) == "9:00 pm" and time_of_night(35_999) == "11:50 pm"
expect time_of_night(36_000) == "12:00 am" and time_of_night(96_000) == "5:00 am"

expect [2.0, -5.0, 13.0, -25.0].map(describe_breeze) == ["still", "← light", "fresh →", "← rude"]

expect on_seeing([0, 0], [0, 0]) == "Exactly as I thought."
expect on_seeing([0, 0], [0, 3]) == "All there. Somebody has been nudging it."
expect on_seeing([0, 0, 0], [4]) == "Ah. I had counted 3, and I see 1."
