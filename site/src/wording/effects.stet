// Says what a clip has done to the finished section.
import ./names { soil }
import ../rules/legends { Legend }
import ../rules/section { Section }

pub fn effect_of(clip: Size, story: Section, legend: Legend) -> Text {
  if story.clips[clip].work.is_cut() {
    effect_of_cut(clip, story, legend)
  } else {
    effect_of_deposit(clip, story)
  }
}

fn effect_of_cut(cut: Size, story: Section, legend: Legend) -> Text {
  parts =
    story.destroyed_by(cut).map((layer, area) => "{square_meters(area)} of {soil(layer, legend)}")
  if parts.is_empty() {
    return "It removes nothing, because no soil is above its line at the time."
  }

  "It removes {listed(parts)}."
}

fn effect_of_deposit(deposit: Size, story: Section) -> Text {
  (left, lost) = (story.surviving_area(deposit), story.lost_area(deposit))
  if left + lost == 0 {
    return "It lays nothing, because the ground is already above its line."
  }

  fate = if lost == 0 {
    "all of it survives"
  } else if left == 0 {
    "none of it survives"
  } else {
    "later cuts take {square_meters(lost)}"
  }

  "It lays {square_meters(left + lost)} of the section, and {fate}."
}

fn square_meters(area: Int) -> Text {
  if area < 50_000 { "under 0.1 m²" } else { "{(F64(area) / 1_000_000.0).to_fixed(1)} m²" }
}

fn listed(parts: [Text]) -> Text {
  if parts.size < 2 { return parts.join("") }
  "{parts[..parts.size - 1].join(", ")} and {parts[parts.size - 1]}"
}

expect listed(["a", "b", "c"]) == "a, b and c"
expect [49_999, 50_001, 12_340_000].map(square_meters) == ["under 0.1 m²", "0.1 m²", "12.3 m²"]
