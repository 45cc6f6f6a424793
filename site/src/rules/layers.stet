// The layers that the excavators have told apart, in any of the trenches.

// The rules only have to tell layers apart. A trench's legend says what each is called.
pub type Layer =
  | marsh_clay
  | first_bank
  | gray_silt
  | channel_sand
  | second_bank
  | brown_silt
  | green_silt
  | flood_gravel
  | lotus_peat
  | causeway
  | repair_clay
  // A layer of a visitor's own trench, which keeps its id when it's renamed or moved.
  | own(id: Size)

// A word for the markup, which no other layer has.
pub fn Layer.code(self) -> Text {
  if self is :own(id) { "own_{id}" } else { "{@name}" }
}
