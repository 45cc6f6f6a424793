// The layers that the excavators have told apart, in any of the trenches.

// The rules only have to tell layers apart. A trench's legend says what each is called.
pub type Layer =
  | marsh_clay
  | first_bank
  | gray_silt
  | channel_sand
  | second_bank
  | brown_silt
  | green_silt
  | flood_gravel
  | lotus_peat
  | causeway
  | repair_clay
  // A layer of a visitor's own trench, which keeps its id when it's renamed or moved.
  | own(id: Size)

// This sets the ripple of a layer's clips, so changing it could change a saved story's verdict.
// A measured layer's clips have no ripple.
pub table Layer.number(self) -> Int {
  :marsh_clay   => 0
  :first_bank   => 1
  :gray_silt    => 2
  :channel_sand => 3
  :second_bank  => 4
  :brown_silt   => 5
  :green_silt   => 6
  :flood_gravel => 7
  :lotus_peat   => 8
  :causeway     => 9
  :repair_clay  => 10
  :own(_)       => 0
}

// A word for the markup, which no other layer has.
pub fn Layer.code(self) -> Text {
  if self is :own(id) { "own_{id}" } else { "{@name}" }
}
