// The layers that the excavators have told apart, in any of the trenches.

pub type Texture = clay | silt | sand | gravel | rubble | rammed | peat

pub table Layer | label: Str       | texture: Texture | color: Literal {
  marsh_clay    | "Marsh clay"     | :clay            | "#5f7078"
  first_bank    | "First bank"     | :rammed          | "#b9683f"
  gray_silt     | "Gray silt"      | :silt            | "#a3a596"
  channel_sand  | "Channel sand"   | :sand            | "#e8c873"
  second_bank   | "Second bank"    | :rammed          | "#d99a55"
  brown_silt    | "Brown silt"     | :silt            | "#8a6a4b"
  green_silt    | "Green silt"     | :silt            | "#8c9a6c"
  flood_gravel  | "Flood gravel"   | :gravel          | "#cdbda3"
  lotus_peat    | "Lotus peat"     | :peat            | "#4a3b33"
  causeway      | "Brick causeway" | :rubble          | "#b5503c"
  repair_clay   | "Repair clay"    | :clay            | "#a98598"
}
