// What the layers of a trench are called, and how they're drawn.
import colors { Color }
import ./layers { Layer }

pub type Texture = clay | silt | sand | gravel | rubble | rammed | peat

pub data Entry { key layer: Layer, name: Text, texture: Texture, color: Color }

// It has an entry for each layer that a clip in its trench may lay.
pub data Legend { entries: List<Entry> }

pub fn Legend.entry(self, layer: Layer) -> read Entry {
  @entries.first_where(entry => entry.layer == layer) else panic("the trench has no such layer")
}

// The three invented trenches share this one.
pub const invented = Legend {
  entries: [
    entry(:marsh_clay, "Marsh clay", :clay, "#5f7078"),
    entry(:first_bank, "First bank", :rammed, "#b9683f"),
    entry(:gray_silt, "Gray silt", :silt, "#a3a596"),
    entry(:channel_sand, "Channel sand", :sand, "#e8c873"),
    entry(:second_bank, "Second bank", :rammed, "#d99a55"),
    entry(:brown_silt, "Brown silt", :silt, "#8a6a4b"),
    entry(:green_silt, "Green silt", :silt, "#8c9a6c"),
    entry(:flood_gravel, "Flood gravel", :gravel, "#cdbda3"),
    entry(:lotus_peat, "Lotus peat", :peat, "#4a3b33"),
    entry(:causeway, "Brick causeway", :rubble, "#b5503c"),
    entry(:repair_clay, "Repair clay", :clay, "#a98598"),
  ],
}

fn entry(layer: Layer, name: Str, texture: Texture, color: Str) -> Entry {
  Entry { layer, name, texture, color: colors.parse(color) else panic("that isn't a color") }
}

expect invented.entry(:causeway).name == "Brick causeway"
