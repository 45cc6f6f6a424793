// The three trenches that come with the page. The site and its finds are invented.
import ./authoring { Dossier }
import ./breach
import ./east_bank
import ./sluice
import ./trenches { TrenchId }
import ../rules/column { Column }
import ../rules/layers { Layer }
import ../rules/records { Record }
import ../rules/section { Section }
import ../rules/measures { Along, Height, column_count, column_spacing }
import ../rules/walls { Bedrock }

pub table Invented | id: TrenchId | title: Str      | question: Str {
  east_bank        | :east_bank   | "The east bank" | "When was the bank raised, and was it raised twice?"
  sluice           | :sluice      | "The sluice"    | "Two channels cross here. Which was dug first?"
  breach           | :breach      | "The breach"    | "Did the bank burst, and how long did it lie open?"
}

// All three are on the same rock.
pub fn bedrock() -> Bedrock {
  List.filled_by(column_count, index => bedrock_at(index * column_spacing))
}

pub fn bedrock_at(x: Along) -> Height {
  swell = 110.0 * (F64(x) / 2900.0 + 3.4).sin() + 35.0 * (F64(x) / 610.0).sin()
  (450.0 + swell).to_int_clamped(0, measures.wall_height)
}

pub fn Invented.dossier(self) -> Dossier {
  match self {
    :east_bank => east_bank.dossier()
    :sluice => sluice.dossier()
    :breach => breach.dossier()
  }
}

pub fn Invented.wall(self) -> List<Column> {
  Section.finished(bedrock(), :rippled, @dossier().true_clips).columns
}

pub fn Invented.record(self) -> Record {
  claim result.finds == @dossier().finds
  claim result.wall == Section.finished(bedrock(), :rippled, @dossier().true_clips).columns

  Record(@wall(), @dossier().finds)
}

// The layers in this trench's wall, from the oldest to the newest.
pub fn Invented.layers(self) -> List<Layer> {
  @dossier().true_clips.filter_map(clip => clip.work.layer())
}
