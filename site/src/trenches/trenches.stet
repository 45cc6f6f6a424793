// The three trenches of the excavation. The site and its finds are invented.
import ./authoring { Dossier }
import ./breach
import ./east_bank
import ./sluice
import ../rules/layers { Layer }
import ../rules/section { Section }
import ../rules/verdict { Record }
import ../rules/measures

pub table Trench | title: Str      | question: Str {
  east_bank      | "The east bank" | "When was the bank raised, and was it raised twice?"
  sluice         | "The sluice"    | "Two channels cross here. Which was dug first?"
  breach         | "The breach"    | "Did the bank burst, and how long did it lie open?"
}

pub fn Trench.dossier(self) -> Dossier {
  match self {
    :east_bank => east_bank.dossier()
    :sluice => sluice.dossier()
    :breach => breach.dossier()
  }
}

pub fn Trench.record(self) -> Record {
  claim result.finds == @dossier().finds
  claim result.wall.clips == @dossier().true_clips and result.wall.year == measures.last_year

  Dossier { true_clips, finds, .. } = @dossier()
  Record(Section.finished(true_clips), finds)
}

// The layers in this trench's wall, from the oldest to the newest.
pub fn Trench.layers(self) -> List<Layer> {
  @dossier().true_clips.filter_map(clip => clip.work.layer())
}
