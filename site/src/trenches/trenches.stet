// A trench is one of the three invented ones, or one that a visitor has measured.
import ./invented { Invented }
import ../rules/clips { Finish }
import ../rules/layers { Layer }
import ../rules/legends { Entry, Legend }
import ../rules/placing { Site }
import ../rules/records { Record }
import ../rules/survey { Survey }

pub type Trench = invented(Invented) | own(Survey)

// How a story, a find or a bookmark refers to its trench.
pub type TrenchId = east_bank | sluice | breach | own(Int)

pub fn Trench.title(self) -> Text {
  match self {
    :invented(trench) => trench.title
    :own(survey) => survey.title
  }
}

pub fn Trench.site(self) -> Site {
  match self {
    :invented(trench) => :invented(trench.wall())
    :own(survey) => :measured(survey)
  }
}

pub fn Trench.record(self) -> Record {
  match self {
    :invented(trench) => trench.record()
    :own(survey) => survey.record()
  }
}

pub table Trench.finish(self) -> Finish {
  :invented(_) => :rippled
  :own(_)      => :exact
}

pub fn Trench.legend(self) -> Legend {
  match self {
    :invented(_) => legends.invented
    :own(survey) => survey.legend()
  }
}

// The invented trenches share a legend, which names layers that this one may lack.
pub fn Trench.entries(self) -> List<Entry> {
  present = @layers()
  @legend().entries.filter(entry => present.has(entry.layer))
}

// The layers in this trench's wall, from the oldest to the newest.
pub fn Trench.layers(self) -> List<Layer> {
  match self {
    :invented(trench) => trench.layers()
    :own(survey) => survey.strata.map(stratum => stratum.layer())
  }
}
