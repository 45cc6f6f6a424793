// Everything that a visitor can change, as one plain value that's saved and undone as a whole.
// This file has its shape and what's always true of it, and its parts have the changes.
import json { Json }
import ./titles { untaken }
import ../rules/accounts { Account, Heading }
import ../rules/clips { Clip }
import ../rules/finds { Find }
import ../rules/flaws { Flaw, flaw_in, longest_name }
import ../rules/layers { Layer }
import ../rules/lists { without_repeats }
import ../rules/placing { Misplacement, Site }
import ../rules/register { read_register }
import ../rules/survey { Survey }
import ../rules/walls
import ../trenches/invented { Invented }
import ../trenches/trenches { Trench, TrenchId }

part notebook/stories, notebook/own_finds, notebook/own_trenches, notebook/versions

pub data Story { key id: Int, trench: TrenchId, account: Account }

// A find that the visitor has added to a trench's record.
data OwnFind { trench: TrenchId, find: Find }

pub data OwnTrench { key id: Int, survey: Survey }

// What another tab has changed under an edit, which is then refused whole. The first two are since
// this tab last drew them, and the last two since the box or the sheet was opened.
pub type Outdated = trench | story | heading | sheet

pub type Notebook {
  pub readonly stories: List<Story>,
  finds: List<OwnFind> = [],
  pub readonly trenches: List<OwnTrench> = [],
  next_trench: Int = 0,
  next_id: Int,
}
  // There's always a story to show, whichever trench is chosen.
  claim every trench in Invented.all { @stories.any(story => story.trench == trench.id) }
  // allow(slow-guard): a notebook has few trenches.
  claim every own in @trenches { @stories.any(story => story.trench == :own(own.id)) }
  // No two trenches share an id.
  // allow(slow-guard): a notebook has few trenches.
  claim every j, own in @trenches {
    own.id < @next_trench and every i in 0..j { @trenches[i].id != own.id }
  }
  // Every story is in a trench, and lays only that trench's layers.
  // allow(slow-guard): a notebook has few trenches.
  claim every story in @stories { can_tell(story.account, story.trench, @trenches) }
  // Every find in a measured trench lies in its own layer on that wall.
  // allow(slow-guard): a notebook has few trenches.
  claim every own in @finds { can_hold(own.find, own.trench, @trenches) }

pub Notebook is Json { omits_defaults = true }

fn can_tell(account: Account, trench: TrenchId, trenches: [OwnTrench]) -> Bool {
  :own(id) = trench else return not account.lays_own_layers()
  trenches.any(own => own.id == id and has_layers_of(account, own.survey))
}

fn has_layers_of(account: Account, survey: Survey) -> Bool {
  account.clips.all(clip => clip.work.layer() is not some(layer) or survey.has_layer(layer))
}

// An invented wall never changes, so a find stays in the layer that it was picked from.
fn can_hold(find: Find, trench: TrenchId, trenches: [OwnTrench]) -> Bool {
  :own(id) = trench else return find.layer is not :own(_)
  trenches.any(own => own.id == id and own.survey.holds(find))
}

// Whatever made this notebook, each find that it gives a measured trench is in its own layer, on
// the wall that it gives that trench or on its lines. Either way, its column has soil to judge it
// by.
pub proof fn finds_are_in_place(notebook: Notebook, id: Int, find: Find) {
  require notebook.finds_of(:own(id)).has(find)
  claim notebook.trench(:own(id)) is some(:own(survey))
    and (walls.soil_at(find.at, survey.wall())?.layer == find.layer or survey.lines_hold(find))
    and find.has_soil_on(survey.wall())
}

// And each layer that one of its stories lays is on that trench's sheet.
pub proof fn layers_are_known(notebook: Notebook, id: Int, story: Story, clip: Clip, layer: Layer) {
  require notebook.stories_of(:own(id)).has(story) and story.account.clips.has(clip)
  require clip.work == :silt(layer) or clip.work == :bank(layer)
  claim notebook.trench(:own(id)) is some(:own(survey))
    and any stratum in survey.strata { layer == :own(stratum.id) }
}

// A notebook with the accounts that come with each trench.
pub fn Notebook.new() -> Notebook {
  claim result.has_distinct_ids() and result.finds.is_empty() and result.trenches.is_empty()

  var stories = List<Story>()
  for trench in Invented.all {
    for account in trench.dossier().accounts {
      stories.push(Story { id: stories.size, trench: trench.id, account })
    }
  }

  Notebook { next_id: stories.size, stories }
}
