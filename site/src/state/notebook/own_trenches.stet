// Looking a trench up, and adding, editing or deleting a measured one.
part of notebook

// Why a trench can't be added, or an edit of it can't be saved.
pub type Refusal = flawed(Flaw) | strands(Find, Misplacement) | lacks_layer_of(Account)

pub fn Notebook.has_trench(self, trench: TrenchId) -> Bool {
  claim result == (@trench(trench) is not none)

  trench is not :own(id) or @trenches.any(own => own.id == id)
}

pub fn Notebook.trench(self, trench: TrenchId) -> Trench? {
  match trench {
    :east_bank => :invented(:east_bank)
    :sluice => :invented(:sluice)
    :breach => :invented(:breach)
    :own(id) => :own(try @trenches.first_where(own => own.id == id)?.survey)
  }
}

// Adds a trench whole, with its finds and stories, or else refuses all of it.
pub fn Notebook.add_trench(edit self, survey: Survey, finds: [Find], accounts: [Account]) -> Int {
  require not accounts.is_empty()
  claim succeeds == can_stand(survey, finds, accounts)
  claim if fails { identical(self, old self) }
  claim if succeeds {
    @trenches.size == old @trenches.size + 1
      and @trenches[..old @trenches.size] == old @trenches
      and @trenches.last() is some(added)
      and added == OwnTrench { id: result, survey: Survey { ..survey, title: added.survey.title } }
      and @finds == old @finds + finds.map(find => OwnFind { trench: :own(result), find })
      and @stories.size == old @stories.size + accounts.size
      and @stories[..old @stories.size] == old @stories
  }

  claim if (old self).has_distinct_ids() { @has_distinct_ids() }

  id = @next_trench
  check_trench(survey, finds, accounts)
  added = @retitled(survey, id)
  var stories = copy @stories, titles = List<Text>()
  for index, account in accounts {
    title = untaken(account.title, titles)
    titles.push(title)
    stories.push(Story {
      id: @next_id + index,
      trench: :own(id),
      account: Account { ..account, title },
    })
  }

  self = Notebook {
    stories,
    finds: @finds + finds.map(find => OwnFind { trench: :own(id), find }),
    trenches: @trenches + [OwnTrench { id, survey: added }],
    next_trench: id + 1,
    next_id: @next_id + accounts.size,
  }

  id
}

// Gives a trench another survey, if all its finds and stories still stand on that, and
// it's still as it was when the edit began.
pub fn Notebook.revise(edit self, before: OwnTrench, survey: Survey) {
  spec edited = TrenchId.own(before.id)
  claim succeeds
    == ((old @trenches).has(before)
      and can_stand(survey, (old self).finds_of(edited), (old self).accounts_of(edited)))
  claim if fails { identical(self, old self) }
  claim @stories == old @stories and @finds == old @finds and @next_id == old @next_id
  claim @trenches.size == old @trenches.size and every i, own in @trenches {
    own
      == if succeeds and (old @trenches)[i] == before {
        OwnTrench { ..before, survey: Survey { ..survey, title: own.survey.title } }
      } else {
        (old @trenches)[i]
      }
  }

  at = @trenches.find(before) else fail Outdated.sheet
  id = before.id
  check_trench(survey, @finds_of(:own(id)), @accounts_of(:own(id)))
  @trenches[at].survey = @retitled(survey, id)
}

// Its stories and finds go with it, and nothing else does.
pub fn Notebook.remove_trench(edit self, id: Int) {
  claim @trenches == (old @trenches).filter(own => own.id != id)
  claim @stories == (old @stories).filter(story => story.trench != :own(id))
  claim @finds == (old @finds).filter(own => own.trench != :own(id))
  claim if (old self).has_distinct_ids() { @has_distinct_ids() }

  @trenches.retain(own => own.id != id)
  @stories.retain(story => story.trench != :own(id))
  @finds.retain(own => own.trench != :own(id))
}

// A title that any other trench has gets a number.
fn Notebook.retitled(self, survey: Survey, id: Int) -> Survey {
  claim result == Survey { ..survey, title: result.title }
  claim every find: Find { result.holds(find) == survey.holds(find) }
  claim every account: Account {
    has_layers_of(account, result) == has_layers_of(account, survey)
  }

  others = @trenches.filter(own => own.id != id).map(own => own.survey.title)
  taken = Invented.all.map(trench => "{trench.title}") + others
  Survey { ..survey, title: untaken(survey.title, taken, longest: longest_name) }
}

spec fn can_stand(survey: Survey, finds: [Find], accounts: [Account]) -> Bool {
  flaw_in(survey) is none
    and (every find in finds { survey.holds(find) })
    and every account in accounts { has_layers_of(account, survey) }
}

fn check_trench(survey: Survey, finds: [Find], accounts: [Account]) {
  claim succeeds == can_stand(survey, finds, accounts)

  if flaw_in(survey) is some(flaw) { fail Refusal.flawed(flaw) }
  for find in finds {
    if Site.measured(survey).misplacement(find) is some(why) { fail Refusal.strands(find, why) }
  }

  if accounts.first_where(account => not has_layers_of(account, survey)) is some(account) {
    fail Refusal.lacks_layer_of(account)
  }
}
