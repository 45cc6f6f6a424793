// The finds that a visitor has recorded or pasted.
part of notebook

// How many rows of a paste gave a new find, and how many gave one that was already recorded.
pub data Tally { added: Int, skipped: Int }

pub fn Notebook.finds_of(self, trench: TrenchId) -> List<Find> {
  claim every find: Find { result.has(find) == @finds.has(OwnFind { trench, find }) }

  @finds.filter(own => own.trench == trench).map(own => own.find)
}

// Does nothing if the trench has gone, or doesn't have the find's layer there.
pub fn Notebook.add_find(edit self, trench: TrenchId, find: Find) {
  claim @finds
    == if can_hold(find, trench, @trenches) {
      old @finds + [OwnFind { trench, find }]
    } else {
      old @finds
    }

  claim @stories == old @stories and @trenches == old @trenches and @next_id == old @next_id

  if can_hold(find, trench, @trenches) { @finds.push(OwnFind { trench, find }) }
}

pub fn Notebook.remove_find(edit self, trench: TrenchId, find: Find) {
  // That find goes. Another of the same name stays, and so does its twin in another trench.
  claim not @finds.has(OwnFind { trench, find })
  claim every own: OwnFind {
    (own.trench == trench and own.find == find) or @finds.has(own) == (old @finds).has(own)
  }

  claim @stories == old @stories and @trenches == old @trenches and @next_id == old @next_id

  @finds.retain(own => own != OwnFind { trench, find })
}

// Adds all the new finds in a register, or none if any of its rows can't be recorded.
pub fn Notebook.paste(edit self, id: TrenchId, register: Str) -> Tally {
  require @has_trench(id)
  spec before = old self
  claim if fails { identical(self, before) }

  // It changes no wall, story or find that was already there.
  claim @stories == before.stories and @trenches == before.trenches and @next_id == before.next_id
  claim before.finds.size <= @finds.size and @finds[..before.finds.size] == before.finds

  // Each row's find is recorded afterward. What's added is just those that weren't, once each.
  claim succeeds == (before.finds_in(register, id) succeeds)
  claim if succeeds and before.finds_in(register, id) returns given {
    added = @finds[before.finds.size..]
    (every find in given { @has_recorded(find, id) })
      and (every own in added {
        own.trench == id and given.has(own.find) and not before.has_recorded(own.find, id)
      })
      and lists.has_no_repeats(added)
      and result.added == added.size
      and result.added + result.skipped == given.size
  }

  given = @finds_in(register, id)
  fresh = without_repeats(given.filter(find => not @has_recorded(find, id)))
  @finds += fresh.map(find => OwnFind { trench: id, find })
  Tally { added: fresh.size, skipped: given.size - fresh.size }
}

// Reads a register against one trench's layers and wall.
fn Notebook.finds_in(self, register: Str, id: TrenchId) -> List<Find> {
  require @has_trench(id)
  claim if succeeds {
    every find in result { can_hold(find, id, @trenches) }
  }

  trench = @trench(id) else panic("the trench has gone")
  read_register(register, trench.entries(), trench.site())
}

// Whether a find came with a trench, or has been added to it.
fn Notebook.has_recorded(self, find: Find, id: TrenchId) -> Bool {
  @finds.has(OwnFind { trench: id, find })
    or Invented.all.any(trench => trench.id == id and trench.dossier().finds.has(find))
}
