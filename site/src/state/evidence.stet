// How the open story stands up to its trench's record.
import ./desk
import ./editor
import ../rules/blame
import ../rules/contacts { Contact, Pair }
import ../rules/finds { Find }
import ../rules/layers { Layer }
import ../rules/likeness
import ../rules/records { Record }
import ../rules/section { Section }
import ../rules/verdict { Problem }
import ../rules/walls

// A problem, with the number that marks it on the wall and on the timeline. An edit can change
// that number, so a finding is known by its kind and its topic.
pub data Finding {
  key id: (ProblemKind, Topic),
  number: Int,
  problem: Problem,
  culprits: List<Size>,
}

// What a problem is about. This stays the same while an edit changes the problem's details.
pub type Topic = find(Find) | layer(Layer) | pair(Pair) | contact(Contact)

pub type ProblemKind =
  | sealed_early
  | uncovered
  | adrift
  | missing
  | reversed
  | other_face
  | apart
  | unrecorded

live excavated = desk.trench.record()

pub live bedrock = walls.bedrock_of(@excavated.wall)
pub live record = @excavated.with_finds(desk.own_finds)
pub live finished = Section.finished(@bedrock, desk.finish, editor.clips)
pub live percent_alike = likeness.percent_alike(@finished.columns, @record.wall)
pub live findings = findings_in(@finished, @record)

// A story's id, and what was singled out in it.
var chosen: (Int, Topic)? = none

// The finding that's been singled out, for as long as the story has it.
pub live spotlight =
  @findings.first_where(finding => (desk.story.id, topic_of(finding.problem)) == @chosen)

// The findings to mark on the wall and the timeline.
pub live marked: List<Finding> = if @spotlight is some(finding) { [finding] } else { @findings }

fn findings_in(story: Section, against: Record) -> List<Finding> {
  var found = List<Finding>()
  for index, problem in verdict.problems_with(story, against) {
    found.push(Finding {
      id: (kind_of(problem), topic_of(problem)),
      number: index + 1,
      problem,
      culprits: blame.culprits(problem, story, against),
    })
  }

  found
}

pub fn topic_of(problem: Problem) -> Topic {
  match problem {
    :sealed_early(find, _, _) | :uncovered(find, _, _) | :adrift(find) => :find(find)
    :missing(layer) => :layer(layer)
    :reversed(pair) | :apart(pair) => :pair(pair)
    :other_face(contact, _) | :unrecorded(contact) => :contact(contact)
  }
}

table kind_of(problem: Problem) -> ProblemKind {
  :sealed_early(_, _, _) => :sealed_early
  :uncovered(_, _, _)    => :uncovered
  :adrift(_)             => :adrift
  :missing(_)            => :missing
  :reversed(_)           => :reversed
  :other_face(_, _)      => :other_face
  :apart(_)              => :apart
  :unrecorded(_)         => :unrecorded
}

// The click may have saved a field on its way here, and so taken this finding away.
pub fn toggle_spotlight(finding: Finding) {
  is_gone = @findings.all(other => other.id != finding.id)
  if is_gone or @spotlight?.id == finding.id { return clear_spotlight() }
  @chosen = (desk.story.id, topic_of(finding.problem))
}

pub fn clear_spotlight() { @chosen = none }
