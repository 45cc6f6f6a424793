// The top of the page, where a trench and one of its stories are chosen.
import icons { Icon }
import widgets/tabs
import ./story_menu { StoryMenu }
import ./trench_sheet { TrenchSheet }
import ../rules/clips { Clip }
import ../rules/section { Section }
import ../rules/verdict
import ../state/commands
import ../state/desk
import ../state/evidence
import ../state/notebook { OwnTrench }
import ../trenches/invented { Invented }
import ../trenches/trenches { TrenchId }

fn delete_trench() {
  desk.remove_trench() catch outdated { desk.warn_of(outdated) }
}

pub view Masthead() {
  var is_entering = false
  var editing: OwnTrench? = none

  <header class="masthead">
    <hgroup>
      <h1>"How the Layers Formed"</h1>
      if desk.trench is :invented(trench) { <p>{trench.question}</p> }
      if desk.own_trench is some(own) {
        <p class="own-trench">
          <button class="small" on.click={@editing = own}>
            <Icon name={icons.pencil}/>"Edit trench"
          </button>
          <button class="small ghost danger" on.click={delete_trench()}>
            <Icon name={icons.trash_2}/>"Delete trench"
          </button>
        </p>
      }
    </hgroup>
    <div class="choosing">
      <Chooser/>
      <button class="ghost" on.click={@is_entering = true}>
        <Icon name={icons.plus}/>"New trench"
      </button>
      <button
        class="icon ghost"
        aria-label="How it works"
        data-tip="How it works"
        on.click={commands.run(:help)}
      >
        <Icon name={icons.circle_question_mark}/>
      </button>
    </div>
  </header>
  if @is_entering {
    <TrenchSheet key="new" editing={none} on.close={@is_entering = false}/>
  }
  if @editing is some(own) {
    <TrenchSheet key={own.id} editing={own} on.close={@editing = none}/>
  }
}

view Chooser() {
  <div class="segmented" role="group" aria-label="Trench">
    for trench in Invented.all { <Choice id={trench.id} title={trench.title}/> }
    for own in desk.own_trenches { <Choice id={:own(own.id)} title={own.survey.title}/> }
  </div>
}

view Choice(id: TrenchId, title: Str) {
  <button aria-pressed={desk.trench_id == id} on.click={desk.open_trench(id)}>{title}</button>
}

pub view StoryTabs() {
  <div class="story-tabs">
    <tabs.Tabs
      id="stories"
      aria-label="Stories"
      items={desk.stories.map(story => story.id)}
      selected={desk.story.id}
      on.select={desk.open_story(value)}
    >
      view label(id) {
        story = desk.stories.first_where(story => story.id == id) else return
        <span class="title">{story.account.title}</span>
        if id == desk.story.id {
          <Score count={evidence.findings.size}/>
        } else {
          <RivalScore clips={story.account.clips}/>
        }
      }
    </tabs.Tabs>
    <StoryMenu/>
  </div>
}

view RivalScore(clips: List<Clip>) {
  live count = verdict.problems_with(
    Section.finished(evidence.bedrock, desk.finish, clips),
    evidence.record,
  ).size

  <Score count={@count}/>
}

// How many contradictions a story has, so that the rivals can be compared at a glance.
view Score(count: Int) {
  if count == 0 {
    <span class="score badge success"><Icon name={icons.check}/>"fits"</span>
  } else {
    <span class="score badge danger">"{count}"<span class="sr-only">" against"</span></span>
  }
}
