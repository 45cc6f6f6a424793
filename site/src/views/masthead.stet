// The top of the page, where a trench and one of its stories are chosen.
import icons { Icon }
import widgets/tabs
import ./story_menu { StoryMenu }
import ../rules/clips { Clip }
import ../rules/section { Section }
import ../rules/verdict
import ../state/commands
import ../state/desk
import ../state/evidence
import ../trenches/invented { Invented }

pub view Masthead() {
  <header class="masthead">
    <hgroup>
      <h1>"How the Layers Formed"</h1>
      if desk.trench is :invented(trench) { <p>{trench.question}</p> }
    </hgroup>
    <div class="segmented" role="group" aria-label="Trench">
      for trench in Invented.all {
        <button aria-pressed={desk.trench_id == trench.id} on.click={desk.open_trench(trench.id)}>
          {trench.title}
        </button>
      }
    </div>
    <button
      class="icon ghost"
      aria-label="How it works"
      data-tip="How it works"
      on.click={commands.run(:help)}
    >
      <Icon name={icons.circle_question_mark}/>
    </button>
  </header>
}

pub view StoryTabs() {
  <div class="story-tabs">
    <tabs.Tabs
      id="stories"
      aria-label="Stories"
      items={desk.stories.map(story => story.id)}
      selected={desk.story.id}
      on.select={desk.open_story(value)}
    >
      view label(id) {
        story = desk.stories.first_where(story => story.id == id) else return
        <span class="title">{story.account.title}</span>
        if id == desk.story.id {
          <Score count={evidence.findings.size}/>
        } else {
          <RivalScore clips={story.account.clips}/>
        }
      }
    </tabs.Tabs>
    <StoryMenu/>
  </div>
}

view RivalScore(clips: List<Clip>) {
  live count =
    verdict.problems_with(Section.finished(evidence.bedrock, clips), evidence.record).size

  <Score count={@count}/>
}

// How many contradictions a story has, so that the rivals can be compared at a glance.
view Score(count: Int) {
  if count == 0 {
    <span class="score badge success"><Icon name={icons.check}/>"fits"</span>
  } else {
    <span class="score badge danger">"{count}"<span class="sr-only">" against"</span></span>
  }
}
