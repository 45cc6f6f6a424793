// The top of the page, where a trench and one of its stories are chosen.
import widgets/tabs
import ../state/desk
import ../trenches/trenches { Trench }

pub view Masthead() {
  <header class="masthead">
    <hgroup>
      <h1>"How the Layers Formed"</h1>
      <p>{desk.trench.question}</p>
    </hgroup>
    <div class="segmented" role="group" aria-label="Trench">
      for trench in Trench.all {
        <button aria-pressed={trench == desk.trench} on.click={desk.open_trench(trench)}>
          {trench.title}
        </button>
      }
    </div>
  </header>
}

pub view StoryTabs() {
  <div class="story-tabs">
    <tabs.Tabs
      id="stories"
      aria-label="Stories"
      items={desk.stories.map(story => story.id)}
      selected={desk.story.id}
      on.select={desk.open_story(value)}
    >
      view label(id) {
        story = desk.stories.first_where(story => story.id == id) else return
        <span class="title">{story.account.title}</span>
      }
    </tabs.Tabs>
  </div>
}
