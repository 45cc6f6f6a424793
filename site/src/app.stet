import widgets/tabs
import widgets/tooltips
import ./state/editor
import ./views/masthead { Masthead, StoryTabs }
import ./views/soil { Textures }
import ./views/stage { Stage }
import ./views/timeline { Timeline }
import ./views/verdict { Verdict }

view Page() {
  <main class="page" on.keydown.escape={editor.cancel_drag()}>
    <Textures/>
    <Masthead/>
    <StoryTabs/>
    <tabs.Panel id="stories" class="workspace">
      <div class="bench"><Stage/><Timeline/></div>
      <aside class="margin"><Verdict/></aside>
    </tabs.Panel>
    <tooltips.Tooltips/>
  </main>
}
