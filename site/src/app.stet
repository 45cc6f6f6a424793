import widgets/tabs
import widgets/toasts
import widgets/tooltips
import ./state/editor
import ./views/inspector { Inspector }
import ./views/masthead { Masthead, StoryTabs }
import ./views/record { RecordTables }
import ./views/soil { Textures }
import ./views/stage { Stage }
import ./views/timeline { Timeline }
import ./views/verdict { Verdict }

view Page() {
  <main class="page" on.keydown.escape={editor.cancel_drag()}>
    <Textures/>
    <Masthead/>
    <StoryTabs/>
    <tabs.Panel id="stories" class="workspace">
      <div class="bench"><Stage/><Timeline/></div>
      <aside class="margin">
        <Verdict/>
        if editor.selected is some(index) and editor.clips.get(index) is some(clip) {
          <Inspector key={index} index={index} clip={clip}/>
        }
      </aside>
    </tabs.Panel>
    <RecordTables/>
    <toasts.ToastList/>
    <tooltips.Tooltips/>
  </main>
}
