import widgets/dialog
import widgets/tabs
import widgets/toasts
import widgets/tooltips
import ./state/commands
import ./state/editor
import ./views/help { Help }
import ./views/inspector { Inspector }
import ./views/masthead { Masthead, StoryTabs }
import ./views/record { RecordTables }
import ./views/soil { Textures }
import ./views/stage { Stage }
import ./views/timeline { Timeline }
import ./views/unread_notice { UnreadNotice }
import ./views/verdict { Verdict }

view Page() {
  <main class="page" on.keydown={commands.press(event)}>
    <Textures/>
    <Masthead/>
    <UnreadNotice/>
    <StoryTabs/>
    <tabs.Panel id="stories" class="workspace">
      <div class="bench"><Stage/><Timeline/></div>
      <aside class="margin">
        <Verdict/>
        if editor.selected is some(index) and editor.clips.get(index) is some(clip) {
          <Inspector key={index} index={index} clip={clip}/>
        }
      </aside>
    </tabs.Panel>
    <RecordTables/>
    if commands.shows_help { <Help/> }
    <dialog.ConfirmDialog/>
    <toasts.ToastList/>
    <tooltips.Tooltips/>
  </main>
}
