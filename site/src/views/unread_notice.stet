// Tells someone that their saved notebook can't be read, before they work on without it.
import ../state/desk

pub view UnreadNotice() {
  if not desk.is_unreadable { return }

  <div class="alert danger unread" role="alert">
    <p>
      "Your saved work couldn’t be read, so these are the original stories. Download it before you change anything."
    </p>
    <button on.click={desk.download_saved_text()}>"Download what was saved"</button>
  </div>
}
