// Downloading the real library as a file, and restoring it from one.
import browser
import router
import uploads { FileButton }
import widgets/dialog
import widgets/toasts
import ../rules/library { Library }
import ../rules/words
import ../state

pub view Backups() {
  var offered: Library? = none

  action open_backup(file: File) {
    skip if running

    @offered = state.read_backup(await Files.read_text(file) else "")
    if @offered is none {
      toasts.show("That file isn't a backup that can be read. Nothing was changed.", kind: :error)
    }
  }

  <section class="panel stack">
    <h2>"Backups"</h2>
    <p class="muted">
      "Your own library is kept only in this browser. Download a backup after each shift."
    </p>
    <div class="row">
      <button on.click={download("lending-desk", state.backup())}>"Download a backup"</button>
      <FileButton
        accept=".json"
        multiple={false}
        on.files={for file in value { open_backup(file) }}
      >
        "Restore a backup"
      </FileButton>
    </div>
    // Otherwise the frame is already offering them.
    if state.is_practice or not state.is_damaged { <DamagedRecords/> }
  </section>
  if @offered is some(library) {
    <RestoreQuestion library={library} on.close={@offered = none}/>
  }
}

view DamagedRecords() {
  var are_kept = state.damaged_records() is not none

  if not @are_kept { return }
  <p class="muted">
    "This browser has records that couldn't be read. "
    <button class="link" on.click={download_damaged()}>"Download the damaged records"</button>
  </p>
}

pub fn download_damaged() {
  if state.damaged_records() is some(text) { download("lending-desk-damaged", text) }
}

fn download(name: Str, text: Str) {
  Files.download(File([text], "{name}-{words.date(state.calendar_day(), "%F")}.json"))
}

view RestoreQuestion(library: Library, on.close) {
  var is_refused = false

  fn restore() {
    state.restore(library) catch _ {
      @is_refused = true
      return
    }

    router.push("/")
  }

  members = library.desk.records.members.size.with_noun("member", "members")
  kinds = library.desk.records.kinds.size.with_noun("kind of tool", "kinds of tool")

  <dialog.AlertDialog aria-label="Replace your own library?" on.close={on.close()}>
    <form class="stack" on.submit={restore()}>
      <h2>"Replace your own library?"</h2>
      <p>"The backup has {members} and {kinds}. This can't be undone."</p>
      if @is_refused {
        <p class="alert danger" role="alert">
          "First answer the question about the date, which is shown in your own library."
        </p>
      }
      <footer>
        <button type="button" on.click={on.close()}>"Cancel"</button>
        <button class="danger">"Replace it"</button>
      </footer>
    </form>
  </dialog.AlertDialog>
}
