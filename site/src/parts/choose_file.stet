// A dialog that takes a file, which is dropped on it or chosen.
import uploads
import widgets/dialog

pub view ChooseFile(title: Str, hint: Str, on.file: File, on.close) {
  fn take_first(files: [File]) {
    if files.first() is some(file) { on.file(file) }
    on.close()
  }

  <dialog.Dialog aria-label={title} on.close={on.close()}>
    <h2>{title}</h2>
    <uploads.DropZone class="empty" on.files={take_first(value)}>
      <p>{hint}</p>
      <uploads.FileButton accept=".json" multiple={false} on.files={take_first(value)}>
        "Choose a file"
      </uploads.FileButton>
    </uploads.DropZone>
    <footer><button on.click={on.close()}>"Cancel"</button></footer>
  </dialog.Dialog>
}
