// The dialog that takes tutors' files of answers, and says what became of each.
import uploads
import widgets/dialog
import ../rules/packs { Rejection }
import ../rules/page_files
import ../saved

data Outcome { file: Text, is_taken: Bool, message: Text }

pub view BringIn(on.close) {
  var outcomes = List<Outcome>()

  action take_all(files: List<File>) {
    queue if running

    for file in files {
      text = await Files.read_text(file)
      outcome = bring_in(Files.name(file), text else "")
      @outcomes.push(outcome)
    }
  }

  <dialog.Dialog aria-label="Bring in picks" on.close={if not take_all.running { on.close() }}>
    <h2>"Bring in picks"</h2>
    <uploads.DropZone class="empty" on.files={take_all(value)}>
      <p>"Drop the files of answers that tutors have handed in."</p>
      <uploads.FileButton accept=".json" on.files={take_all(value)}>
        "Choose files"
      </uploads.FileButton>
    </uploads.DropZone>
    <ul class="list outcomes" aria-live="polite">
      for at, outcome in @outcomes key at {
        <li>
          <div><span>{outcome.message}</span><small>{outcome.file}</small></div>
          if outcome.is_taken {
            <span class="badge success">"Taken"</span>
          } else {
            <span class="badge danger">"Refused"</span>
          }
        </li>
      }
    </ul>
    <footer><button disabled={take_all.running} on.click={on.close()}>"Done"</button></footer>
  </dialog.Dialog>
}

fn bring_in(file: Str, text: Str) -> Outcome {
  found = page_files.read(text)
  some(:reply(reply)) = found else {
    message = found?.where_it_belongs() else Rejection.damaged.message
    return Outcome { file, is_taken: false, message }
  }

  receipt = saved.change(round => packs.bring_in(edit round, reply)) catch e {
    return Outcome { file, is_taken: false, message: e.message }
  }

  Outcome { file, is_taken: true, message: receipt.summary() }
}
