// The button on a tutor's card that deals them a pack.
import browser
import clock
import widgets/dialog
import widgets/toasts
import ../rules/packs { PackSize }
import ../rules/page_files
import ../rules/pairs
import ../saved

pub view DealPack(tutor: Size, name: Str, unseen: Size) {
  var is_open = false

  <button
    class="ghost"
    aria-label="Deal a pack to {name}"
    disabled={unseen == 0}
    on.click={@is_open = true}
  >
    "Deal a pack"
  </button>
  if @is_open {
    <Question tutor={tutor} name={name} unseen={unseen} on.close={@is_open = false}/>
  }
}

view Question(tutor: Size, name: Str, unseen: Size, on.close) {
  var typed = "{packs.usual_pairs}"
  var is_refused = false

  fn deal(place: Size) {
    size = PackSize.of(@typed.trim().to_int() else 0) else {
      @is_refused = true
      return
    }

    id = clock.random_id(pairs.pack_ids)
    match saved.change(round => packs.deal(edit round, place, size, id)) {
      some(pack) => {
        Files.download(File([page_files.of_pack(pack)], "pack-for-{name}.json"))
        toasts.show("Send {name} the file. It has {pack.pairs.size.with_noun("pair", "pairs")}.")
      }
      none => toasts.show("{name} has seen every pair.", kind: :error)
    }

    on.close()
  }

  <dialog.Dialog aria-label="Deal a pack" on.close={on.close()}>
    <h2>"A pack for {name}"</h2>
    <form autocomplete="off" on.submit={deal(tutor)}>
      <label>
        "How many pairs?"
        <input autofocus inputmode="numeric" value={edit @typed} on.input={@is_refused = false}/>
      </label>
      if @is_refused {
        <small class="danger" role="alert">
          "Type a whole number from 1 to {packs.most_pairs}."
        </small>
      }
      <small class="muted">
        "{name} has {unseen.with_noun("pair", "pairs")} unseen. Those in the pack count as seen at "
        "once, and as passes until they’re brought in."
      </small>
      <footer>
        <button type="button" on.click={on.close()}>"Cancel"</button>
        <button class="primary">"Deal and download"</button>
      </footer>
    </form>
  </dialog.Dialog>
}
