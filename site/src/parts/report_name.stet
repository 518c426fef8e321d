// Lets a tutor cut out a name that got through, so that no other tutor sees it.
import icons { Icon }
import widgets/dialog
import ../rules/anonymous { Anonymous }
import ../saved

pub view ReportName() {
  fn cut_out(name: Str) { saved.change(round => round.hide_name(name)) }

  <ReportNameIn essays={saved.round.bodies()} on.report={cut_out(value)}/>
}

pub view ReportNameIn(essays: [Anonymous], on.report: Text) {
  var is_open = false

  <button class="ghost small end" on.click={@is_open = true}>
    <Icon name={icons.eye_off}/>"I can see a name"
  </button>
  if @is_open {
    <Question essays={essays} on.report={on.report(value)} on.close={@is_open = false}/>
  }
}

view Question(essays: [Anonymous], on.report: Text, on.close) {
  var name = ""
  live count = anonymous.count_naming(essays, @name)

  fn cut_out(typed: Str) {
    on.report(typed)
    on.close()
  }

  <dialog.Dialog aria-label="Cut out a name" on.close={on.close()}>
    <h2>"Cut out a name"</h2>
    <form autocomplete="off" data-never-store="" on.submit={cut_out(@name)}>
      <label>
        "The name, as the essay spells it" <input autofocus spellcheck="false" value={edit @name}/>
      </label>
      <small class="muted">
        "An everyday word that’s typed with a capital, such as Will, is cut only where it has one."
      </small>
      <p class="muted" role="status">
        if @name.is_blank() {
          "It will be cut from every essay."
        } else if @count == 0 {
          "No essay has that name."
        } else {
          "It will be cut from {@count.with_noun("essay", "essays")}. That can’t be undone."
        }
      </p>
      <footer>
        <button type="button" on.click={on.close()}>"Cancel"</button>
        <button class="primary" disabled={@count == 0}>"Cut it out"</button>
      </footer>
    </form>
  </dialog.Dialog>
}
