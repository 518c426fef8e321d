// Lets a tutor cut out a name that got through, so that no other tutor sees it.
import icons { Icon }
import widgets/dialog
import ../rules/anonymous { Anonymous }
import ../saved

pub view ReportName() {
  fn cut_out(name: Str) { saved.change(round => round.report_name(name)) }

  <ReportNameIn
    essays={saved.round.bodies()}
    comments={saved.round.comments()}
    on.report={cut_out(value)}
  />
}

pub view ReportNameIn(essays: [Anonymous], comments: [Anonymous] = [], on.report: Text) {
  var is_open = false

  <button class="ghost small end" on.click={@is_open = true}>
    <Icon name={icons.eye_off}/>"I can see a name"
  </button>
  if @is_open {
    <Question
      essays={essays}
      comments={comments}
      on.report={on.report(value)}
      on.close={@is_open = false}
    />
  }
}

view Question(essays: [Anonymous], comments: [Anonymous], on.report: Text, on.close) {
  var name = ""
  live changed =
    describe(anonymous.count_naming(essays, @name), anonymous.count_naming(comments, @name))

  fn cut_out(typed: Str) {
    on.report(typed)
    on.close()
  }

  <dialog.Dialog aria-label="Cut out a name" on.close={on.close()}>
    <h2>"Cut out a name"</h2>
    <form autocomplete="off" data-never-store="" on.submit={cut_out(@name)}>
      <label>
        "The name, as the essay spells it" <input autofocus spellcheck="false" value={edit @name}/>
      </label>
      <small class="muted">
        "An everyday word that’s typed with a capital, such as Will, is cut only where it has one."
      </small>
      <p class="muted" role="status">
        if @name.is_blank() {
          "It will be cut from every essay."
        } else if @changed is some(changed) {
          "It will be cut from {changed}. That can’t be undone."
        } else {
          "No essay has that name."
        }
      </p>
      <footer>
        <button type="button" on.click={on.close()}>"Cancel"</button>
        <button class="primary" disabled={@changed is none}>"Cut it out"</button>
      </footer>
    </form>
  </dialog.Dialog>
}

table describe(essays: Int, comments: Int) -> Text? {
  0 | 0 => none
  _ | 0 => essays.with_noun("essay", "essays")
  0 | _ => comments.with_noun("comment", "comments")
  _ | _ => "{essays.with_noun("essay", "essays")} and {comments.with_noun("comment", "comments")}"
}
