// The form for pasting in an essay. What's typed belongs to the view, so a name in a half-filled
// form is gone as soon as someone leaves the screen.
import icons { Icon }
import widgets/toasts
import ../parts/grade_select { GradeSelect }
import ../parts/writing { Writing }
import ../rules/anonymous { Anonymous }
import ../rules/round { Refusal }
import ../rules/scale { Grade }
import ../saved

pub view EssayForm() {
  var student = ""
  var text = ""
  var known_grade: Grade? = none
  var names_no_student = false
  var refusal: Refusal? = none
  var code_name: Text? = none

  // A field that's only emptied keeps its undo steps, so each essay gets new fields.
  var essays_added = 0

  // The same position would be another grade on another scale.
  task forget_grade {
    restart on saved.round.scale

    @known_grade = none
  }

  fn add() {
    (name, pasted, grade, is_ticked) = (@student, @text, @known_grade, @names_no_student)
    essay = saved.change(
      round => round.add_essay(pasted, name, grade, names_no_student: is_ticked)
    ) catch e {
      @refusal = e
      return
    }

    (@student, @text, @known_grade, @names_no_student, @refusal) = ("", "", none, false, none)
    @code_name = saved.round.code_name(essay)
    @essays_added += 1
    Window.focus("student")
  }

  <div class="intake">
    <form
      class="panel"
      autocomplete="off"
      data-never-store=""
      on.submit={add()}
      on.input={@refusal = none}
    >
      <h2>"Paste in an essay"</h2>
      <div class="fields">
        <label>
          "Student’s name"
          <input id="student" spellcheck="false" value={edit @student} key={@essays_added}/>
        </label>
        <label>
          "Known grade" <GradeSelect grade={@known_grade} on.choose={@known_grade = value}/>
        </label>
      </div>
      if @known_grade is not none {
        <label>
          <input type="checkbox" checked={edit @names_no_student}/>"This example names no student"
        </label>
      }
      <label>
        "Essay"
        <textarea dir="auto" spellcheck="false" value={edit @text} key={@essays_added}></textarea>
      </label>
      if @refusal is some(refusal) { <p class="alert danger" role="alert">{refusal.message}</p> }
      <footer>
        <button class="primary"><Icon name={icons.plus}/>"Add essay"</button>
      </footer>
    </form>
    <aside>
      if not @text.is_blank() {
        <Preview text={@text} student={@student}/>
      } else if @code_name is some(code_name) {
        <Ticket code_name={code_name}/>
      } else {
        <div class="hint">
          <Icon name={icons.eye_off}/>
          <h3>"Names are cut out, and never kept"</h3>
          <p class="muted">
            "Each essay gets a code name instead. Paste one to see it as tutors will."
          </p>
        </div>
      }
    </aside>
  </div>
}

view Preview(text: Str, student: Str) {
  live body: Anonymous? = some(saved.round.anonymize(text, student)) catch _ { none }

  <div class="preview">
    <small class="muted">
      "What tutors will see. Check it for nicknames and misspelled names."
    </small>
    match @body {
      some(shown) => <Writing body={shown}/>
      none => <p>{Refusal.long_name.message}</p>
    }
  </div>
}

view Ticket(code_name: Str) {
  action copy_code_name() {
    skip if running

    is_copied = await Clipboard.write(code_name)
    toasts.show(if is_copied { "Copied." } else { "This browser wouldn’t copy it." })
  }

  <div class="hint">
    <p class="ticket" role="status"><small>"Added as "</small><strong>{code_name}</strong></p>
    <p class="muted">"Give the student this code name now. It’s how they’ll find their grade."</p>
    <button on.click={copy_code_name()}><Icon name={icons.clipboard}/>"Copy code name"</button>
  </div>
}
