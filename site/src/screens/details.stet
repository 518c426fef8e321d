// One essay in full, with its grade and the comparisons behind that.
import icons { Icon }
import extra/data_table
import widgets/dialog
import ../navigation
import ../parts/grade_select { GradeSelect }
import ../parts/report_name { ReportName }
import ../parts/writing { Writing }
import ../rules/grades { Estimate, Verdict }
import ../rules/round { Essay }
import ../rules/scale { Grade, Scale }
import ../rules/standings
import ../saved
import ./comment_form { CommentForm }

pub view Details(place: Size) {
  essay = saved.round.essays.get(place) else return
  code_name = saved.round.code_name(place)

  <dialog.Sheet
    side={:right}
    class="details"
    aria-label={code_name}
    on.close={navigation.close_essay()}
  >
    <div class="row">
      <h2>{code_name}</h2>
      if saved.findings.is_divisive(place) { <span class="badge danger">"Divides tutors"</span> }
      <button class="ghost icon end" aria-label="Close" on.click={navigation.close_essay()}>
        <Icon name={icons.x}/>
      </button>
    </div>
    if essay.is_set_aside {
      <p class="alert">"It’s set aside, so tutors aren’t shown it and its picks don’t count."</p>
    } else {
      <Outcome verdict={saved.findings.verdicts[place]} scale={saved.round.scale}/>
    }
    <div class="panel">
      <Writing body={essay.body}/>
      <div class="row"><ReportName/></div>
    </div>
    <CommentForm place={place} comment={essay.comment_text()} key={essay.fingerprint}/>
    <Meetings place={place}/>
    <Changes place={place} essay={essay}/>
  </dialog.Sheet>
}

view Outcome(verdict: Verdict, scale: Scale) {
  match verdict {
    :unconnected => <p class="alert">
      "It has no grade until comparisons connect it to a graded example."
    </p>
    :example(grade) => <p class="outcome">
      <strong>{scale.label(grade)}</strong>" is this example’s known grade."
    </p>
    :estimated(estimate) => {
      <p class="outcome">
        <strong>{scale.label(estimate.grade)}</strong>
        " Likely range: {scale.range_label(estimate.low, estimate.high)}"
      </p>
      <Chances estimate={estimate} scale={scale}/>
      if estimate.is_uncertain() {
        <div class="doubts">
          <h3>"This grade is uncertain"</h3>
          <ul>
            for doubt in estimate.doubts { <li>{doubt.reason}</li> }
          </ul>
        </div>
      }
    }
  }
}

view Chances(estimate: Estimate, scale: Scale) {
  live chances = estimate.chances(scale.top)
  live tallest = @chances.max() else 1.0

  <ol class="chances" aria-label="The chance of each grade">
    for grade in 0..=scale.top if @chances[grade] >= 0.01 {
      <li class.likely={estimate.low <= grade <= estimate.high}>
        <span>"{scale.label(grade)} "</span>
        <span class="column" style.height="{4.5 * @chances[grade] / @tallest}rem"></span>
        <small>"{(100.0 * @chances[grade]).to_fixed(0)}%"</small>
      </li>
    }
  </ol>
  if @chances[estimate.grade] < @tallest - 0.005 {
    <small class="muted">
      "The end of the scale also counts all that lies beyond it. The grade is the middle estimate."
    </small>
  }
}

view Meetings(place: Size) {
  live meetings = standings.meetings(place, saved.round, saved.findings)
  live columns = [
    data_table.column("rival", "Against"),
    data_table.column("for_essay", "Picked this essay", sortable: false, cell_class: "wrap"),
    data_table.column("for_rival", "Picked its rival", sortable: false, cell_class: "wrap"),
  ]
  live table = data_table.table(@meetings, meeting => meeting.rival, @columns, is_paged: false)

  <data_table.Table
    table={@table}
    label="Comparisons"
    empty="It has no comparisons."
    cards={false}
    class="meetings panel with-table"
  />
}

view Changes(place: Size, essay: Essay) {
  <div class="changes">
    <label>
      "Change its known grade"
      <GradeSelect grade={essay.known_grade} on.choose={set_known_grade(place, value)}/>
    </label>
    <button on.click={set_aside(place, not essay.is_set_aside)}>
      if essay.is_set_aside { "Bring it back" } else { "Set it aside" }
    </button>
  </div>
}

fn set_known_grade(place: Size, grade: Grade?) {
  saved.change(round => round.set_known_grade(place, grade))
}

fn set_aside(place: Size, is_set_aside: Bool) {
  saved.change(round => round.set_aside(place, is_set_aside))
}
