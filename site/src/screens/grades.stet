// The screen of likely grades.
import browser
import icons { Icon }
import extra/data_table
import ../navigation { EssayLink }
import ../parts/comment { Comment }
import ../parts/plot { Axis, Plot }
import ../rules/standings { Standing }
import ../saved

pub view Grades() {
  live rows = standings.standings(saved.round, saved.findings)

  fn download() {
    Files.download(File([standings.spreadsheet(saved.round, saved.findings)], "grades.csv"))
  }

  <header>
    <hgroup>
      <h1>"Likely grades"</h1>
      <p>
        "They’re worked out afresh after every pick. Open an essay to see what’s behind its grade."
      </p>
    </hgroup>
    <div class="row">
      <button disabled={@rows.is_empty()} on.click={download()}>
        <Icon name={icons.download}/>"Download CSV"
      </button>
      <a class="button primary" href="?screen=compare">"Take a turn"</a>
    </div>
  </header>
  if saved.findings.looks_like_guesses {
    <p class="alert warning">
      <span>
        <strong>"Picks look like guesses."</strong>
        " Tossing coins would explain them better than careful reading, so every estimate is marked "
        "as uncertain. Check the examples’ grades, and ask the tutors to pass when they can’t decide."
      </span>
    </p>
  }
  if @rows.is_empty() {
    <div class="empty panel">
      <p>"There are no essays to grade yet."</p>
      <a href="?screen=essays">"Add essays"</a>
    </div>
  } else {
    <Figures rows={@rows}/>
    <Standings rows={@rows}/>
    <p class="muted">
      "A curve shows where an essay may stand, and the bar under it is its likely range. The model "
      "gives that at least four chances in five. A diamond is a graded example."
    </p>
  }
}

view Figures(rows: [Standing]) {
  live estimates = saved.findings.estimates()
  live ungraded = rows.count(row => row.strength is none)

  <dl class="stats">
    <div>
      <dt>"Essays with a grade"</dt><dd>"{@estimates.size} of {@estimates.size + @ungraded}"</dd>
    </div>
    <div><dt>"Uncertain grades"</dt><dd>"{@estimates.count(it => it.is_uncertain())}"</dd></div>
    <div><dt>"Dividing the tutors"</dt><dd>"{saved.findings.divisions.size}"</dd></div>
    <div><dt>"Picks so far"</dt><dd>"{saved.findings.evidence.picks.size}"</dd></div>
  </dl>
}

view Standings(rows: List<Standing>) {
  live columns = [
    data_table.column("code_name", "Essay"),
    data_table.column("strength", "Grade", cell_class: "card-top"),
    data_table.column("plot", "Scale", cell_class: "plot-cell", has_data: false),
    data_table.column("range", "Likely range", sortable: false),
    data_table.column("wins", "Won–lost"),
    data_table.column("notes", "Notes", cell_class: "wrap", has_data: false),
  ]
  live table = data_table.table(rows, row => row.code_name, @columns, default_sort: "-strength")

  <data_table.Table table={@table} label="Likely grades" class="standings panel with-table">
    view header(index, column) {
      if column.field == "plot" {
        <th scope="col" class="plot-cell" aria-label="Scale"><Axis scale={saved.round.scale}/></th>
      } else {
        <data_table.Header table={@table} index={index} column={column}/>
      }
    }
    view cell(row, field) {
      match field {
        "code_name" => <EssayLink place={row.essay} class="row-link">{row.code_name}</EssayLink>
        "strength" => <strong class="grade">
          if row.grade.is_empty() { "—" } else { {row.grade} }
        </strong>
        "plot" => <Plot verdict={saved.findings.verdicts[row.essay]} scale={saved.round.scale}/>
        "range" => "{row.range}"
        "wins" => "{row.wins}–{row.losses}"
        else => <Notes row={row}/>
      }
    }
  </data_table.Table>
  if rows.size > 25 { <data_table.Footer table={@table}/> }
}

view Notes(row: Standing) {
  <div class="notes">
    if saved.findings.verdicts[row.essay] is :example(_) {
      <span class="badge example">"Graded example"</span>
    }
    if row.strength is none { <span class="muted">"Not connected to an example"</span> }
    if row.doubt is some(doubt) { <span class="badge">"Uncertain: {doubt}"</span> }
    if saved.findings.is_divisive(row.essay) { <span class="badge danger">"Divides tutors"</span> }
    <Comment text={row.comment}/>
  </div>
}
