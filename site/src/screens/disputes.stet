// The screen that shows where the tutors differ.
import fields
import extra/data_table
import ../navigation { EssayLink }
import ../parts/arcs { Arcs }
import ../parts/writing { Writing }
import ../rules/disagreement { Division, Tally, Votes }
import ../saved

pub view Disputes() {
  <header>
    <hgroup>
      <h1>"Essays that divide the tutors"</h1>
      <p>
        "One tutor keeps picking them and another doesn’t, even allowing for the rivals each saw."
      </p>
    </hgroup>
  </header>
  if saved.findings.divisions.is_empty() {
    <p class="empty panel">
      "None so far. It takes a few picks on the same essay by each of two tutors to tell."
    </p>
  }
  for division in saved.findings.divisions { <Divisive division={division}/> }
  if not saved.findings.votes.is_empty() {
    <section>
      <hgroup>
        <h2>"Every comparison"</h2>
        <p>
          "Stronger essays are to the right. An arc is thicker for more picks, and red if they went both ways."
        </p>
      </hgroup>
      <div class="panel">
        <Arcs/>
        <small class="muted">
          "A gold dot is a graded example, and a hollow one has no grade yet."
        </small>
      </div>
    </section>
    <section>
      <hgroup>
        <h2>"Split decisions"</h2>
        <p>"Tutors called these pairs both ways. Between close rivals, some of that is chance."</p>
      </hgroup>
      <Splits/>
    </section>
  }
}

view Divisive(division: Division) {
  live longest = division.tallies.map(tally => max(tally.wins, tally.losses)).max() else 1

  <article class="panel">
    <div class="stack">
      <h2><EssayLink place={division.essay}>{saved.round.code_name(division.essay)}</EssayLink></h2>
      <p class="summary">"{describe(division.admirer)}, but {describe(division.critic)}."</p>
      <div class="tallies">
        for tally in division.tallies {
          <div class="tally">
            <span>"{saved.round.tutors[tally.tutor].name} "</span>
            <span class="lost">
              "lost {tally.losses} " <i style.width="{60 * tally.losses / @longest}%"></i>
            </span>
            <span class="won">
              <i style.width="{60 * tally.wins / @longest}%"></i>"won {tally.wins}"
            </span>
          </div>
        }
      </div>
    </div>
    <Writing body={saved.round.essays[division.essay].body}/>
  </article>
}

fn describe(tally: Tally) -> Text {
  name = saved.round.tutors[tally.tutor].name
  "{name} picked it in {tally.wins} of {tally.wins + tally.losses} pairs"
}

data Split { first: Text, for_first: Text, second: Text, for_second: Text }
Split is fields.Fields

fn split_row(votes: Votes) -> Split {
  Split {
    first: saved.round.code_name(votes.pair.first),
    for_first: saved.round.tutor_names(votes.for_first),
    second: saved.round.code_name(votes.pair.second),
    for_second: saved.round.tutor_names(votes.for_second),
  }
}

view Splits() {
  live rows = saved.findings.votes.filter(votes => votes.is_split()).map(votes => split_row(votes))
  live columns = [
    data_table.column("first", "Essay"),
    data_table.column("for_first", "Picked by", sortable: false, cell_class: "wrap"),
    data_table.column("second", "Rival"),
    data_table.column("for_second", "Rival picked by", sortable: false, cell_class: "wrap"),
  ]
  live table =
    data_table.table(@rows, row => row.first + row.second, @columns, default_sort: "first")

  <data_table.Table
    table={@table}
    label="Split decisions"
    class="panel with-table"
    empty="The tutors haven’t split on any pair."
  />
  if @rows.size > 25 { <data_table.Footer table={@table}/> }
}
