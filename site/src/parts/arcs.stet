// Draws the essays in a row, from the weakest to the strongest, with an arc for each compared pair.
import ../rules/disagreement { Votes }
import ../rules/standings { Standing }
import ../saved

const baseline = 190
const margin = 70

pub view Arcs() {
  live row = standings.standings(saved.round, saved.findings).reversed()
  live spacing = max(26, 980 / max(1, @row.size - 1))
  live width = 2 * margin + @spacing * (@row.size - 1)
  live positions =
    Map.of(List.filled_by(@row.size, at => at), at => (@row[at].essay, margin + at * @spacing))

  <div class="arcs" tabindex="0">
    <svg
      viewBox="0 0 {@width} {baseline + 110}"
      style.min-width="{@width * 3 / 4}px"
      role="img"
      aria-label="The essays in order, with an arc for each pair that has been compared"
    >
      for votes in saved.findings.votes.sorted_by(it => it.is_split()) {
        <Arc votes={votes} from={@positions[votes.pair.first]} to={@positions[votes.pair.second]}/>
      }
      for standing in @row key standing.essay {
        <Dot standing={standing} x={@positions[standing.essay]}/>
      }
    </svg>
  </div>
}

view Arc(votes: Votes, from: Int, to: Int) {
  radius = (to - from).abs() / 2

  // A long arc is flattened, so that it stays inside the drawing.
  rise = (baseline - 5) * radius / (radius + 90)

  <path
    class.is-split={votes.is_split()}
    stroke-width={min(votes.count(), 6)}
    d="M{min(from, to)} {baseline} A{radius} {rise} 0 0 1 {max(from, to)} {baseline}"
  />
}

view Dot(standing: Standing, x: Int) {
  <g
    transform="translate({x} {baseline})"
    class.example={saved.round.essays[standing.essay].is_example()}
    class.ungraded={standing.strength is none}
  >
    <circle r="12.5"/>
    <text class="grade" y="3.5">{standing.grade}</text>
    <text class="name" transform="translate(4 28) rotate(-45)">{standing.code_name}</text>
  </g>
}
