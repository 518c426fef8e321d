// The screen where a round is set up: its task, its scale and its essays.
import ../navigation { EssayLink }
import ../parts/comment { Comment }
import ../parts/writing { Writing }
import ../rules/round { Essay }
import ../rules/scale { Scale }
import ../saved
import ./essay_form { EssayForm }

pub view Essays() {
  <header>
    <hgroup>
      <h1>"Essays"</h1>
      <p>"Add the practice essays, and a few graded examples from the weakest to the strongest."</p>
    </hgroup>
  </header>
  <Settings/>
  <EssayForm/>
  <Pile title="Practice essays" has_examples={false} empty="There are no practice essays yet."/>
  <Pile
    title="Graded examples"
    has_examples={true}
    empty="There are none yet, and no essay can get a grade without one. Add an essay with a known grade."
  />
}

view Settings() {
  <div class="settings">
    <label>
      "The task that students were set"
      <input
        placeholder="Optional. It’s shown above each pair."
        value={saved.round.task}
        on.input={saved.change(round => round.task = copy value)}
      />
    </label>
    <label>
      "Scale"
      <select
        value={saved.round.scale}
        disabled={saved.round.has_examples()}
        on.change={saved.change(round => round.set_scale(value))}
      >
        for scale in Scale.all { <option value={scale.name}>{scale.title}</option> }
      </select>
      <small>"It’s fixed once there’s a graded example."</small>
    </label>
  </div>
}

view Pile(title: Str, has_examples: Bool, empty: Str) {
  live count = saved.round.essays.count(essay => essay.is_example() == has_examples)

  <section>
    <h2>"{title} " <span class="muted">"({@count})"</span></h2>
    if @count == 0 { <p class="muted">{empty}</p> }
    <ul class="pile">
      for place, essay in saved.round.essays if essay.is_example() == has_examples key place {
        <Card place={place} essay={essay}/>
      }
    </ul>
  </section>
}

view Card(place: Size, essay: Essay) {
  <li class="panel" class.set-aside={essay.is_set_aside}>
    <div class="row">
      <h3><EssayLink place={place} class="cover">{saved.round.code_name(place)}</EssayLink></h3>
      if essay.is_set_aside {
        <span class="badge end">"Set aside"</span>
      } else if essay.known_grade is some(grade) {
        <span class="badge example end">{saved.round.scale.label(grade)}</span>
      }
    </div>
    <div class="excerpt" aria-hidden="true"><Writing body={essay.body}/></div>
    <Comment text={essay.comment_text()}/>
  </li>
}
