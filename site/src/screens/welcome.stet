// The first screen, which says what the page is for.
import icons { Icon }
import ../opened
import ../parts/plot { Axis, Plot }
import ../parts/writing { Writing }
import ../rounds
import ../rules/anonymous { Anonymous }
import ../rules/grades { Estimate }
import ../rules/model { Belief }
import ../rules/names { Names }
import ../saved
import ./pack { OpenPack }

const weaker = Anonymous.of(
  "My name is Pavel. I like car. My father have car, is red and very fast. Bus is no good. Many people and I wait long time.",
  Names.of("Pavel"),
  Names(),
)

const stronger = Anonymous.of(
  "I live in a town whose streets were designed for horses, so I can see every day the damage that cars do.\nGiulia",
  Names.of("Giulia"),
  Names(),
)

const estimate = Estimate {
  grade: 6,
  low: 5,
  high: 7,
  belief: Belief { mean: 6.1, deviation: 0.7 },
  doubts: [],
}

pub view Welcome() {
  <div class="hero">
    <div class="pitch">
      <h1>"Don’t grade it. Just pick " <em>"the better one."</em></h1>
      <p>
        "Tutors who argue over a grade can usually agree on which of two essays is stronger. "
        "This page turns those quick choices into grades, and tells you how far to trust each."
      </p>
      <div class="row">
        if saved.round.essays.is_empty() {
          <button class="primary" on.click={rounds.open_sample()}>"Explore a sample class"</button>
        } else {
          <a class="button primary" href="?screen=compare">"Go on with this round"</a>
        }
        <button on.click={rounds.start_new()}>"Start with your own essays"</button>
      </div>
      <small class="muted">
        "There’s no account, and nothing leaves this browser unless you send a file."
      </small>
      <Packs/>
    </div>
    <Illustration/>
  </div>
  <ol class="steps">
    <li>
      <h2>"Paste in the essays"</h2>
      <p>"Names are cut out at once. A few examples that already have grades anchor the scale."</p>
    </li>
    <li>
      <h2>"Take turns picking"</h2>
      <p>
        "Each tutor gets five pairs at a time. They’re close rivals, and never the same pair twice."
      </p>
    </li>
    <li>
      <h2>"Read off the grades"</h2>
      <p>
        "Each comes with a likely range, and the essays that divide the tutors are pointed out."
      </p>
    </li>
  </ol>
}

view Packs() {
  var is_choosing = false

  <div class="packs">
    <h2>"Marking on your own device?"</h2>
    <p class="muted">
      "Tutors can all mark at once. Whoever has the round deals each a pack, which is a file of "
      "pairs. Open yours here, hand it in, and send back the file of answers."
    </p>
    <div class="row">
      <button on.click={@is_choosing = true}><Icon name={icons.package_open}/>"Open a pack"</button>
      for marking in opened.unfinished key marking.pack.id {
        <a href="?pack={marking.pack.id}">
          "Go on with {marking.pack.tutor}’s pack ({marking.choices.size} of {marking.pack.pairs.size} done)"
        </a>
      }
    </div>
    <small class="muted">
      "Keep to one browser, since another can’t know how far you’ve got. A name that’s cut from the "
      "round stays in packs that are already out, and a lost pack’s pairs stay passes."
    </small>
  </div>
  if @is_choosing { <OpenPack on.close={@is_choosing = false}/> }
}

view Illustration() {
  <div class="illustration" aria-hidden="true">
    <div class="panel weaker"><Writing body={weaker}/></div>
    <div class="panel stronger">
      <Writing body={stronger}/>
      <span class="tick"><Icon name={icons.check}/></span>
    </div>
    <div class="panel outcome">
      <div><strong>"B2"</strong><small>"B1+ to B2+"</small></div>
      <div><Plot verdict={:estimated(estimate)} scale={:cefr}/><Axis scale={:cefr}/></div>
    </div>
  </div>
}
