// A tutor's turn. It shows no code name and no grade, so an example looks like any other essay.
import avatar { Avatar }
import widgets/shortcuts { KeyCaps }
import ../judging
import ../parts/report_name { ReportName }
import ../parts/writing { Writing }
import ../rules/round { Desk }
import ../rules/turns
import ../saved

pub view Turn(desk: Desk) {
  live sides = turns.sides(desk.showing)

  <div class="turn">
    <Heading desk={desk}/>
    if not saved.round.task.is_blank() { <p class="task">{saved.round.task}</p> }
    <div class="pair" key={desk.showing}>
      <Sheet letter="A" essay={@sides.0}/>
      <Sheet letter="B" essay={@sides.1}/>
    </div>
    <div class="choices">
      for command in judging.commands key command.id {
        <button
          class.primary={command.id != :pass}
          aria-label={command.label}
          on.click={judging.decide(command.id)}
        >
          {command.label}
          <span class="wide-only"><KeyCaps keys={command.keys}/></span>
        </button>
      }
    </div>
    <div class="row"><Correction/><ReportName/></div>
  </div>
}

view Heading(desk: Desk) {
  live tutor = saved.round.tutors[desk.showing.tutor].name
  live unseen = turns.pairs_on_offer(saved.round, desk.showing.tutor).size
  live length = min(turns.pairs_in_a_turn, desk.number + @unseen)

  <div class="row">
    <Avatar name={@tutor} class="face"/>
    <hgroup>
      <h1>"Which is the stronger essay?"</h1>
      <p role="status">"{@tutor}’s turn, pair {desk.number} of {@length}"</p>
    </hgroup>
    <div class="progress end" aria-hidden="true">
      for number in 1..=@length { <span class.reached={number <= desk.number}></span> }
    </div>
    <button class="ghost" on.click={judging.end_turn()}>"Pass and end turn"</button>
  </div>
}

view Sheet(letter: Str, essay: Size) {
  <article class="panel" aria-label="Essay {letter}">
    <h2>{letter}</h2>
    <Writing body={saved.round.essays[essay].body}/>
  </article>
}

pub view Correction() {
  decision = judging.latest else return

  if decision.choice == :pass { return }

  is_left = decision.choice == :left
  tutor = saved.round.tutors[decision.showing.tutor].name

  <p class="correction row muted">
    <span>"{tutor} picked {if is_left { "A" } else { "B" }} in the last pair."</span>
    <button class="link" on.click={judging.correct(if is_left { :right } else { :left })}>
      "Change it to {if is_left { "B" } else { "A" }}"
    </button>
    <button class="link" on.click={judging.correct(:pass)}>"Take it back"</button>
  </p>
}
