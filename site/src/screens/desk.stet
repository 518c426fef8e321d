// A tutor's turn.
import ../judging
import ../parts/judge { Choices, Heading, LatestPick, Sheets, Task }
import ../parts/report_name { ReportName }
import ../rules/offers
import ../rules/round { Desk }
import ../rules/sides
import ../rules/turns
import ../saved

pub view Turn(desk: Desk) {
  live shown = sides.of(desk.showing)
  live tutor = saved.round.tutors[desk.showing.tutor].name
  live unseen = offers.pairs_on_offer(saved.round, desk.showing.tutor).size
  live length = min(turns.pairs_in_a_turn, desk.number + @unseen)

  <div class="turn">
    <Heading tutor={@tutor} status="{@tutor}’s turn, pair {desk.number} of {@length}">
      <div class="progress end" aria-hidden="true">
        for number in 1..=@length { <span class.reached={number <= desk.number}></span> }
      </div>
      <button class="ghost" on.click={judging.end_turn()}>"Pass and end turn"</button>
    </Heading>
    <Task task={saved.round.task}/>
    <Sheets
      left={saved.round.essays[@shown.0].body}
      right={saved.round.essays[@shown.1].body}
      key={desk.showing}
    />
    <Choices on.choose={judging.decide(value)}/>
    <div class="row"><Correction/><ReportName/></div>
  </div>
}

pub view Correction() {
  decision = judging.latest else return

  <LatestPick
    tutor={saved.round.tutors[decision.showing.tutor].name}
    choice={decision.choice}
    on.correct={judging.correct(value)}
  />
}
