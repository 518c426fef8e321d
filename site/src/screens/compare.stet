// The screen where tutors take turns. Between turns it asks who's next.
import avatar { Avatar }
import icons { Icon }
import widgets/toasts
import ../judging
import ../rules/offers
import ../rules/round { Refusal }
import ../rules/turns
import ../saved
import ./bring_in { BringIn }
import ./deal { DealPack }
import ./desk { Correction, Turn }

pub view Compare() {
  var is_bringing_in = false

  if saved.round.desk is some(on_show) {
    <Turn desk={on_show}/>
    <div class="row">
      <BringInButton class="ghost small end" on.click={@is_bringing_in = true}/>
    </div>
  } else {
    <Lobby on.bring_in={@is_bringing_in = true}/>
  }
  if @is_bringing_in { <BringIn on.close={@is_bringing_in = false}/> }
}

view BringInButton(...button) {<button ...><Icon name={icons.inbox}/>"Bring in picks"</button>}

view Lobby(on.bring_in) {
  live up_next = turns.next_tutor(saved.round)

  <header>
    <hgroup>
      <h1>"Whose turn is it?"</h1>
      <p>
        "A turn is {turns.pairs_in_a_turn} pairs. Read both essays, and go with your first impression."
      </p>
    </hgroup>
    <BringInButton on.click={on.bring_in()}/>
  </header>
  <Obstacle is_anyone_next={@up_next is not none}/>
  <ul class="tutors" tabindex="-1">
    for place, tutor in saved.round.tutors if not tutor.has_left key place {
      <Tile tutor={place} name={tutor.name} is_next={@up_next == place}/>
    }
    <li class="newcomer"><NewTutor/></li>
  </ul>
  <Correction/>
  <Progress/>
}

// Shows whether more turns are needed, without giving away any essay's grade.
view Progress() {
  live total = saved.round.essays.count(essay => not essay.is_set_aside and not essay.is_example())
  live estimates = saved.findings.estimates()
  live settled = @estimates.count(estimate => not estimate.is_uncertain())

  if @total == 0 { return }
  <section>
    <h2>"How far along is the round?"</h2>
    <div class="meter" aria-hidden="true">
      for at in 0..@total {
        <span class.graded={at < @estimates.size} class.settled={at < @settled}></span>
      }
    </div>
    <p class="tally">
      "{@settled} settled, {@estimates.size - @settled} uncertain, and {@total - @estimates.size} with no grade yet. "
      <a href="?screen=grades">"See the grades"</a>
    </p>
  </section>
}

view Obstacle(is_anyone_next: Bool) {
  live in_play = saved.round.essays.filter(essay => not essay.is_set_aside)
  live examples = @in_play.count(essay => essay.is_example())
  live message = if @in_play.size < 2 or @examples == @in_play.size {
    "There’s nothing to compare yet. It takes a practice essay and one other."
  } else if @examples == 0 {
    "You can compare now, but no essay gets a grade until there’s a graded example."
  } else if not is_anyone_next and saved.round.tutors.any(tutor => not tutor.has_left) {
    "Every tutor has seen every pair."
  } else {
    ""
  }

  if not @message.is_empty() {
    <p class="alert warning">
      <span>"{@message} " <a href="?screen=essays">"Add essays"</a></span>
    </p>
  }
}

view Tile(tutor: Size, name: Str, is_next: Bool) {
  live picks = saved.round.picks().count(pick => pick.tutor == tutor)
  live unseen = offers.pairs_on_offer(saved.round, tutor).size
  live out = saved.round.count_pairs_out(tutor)

  fn remove(place: Size) {
    toasts.show("{name}’s picks still count. Add the name again to bring them back.")
    saved.change(round => round.remove_tutor(place))
  }

  <li class="panel" class.next={is_next}>
    if is_next { <span class="badge primary">"Up next"</span> }
    <Avatar name={name} class="face"/>
    <h2>{name}</h2>
    <p class="muted">
      "{@picks.with_noun("pick", "picks")} · {@unseen.with_noun("pair", "pairs")} unseen"
      if @out > 0 {
        " · " <strong>"{@out.with_noun("pair", "pairs")} out"</strong>
      }
    </p>
    <button
      class.primary={is_next}
      aria-label="Start {name}’s turn"
      disabled={@unseen == 0}
      on.click={judging.begin_turn(tutor)}
    >
      "Start turn"
    </button>
    <DealPack tutor={tutor} name={name} unseen={@unseen}/>
    <button class="ghost icon small remove" aria-label="Remove {name}" on.click={remove(tutor)}>
      <Icon name={icons.x}/>
    </button>
  </li>
}

view NewTutor() {
  var name = ""
  var refusal: Refusal? = none

  fn add() {
    typed = @name
    saved.change(round => round.add_tutor(typed)) catch e {
      @refusal = e
      return
    }

    (@name, @refusal) = ("", none)
  }

  <form autocomplete="off" on.submit={add()}>
    <label>"Tutor’s name" <input value={edit @name} on.input={@refusal = none}/></label>
    if @refusal is some(refusal) {
      <small class="danger" role="alert">{refusal.message}</small>
    }
    <button><Icon name={icons.user_plus}/>"Add tutor"</button>
  </form>
}
