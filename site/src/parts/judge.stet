// What a tutor sees of a pair, in a turn or in a pack. It shows no code name and no grade, so an
// example looks like any other essay.
import avatar { Avatar }
import widgets/shortcuts { KeyCaps }
import ../judging
import ../rules/anonymous { Anonymous }
import ../rules/pairs { Choice }
import ./writing { Writing }

pub view Heading(tutor: Str, status: Str, children: view()) {
  <div class="row">
    <Avatar name={tutor} class="face"/>
    <hgroup>
      <h1>"Which is the stronger essay?"</h1>
      <p role="status">{status}</p>
    </hgroup>
    children()
  </div>
}

pub view Task(task: Str) {
  if not task.is_blank() { <p class="task">{task}</p> }
}

pub view Sheets(left: Anonymous, right: Anonymous) {
  <div class="pair">
    <Sheet letter="A" body={left}/>
    <Sheet letter="B" body={right}/>
  </div>
}

view Sheet(letter: Str, body: Anonymous) {
  <article class="panel" aria-label="Essay {letter}">
    <h2>{letter}</h2>
    <Writing body={body}/>
  </article>
}

pub view Choices(on.choose: Choice) {
  <div class="choices">
    for command in judging.commands key command.id {
      <button
        class.primary={command.id != :pass}
        aria-label={command.label}
        on.click={on.choose(command.id)}
      >
        {command.label}
        <span class="wide-only"><KeyCaps keys={command.keys}/></span>
      </button>
    }
  </div>
}

pub view LatestPick(tutor: Str, choice: Choice, on.correct: Choice) {
  if choice == :pass { return }

  is_left = choice == :left

  <p class="correction row muted">
    <span>"{tutor} picked {if is_left { "A" } else { "B" }} in the last pair."</span>
    <button class="link" on.click={on.correct(if is_left { :right } else { :left })}>
      "Change it to {if is_left { "B" } else { "A" }}"
    </button>
    <button class="link" on.click={on.correct(:pass)}>"Take it back"</button>
  </p>
}
