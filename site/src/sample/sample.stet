// A round that's partway through, for trying the page. Its tutors are simulated, and take their
// turns by the same rules as real ones.
import random { Rng }
import ../rules/pairs { Answer, Showing }
import ../rules/round { Round }
import ../rules/turns
import ./scripts { Script }

const turns_taken = 20

// `taste` is how many grades a tutor adds for an essay whose ideas are better than its grammar.
data Character { name: Text, taste: F64 }

const characters: List<Character> = [
  Character { name: "Ines", taste: 3.0 },
  Character { name: "Tom", taste: -3.0 },
  Character { name: "Priya", taste: 1.0 },
  Character { name: "Owen", taste: -1.0 },
]

pub fn class() -> Round {
  play() catch e { panic("the sample was refused: {e.message}") }
}

fn play() -> Round {
  var round = Round(:cefr, 0), rng = random.new(2)
  round.task = scripts.task
  round.is_sample = true
  for character in characters { round.add_tutor(character.name) }

  // The last essay is handed in late, so it's still waiting for its first comparison.
  late = scripts.all.size - 1
  for script in scripts.all[..late] { hand_in(edit round, script) }
  for turn in 0..turns_taken {
    turns.begin(edit round, turn % characters.size)
    while round.desk is some(desk) {
      _ = turns.answer(edit round, desk.showing, judge(desk.showing, edit rng))
    }
  }

  hand_in(edit round, scripts.all[late])
  round
}

fn hand_in(edit round: Round, script: Script) {
  paragraphs = script.text.split_text("\n\n").list().map(lines => lines.replace("\n", " "))
  _ = round.add_essay(
    paragraphs.join("\n"),
    script.student,
    script.known_grade,
    names_no_student: script.student.is_empty(),
  )
}

fn judge(showing: Showing, edit rng: Rng) -> Answer {
  lead = opinion(showing.tutor, showing.pair.first) - opinion(showing.tutor, showing.pair.second)
  if lead + rng.normal() > 0.0 { :first } else { :second }
}

fn opinion(tutor: Size, essay: Size) -> F64 {
  script = scripts.all[essay]
  script.strength + if script.is_a_matter_of_taste { characters[tutor].taste } else { 0.0 }
}
