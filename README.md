# The Better of Two Essays

Tutors agree more readily on which of two essays is better than on a grade. This page turns their
quick choices into likely grades, anchored by a few essays whose grades are known. It has no server:
a round is kept in the browser, and tutors take turns at one device.

It's written in Stet, whose web pages are experimental. It has only been tried in Chromium.

## Open questions for the owner

The first five are ways in which a tutor can still see a name, or a pair again.

1. **Should a name be cut even where it may be an ordinary word?** Today "my friend katarzyna" stays
   in a classmate's essay, as do "Rose is nice", a writer's own "my name is lee", and a reported
   nickname in lower case in a later essay. Cutting them all would also take "green" from every essay
   in Tom Green's class. It already errs that way in places: Tom loses his own "green", A. T. Kumar
   each "at", and each Chinese character of a name goes from every essay, even inside another word.
2. **Should a graded example need a name?** Today it doesn't, since many come from a handbook. So a
   signed one keeps its signature, even if it's later made a practice essay.
3. **Should names be kept out of the task and the code names?** Today the task is shown as it's
   typed, and a class with an Amber in it can have an Amber Heron.
4. **Are tutors trusted with the saved file?** Today they are. With a class list and a few lines of
   code, its hashes tell whose name was cut from an essay. Dropping the essays' hashes would end
   that, but they help to recognize an essay, or a round, that comes again.
5. **Should the browser remember a round after it's replaced?** Today it doesn't. So an old file
   that's opened after starting a new round, or on another device, brings back pairs and names.
6. **Should a grade be marked as uncertain when the tutors are close to guessing?** Today it isn't.
   See "Ranges can fall short", below. Allowing for that would shift the grades in saved rounds.

## Using it

**Explore a sample class** opens a made-up round that's partway through. For your own:

1. **Essays.** Choose a scale, and paste in the practice essays and a few graded examples. Each
   student's name is cut out, and the essay gets a code name, such as Amber Heron. Give that to the
   student, since the page can't tell you later whose essay it was.
2. **Compare.** Add the tutors. Each in turn picks the stronger essay of five pairs, by the buttons
   or by ← and →. P passes. The latest pick can be changed or taken back.
3. **Grades.** Read each essay's grade and likely range, or download them. Open an essay to see its
   comparisons, give it a known grade or set it aside.
4. **Disputes.** See the essays that divide the tutors, and the pairs that they called both ways.

The **Round** menu saves the round to a file, opens one, or starts again. It asks before it replaces a
round that has anything in it.

## The rules that it keeps

The proofs are about the rules in site/src/rules. What the screens pass to those and draw from them
is only tested. Except for the fit, a proof doesn't rule out a panic.

**No tutor sees the same pair twice.** A pair counts as seen the moment it's dealt, either way round,
even if the tutor passes or ends the turn. A reload leaves an unanswered pair where it was. Two
essays *read alike* if they have the same letters and digits once names are cut out, ignoring case
and a heading's label, such as "Name:".

- Proved: a tutor is never dealt two essays that read like a pair that they've had, or like each
  other. An essay is refused if it reads like one that's there. If cutting out a name leaves two
  alike, both stay, but a tutor meets only one of them against each rival.
- Proved: beginning a turn, or answering any of its first four pairs, deals a pair unless none is
  left. Neither alters another answer, and no change to a round's essays, tutors, scale or picks
  forgets a pair.
- Proved: a file of the open round is refused if it lacks a pair that's been dealt, gives one to
  another tutor, or would put one back on show. So is one that lacks an essay or has it under another
  code name, going by the essay's hash. It's taken for the same round if it has the same seed and
  first essay.
- Only tested: recognizing a heading, that a tutor who leaves and returns is the same tutor, and that
  a later file of the open round is taken.
- An essay that's pasted again with a word changed is a new essay. A file that's opened anywhere
  else, or after starting a new round, only knows of the pairs that were seen before it was saved.

**No tutor sees a student's name.** Whoever pastes an essay in sees the name that they type. It's cut
out before the essay is saved, and isn't kept.

- Proved: the text that's kept has no word of the name that was typed for it, except an initial, or
  an everyday word in lower case, such as "will". A practice essay is refused without a name.
- Proved: that name's words are also cut from earlier and later essays, except where they're in
  lower case or are everyday words. One that's reported by **I can see a name** is cut from every
  essay so far, whatever its case, and counts as a classmate's from then on.
- Proved: cutting names blacks out a word only if its hash matches a name's, alone or with its
  neighbors. No change to a round adds a word to an essay, and a file of the open round is refused if
  it would add one or forget a name. So a cut name can't come back while the round is open.
- Only tested: which characters make up a word, ignoring case and accents, and telling which words
  are initials, everyday or in lower case.
- Only tested: finding a name that's split in two, as Xiaoming is in "Xiao Ming", and finding a run of
  a name's words. That's the only way that a name is found in kana, Hangul, Thai and the like, where
  each character counts as an initial. In kana and Thai, a run is a whole word of the name, or three
  or more letters from either end of one, so type a name with its space.
- Also only tested: cutting out e-mail addresses and headings, which comes first, and that the text
  keeps its order and punctuation.
- A heading is a line that begins "Name:", "Full name:", "Student name:", "Student:" or "Candidate:".
  The rest of the line is cut, unless it ends as a sentence does or is too long for a name. Then only
  the name at its start is, and a sentence after "Student:" or "Candidate:" is left as dialogue.
- It can't know a nickname, a misspelling or a form such as "Annas", so there's a preview. The task
  isn't searched for names.
- To find a name in later essays, it keeps a hash of each word, tied to no essay. It also keeps one of
  each essay as it was pasted. Someone who has the saved file could test a guess at who's in the
  class, or at the name that was cut from an essay.

**An essay gets a grade only when comparisons connect it to the graded examples.**

- Proved: each pick counts once, for the essay that was picked. A pass counts for nothing, and nor
  does a pick about an essay that's set aside.
- Proved, from a round's answers to the rows of its results: each essay that isn't set aside has one
  row. A practice essay's has a grade exactly when a chain of those picks leads from it to an
  example. That grade is on the scale, and an example keeps its own.
- Only tested: how grades are labeled, and writing the rows as a spreadsheet.

**Winning or losing every comparison gives a finite estimate, marked as uncertain.**

- Proved: if such an essay has an estimate, its row is marked as uncertain, and so is its note for
  the spreadsheet.
- Proved: for any picks, the fit ends without a panic, and gives each essay a finite strength and
  deviation. That rests on limits within which the fit holds its strengths, variances and weights,
  so it doesn't say that an estimate is sensible.
- Only tested: that estimates are modest after a thousand wins or losses in a row, and that extreme
  picks stay far inside the limits on strengths and variances.

## How the grades are worked out

All of this is only tested.

- **The model** is a Bayesian Bradley-Terry model, with strength measured in grades. It takes a
  scale's steps to be equal, and holds each example near its grade. Every other essay starts loosely
  round the level of its class, which is fitted too. It's approximate, and tests compare it with
  exact sums for small cases.
- **A likely range** has at least four chances in five under the model. In the tests' simulated
  classes, ranges hold the true grade at least that often with four evenly spread examples, and with
  one or two that are up to two and a half bands from the class's average. It hasn't been tried on
  real tutors.
- **Ranges can fall short** if the examples are all close together, since the picks then can't show
  how large a grade is. With one example three bands below a varied class, they held 77% of the
  time, and nearly all of those grades were marked as uncertain. These are averages over twelve
  classes, and a whole class can be out together. So give it both a weak example and a strong one.
  They also fall short if tutors are close to guessing. When those picked an essay that was a whole
  CEFR level better only three times in five, ranges held 74% of the time in a run by hand, and
  hardly any grade was marked.
- **A grade is also uncertain** if it has fewer than five comparisons, lies beyond the examples that
  have been compared, or has a range of over three tenths of the scale.
- **The next pair** is one that would give an essay its first grade, if there is one. Otherwise close
  rivals are favored, above all where little is known. Two examples are never paired.
- **An essay divides the tutors** if one of them picks it much more than another does, by 2.4
  standard errors, allowing for the rivals that each saw. If more than three have judged it, they
  must also differ as a group. In the tests, with three to twenty tutors who share one taste, that
  happens by chance to under 5% of essays.

With 200 essays and 2,000 picks, a pick took about a quarter of a second in Chromium, when measured
by hand.

## Working on it

    stet run --watch                  # serves the page, and needs Node 22.15 or later
    stet prove --thorough
    stet test --thorough --scripts    # some tests need Chromium
    stet release                      # writes the site to site/dist

In site/src, rules/ has no vars or views, screens/ and parts/ draw the page, and sample/ is the
sample class.

The page uses Stet's look, data table, dialogs, menus, toasts, shortcuts, uploads, avatars and icons.
It leaves out the tabs widget, since its screens are links that Back and a reload should follow, and
tooltips, since what needs explaining is written on the screen. The two drawings are its own, as Stet
has no part for charts.
