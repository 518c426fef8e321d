# The Better of Two Essays

Tutors agree more readily on which of two essays is better than on a grade. This page turns their
quick choices into likely grades, anchored by a few essays whose grades are known. It has no server:
a round is kept in the browser, and tutors take turns at one device.

It's written in Stet, whose web pages are experimental. It has only been tried in Chromium.

## Using it

**Explore a sample class** opens a made-up round that's partway through. For your own:

1. **Essays.** Choose a scale, and paste in the practice essays and a few graded examples. Each
   student's name is cut out, and the essay gets a code name, such as Amber Heron. Give that to the
   student, since the page can't tell you later whose essay it was.
2. **Compare.** Add the tutors. Each in turn picks the stronger essay of five pairs, by the buttons
   or by ← and →. P passes. The latest pick can be changed or taken back.
3. **Grades.** Read each essay's grade and likely range, or download them. Open an essay to see its
   comparisons, give it a known grade or set it aside.
4. **Disputes.** See the essays that divide the tutors, and the pairs that they called both ways.

The **Round** menu saves the round to a file, opens one, or starts again.

## The rules that it keeps

The proofs are about the rules in site/src/rules. What the screens draw from those is only tested.

**No tutor sees the same pair twice.** A pair counts as seen the moment it's dealt, either way round,
even if the tutor passes or ends the turn. A reload leaves an unanswered pair where it was.

- Proved: a tutor is only dealt a pair that they haven't been dealt before, and no change to a
  round's essays, tutors, scale or picks forgets one. The search for their next pair fails only if
  none is left.
- Only tested: an essay that's pasted again is refused, a tutor who leaves and returns is the same
  tutor, and an older file of the open round is refused. A copy that's opened anywhere else only
  knows of the pairs that were seen before it was saved.

**No tutor sees a student's name.** Whoever pastes an essay in sees the name that they type. It's cut
out before the essay is saved, and isn't kept.

- Proved: the step that blacks out words leaves none that it has been given as the writer's name,
  unless it's an everyday word in lower case, such as "will". Each word is kept or blacked out.
- Only tested: splitting names and essays into words, ignoring case and accents, leaving other words
  alone, and putting the text back together. So is cutting out e-mail addresses, "Name:" headings
  and classmates' names.
- It can't know a nickname or a misspelling. It also leaves a classmate's first or last name that
  stands alone in lower case, or is an everyday word at the start of a sentence. So there's a
  preview, and **I can see a name** lets any tutor cut one from every essay.
- To find a name in later essays, it keeps a hash of each word, tied to no essay. Someone who has the
  saved file could test a guess at who's in the class.

**An essay gets a grade only when comparisons connect it to the graded examples.**

- Proved: a practice essay has a grade exactly when a chain of picks leads from it to an example.
  That grade is on the scale, and an example keeps its own. Each pick that counts comes from a
  pair that a tutor was dealt.
- Only tested: that a pass or an essay that's set aside counts for nothing, and that all the other
  picks and examples reach that step, with the right winners.

**Winning or losing every comparison gives a finite estimate, marked as uncertain.**

- Proved: such an essay's grade is marked as uncertain.
- That an estimate is finite is checked on every fit, and tested on generated picks and on a thousand
  wins or losses in a row.

## How the grades are worked out

All of this is only tested.

- **The model** is a Bayesian Bradley-Terry model, with strength measured in grades. It takes a
  scale's steps to be equal, holds each example near its grade, and starts every other essay loosely
  round their average. It's approximate, and tests compare it with exact sums for small cases.
- **A likely range** has at least four chances in five under the model. In simulated classes, the
  ranges held the true grade at least that often. It hasn't been tried on real tutors.
- **A grade is also uncertain** if it has fewer than five comparisons, lies beyond the examples that
  have been compared, or has a range of over three tenths of the scale.
- **The next pair** is one that would give an essay its first grade, if there is one. Otherwise close
  rivals are favored, above all where little is known. Two examples are never paired.
- **An essay divides the tutors** if one of them picks it much more than another does, by 2.4
  standard errors, allowing for the rivals that each saw. Now and then that happens by chance.

With 200 essays and 2,000 picks, a pick took about a tenth of a second when measured by hand.

## Working on it

    stet run --watch                  # serves the page, and needs Node 22.15 or later
    stet prove --thorough
    stet test --thorough --scripts    # some tests need Chromium
    stet release                      # writes the site to site/dist

In site/src, rules/ has no vars or views, screens/ and parts/ draw the page, and sample/ is the
sample class.

The page uses Stet's look, data table, dialogs, menus, toasts, shortcuts, uploads, avatars and icons.
It leaves out the tabs widget, since its screens are links that Back and a reload should follow, and
tooltips, since what needs explaining is written on the screen. The two drawings are its own, as Stet
has no part for charts.
