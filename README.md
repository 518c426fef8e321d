# The Better of Two Essays

Tutors agree more readily on which of two essays is better than on a grade. This page turns their
quick choices into likely grades, anchored by a few essays whose grades are known. It has no server:
a round is kept in the browser, and tutors take turns at one device or mark packs on their own.

It's written in Stet, whose web pages are experimental. It has only been tried in Chromium.

## Using it

**Explore a sample class** opens a made-up round that's partway through. For your own:

1. **Essays.** Choose a scale, and paste in the practice essays and a few graded examples. Each
   student's name is cut out, and the essay gets a code name, such as Amber Heron. Give that to the
   student, since the page can't tell you later whose essay it was.
2. **Compare.** Add the tutors. Each in turn picks the stronger essay of five pairs, by the buttons
   or by ← and →. P passes. The latest pick can be changed or taken back.
3. **Grades.** Read each essay's grade and likely range, or download them. Open an essay to see its
   comparisons, comment on it, give it a known grade or set it aside.
4. **Disputes.** See the essays that divide the tutors, and the pairs that they called both ways.

The **Round** menu saves the round to a file, opens one, opens a pack, or starts again. It asks before
it replaces a round that has anything in it.

## Comments

Any essay can carry one comment, even a graded example or one that's set aside. Open the essay, type
in **Comment** and press **Save comment**. That replaces the earlier comment, and saving a blank one
removes it. Closing the essay without saving changes nothing.

- A comment is one line in any language, of up to 300 characters once the spaces at its ends are
  dropped. A letter with its accents counts as one, and so does an emoji. A longer comment is
  refused, and the earlier one stays.
- It shows in the opened essay, on its card on Essays and in its row on Grades, and it's the
  spreadsheet's last column. A turn doesn't show it and a pack doesn't hold it, so it can't sway a pick.
- It's kept as it was typed, except that **students' names and e-mail addresses are cut out**, since
  every tutor can read it. "Pablo argues well" is saved as "█ argues well". The rules are below.
- Comments last through a reload, and are in a saved round's file. Opening a file brings that file's
  comments, even if they're older. A round that was saved before there were comments has none.
- In the spreadsheet, a ' goes before a comment that would be run as a formula or changed as a number,
  such as "=B2" or "3-4". If a comment goes beyond ASCII, the file begins with a byte-order mark, which
  Excel needs to read it.

## Packs

A pack is a file of pairs for one tutor, so that several can mark at once, each on their own device.

1. **Deal a pack**, on a tutor's card on Compare, downloads from 1 to 100 pairs, or as many as the
   tutor hasn't seen. They count as seen at once, and as passes until they're brought in. The tutor
   can still take turns, or be dealt more packs. Dealing doesn't change who's up next.
2. **Open a pack**, on the first screen or in the Round menu, shows its pairs as a turn does, and
   leaves that browser's own round alone. A reload, or opening the file again, goes on from the same
   place, and the first screen lists the packs that aren't handed in. **I can see a name** cuts the
   name from that pack at once.
3. **Hand in** downloads a file of answers, and ends the pack for good. Pairs that are left stay
   passes. Afterwards the pack shows no essays, and only offers that file again.
4. **Bring in picks**, on Compare, takes those files, even during a turn, and says what became of
   each. Names that were reported are cut from the whole round, and whatever else has changed
   meanwhile stands. It refuses a second file for a pack, a damaged one, and one for a pack that the
   round didn't deal.

A saved round remembers which packs are out and which are in. A file that's opened in the wrong place
is refused, with where it belongs. Packs have these limits:

- A second browser can't know how far a pack has got, so it starts from the first pair.
- A name that's cut from the round stays in packs that are already out.
- A lost pack's pairs stay passes, and its tutor's card goes on counting them as out.
- A pack can only come back to the round that dealt it, or to a copy that was saved afterwards. Two
  such copies can't be joined, and each takes its own file for the pack.
- If cutting a name in a pack leaves two essays alike, the pack skips pairs that would repeat its
  own, which stay passes. It can't know what the tutor has read in turns or in other packs.
- A file of answers has hashes of a reported name, so whoever holds it could test a guess. A file's
  checksum notices damage, but not forgery.
- A browser keeps a pack's essays until it's handed in, in the 5 MB or so that it shares with the
  round. The page says so if it can't save.

## The rules that it keeps

The proofs are about the rules in site/src/rules. What the screens pass to those and draw from them
is only tested. A proof doesn't rule out an action stopping with an error, unless it says so.
REVIEWS.md lists the known bugs, and says which have been fixed.

**No tutor sees the same pair twice.** A pair counts as seen the moment it's dealt, either way round,
even if the tutor passes or ends the turn. A reload leaves an unanswered pair where it was. Two
essays *read alike* if they have the same letters, accents and digits once names are cut out. Case,
spacing, punctuation, how a letter is encoded and a heading's label, such as "Name:", don't count. Any
mark on a letter is an accent here, such as a Thai tone or the stroke in ł, but i and ı are one letter.

- Proved: a tutor is never dealt two essays that read like a pair that they've had, or like each
  other. An essay is refused if it reads like one that's there. If cutting out a name leaves two
  alike, both stay, but a tutor meets only one of them against each rival.
- Proved: beginning a turn, or answering any of its first four pairs, deals a pair unless none is
  left. Neither alters another answer, and no change to a round's essays, tutors, scale or picks
  forgets a pair.
- Proved: when a pack is dealt, none of its pairs repeats another, or one from the tutor's turns or
  other packs. In the browser where it's marked, it never shows a pair that's been answered. It skips
  just those that read like an earlier one of its own, or whose two essays read alike.
- Proved: a file of the open round is refused if it lacks a pair that's been dealt, gives one to
  another tutor, or would put one back on show. So is one that lacks an essay or has it under another
  code name. A file counts as the open round's if its first essay is the same, and so is the number
  that its code names start from. Two different rounds can match in both.
- Only tested: that an essay is refused if it's pasted again and cut differently, and that one with
  other digits or accents is taken, even in a round that was saved earlier.
- Only tested: ignoring case and encoding, recognizing a heading, that a tutor who leaves and returns
  is the same tutor, and that a later file of the open round is taken.
- An essay that's pasted again with a word changed is a new essay. A file that's opened anywhere
  else, or after starting a new round, only knows of the pairs that were seen before it was saved.

**No tutor sees a student's name.** Whoever pastes an essay in sees the name that they type. It's cut
out before the essay is saved, and isn't kept. Once an essay, a comment or a reported name has been
taken, neither undo nor redo brings back what was typed for it. They still work on text that's unsent
or refused. That's only tested, in Chromium.

A practice essay needs a name. A graded example needs either its writer's name or a tick in **This
example names no student**. A name that gets through can be reported by **I can see a name**, and
counts as a classmate's in later essays. These rules say what's cut:

1. A word of a name, typed or reported, is cut from every essay, earlier or later, whatever its case,
   unless it's an *everyday word*. A lone initial stays.
2. The everyday words are some 1,900 common English ones, such as "green", "song" and "won", and
   particles such as "de". They're listed in site/src/rules/everyday.stet. A word with an accent,
   such as Sơn, isn't one.
3. An everyday word stays where it's in lower case, and where it opens a sentence in a classmate's
   essay. A new line opens a sentence, but the stop in "Mr. Green" or "T. Green" doesn't.
4. A run of a name's words, such as "may chen", is cut whole. But in a classmate's essay, a run of
   everyday words stays if each would stay alone. A comma or a stop ends a run, except at an initial.
5. A reported everyday word that's typed with a capital is cut from the essays so far only where it
   has one, or is in a run that's cut. Typed in lower case, it's cut from them in any case.
6. One Chinese character of a name is cut alone only from that student's essay, or from the essays so
   far if it's reported alone. Elsewhere it takes two or more of the name's characters in a row.
7. A comment is cut as a classmate's essay is, when it's saved and whenever a name is typed or
   reported later. It also loses any e-mail address, but only when it's saved. That takes a mailbox
   and a host with a dot in it, so "@Ines" stays. It has no heading, so "Candidate: weak" stays too.
8. Any spacing counts as one plain space, and any hyphen or short dash as a plain hyphen. Within a
   name or after "Mr.", that includes a line break, so "Xiao Ming" is cut across two lines.

No rule can always guess right, and these have limits:

- A name that's an everyday word can show, as in "my name is will", or a classmate's "Rose is nice" or
  "So-young is here". So can one Chinese character, as in a classmate's "王老师".
- A rarer or foreign word is lost if it's also a name, as "tan" is in William Tan's class. So is an
  everyday word with a capital, as in Tom Green's own "Green buses are best" or anyone's "the Green
  Party". Kim So-young loses her own "so young", and 王小明 each 小.
- Each word of a report goes by its own case, so reporting "So-young" cuts every "young" so far. The
  dialog first says how many essays and comments that would change.
- A name that's split by both a hyphen and a space, as "Xiao- ming" is, isn't found. Nor is one that's
  split by a long dash. A heading ends with its line, so "Name: Xiao" leaves a "Ming" on the next.
- It can't know a nickname, a misspelling or a form such as "Annas", so there's a preview. It takes a
  tick on trust, and doesn't ask again if that example is later made a practice essay.
- Essays in a saved round aren't cut again when it's opened, so one that was cut by older rules may
  still show a name until that's reported.
- The page doesn't know whose essay a comment is on, so "Rose argues well" stays even on Rose's own.
  Reporting such a word cuts it, but a later comment or an earlier file can bring it back.
- A comment keeps an address whose whole mailbox or host name is in a script such as Chinese or Thai.
- The task isn't searched for names, and a code name may match a student's by chance.
- To find a name in later essays, it keeps a hash of each word, tied to no essay. It also keeps one of
  each essay as it was pasted. Whoever holds the saved file is trusted, since they could test a guess
  at who's in the class, or at the name that was cut from an essay.

What's been checked is below. An *initial* there is any lone letter, and that includes each character
of kana, Hangul, Thai and the like. So **it's only tested that names in those scripts are cut.**

- Proved: in a round that's begun under these rules, no essay has a word of a typed or reported name,
  whichever came first. The exceptions are initials, everyday words and Chinese characters.
- Proved: a new essay keeps no word of its own writer's name, except an initial, or an everyday word
  in lower case. It's refused without a name, unless it's an example and has the tick.
- Proved: a report leaves none of its words in the essays so far, except an initial, an everyday word
  in lower case that wasn't typed in lower case, or one Chinese character of a longer name.
- Proved: a word is cut as a name only if it matches the hashes that are kept for a name, alone or
  with its neighbors. It isn't proved that only names match, and some other words do: M. Y. Lee loses
  "My", and Yuki Doi loses "Do I".
- Proved: an everyday word in lower case is cut only in a run, or if it's reported in lower case. A
  classmate's run of such words stays, and a classmate's Chinese character is never cut alone.
- Proved: no change to a round adds a word to an essay, and a file of the open round is refused if it
  would add one or forget a name. So a cut name can't come back to an essay while the round is open.
- Proved: no comment has a word of a typed or reported name, except an initial, an everyday word or a
  Chinese character. A report cuts comments as fully as essays, even if it comes in a file of answers.
- Only tested: which characters make up a word, ignoring case and accents, and telling which words
  are initials, everyday, Chinese or in lower case. So is all that rule 3 says about an everyday word
  with a capital in a classmate's essay, telling whether a word was reported alone or in lower case,
  and the count in the dialog.
- Only tested: rule 8, finding a name that's split in two, as Xiaoming is in "Xiao Ming", and finding
  a run of a name's words. In kana and Thai, a run is a whole word of the name, or three or more
  letters from either end of one, so type a name with its space.
- Only tested: cutting out e-mail addresses and headings, which comes first and can take other words
  with it. So is that an essay or a comment keeps its order, its punctuation and its repeated words.
- A heading is a line that begins "Name:", "Full name:", "Student name:", "Student:" or "Candidate:".
  The rest of the line is cut, unless it ends as a sentence does or is too long for a name. Then only
  the name at its start is, and a sentence after "Student:" or "Candidate:" is left as dialogue.

**A comment stays with its own essay, and saving it changes nothing else.**

- Proved: saving a comment changes nothing in the round but that essay's comment. So every essay's
  text, every pick and every pair that's been dealt stays as it was. A refusal changes nothing at all.
- Proved: a comment is refused exactly when it's too long, and a blank one removes it. Otherwise, once
  its e-mail addresses are cut, it gains no word, and loses only those that match a name, as above.
  Cutting those addresses, trimming it, making it one line and counting its characters are only tested.
- Proved: short of replacing the round, as opening a file does, no other change moves, adds or removes
  a comment, and cutting a name takes only the words that match it. Each row of the results has its
  own essay's comment, in any order.
- Only tested: that grades and later pairs are the same with comments as without, that a turn doesn't
  show them and a pack's file doesn't hold them, and that they last through a reload and a file. So is
  writing them in the spreadsheet, and that rounds from before comments open with the same grades.

**Bringing in a file adds exactly the picks that its tutor made, once.**

- Proved: dealing makes the pack's pairs passes, and changes no other answer and no turn. The pack
  has as many pairs as were asked for, unless none is left. It holds only those pairs' essays, and it
  agrees with the round on which is A and which is B.
- Proved: marking records a choice only for the pair on show, and a correction changes only the
  latest one. Opening a pack again changes nothing, and nor does anything once it's handed in, when
  it has no essays.
- Proved: answers are taken exactly when their pack is out, and they don't outnumber its pairs. Each
  pair then goes to the essay on the side that was chosen, or is a pass. No other answer changes, and
  nor do the tutors, the known grades, what's set aside or the pair on show. Answers that are refused
  change nothing.
- Proved: no change to a round forgets a pack or puts one out again, and a file of the open round is
  refused if it would.
- Proved: a name that's reported in a pack is cut from it, and one in a file of answers is cut from
  the round, each as fully as any other report. Answers that report no name change no essay.
- Only tested: that the file of answers has the choices and reports that the tutor made. So are
  writing and reading the files, noticing damage, that a pack's file has nothing else about the
  round, that a file of answers doesn't spell a name, and the counts that are shown.
- Only tested: that rounds from before packs open as they did.

**An essay gets a grade only when comparisons connect it to the graded examples.**

- Proved: each pick counts once, as a win for the essay that was picked. A pass counts for nothing,
  and nor does a pick about an essay that's set aside.
- Proved: each essay that isn't set aside has one row in the results. A practice essay has a grade
  there exactly when a chain of those picks leads from it to an example. That grade is on the scale,
  and an example keeps its own.
- Only tested: which grade and range those wins and losses lead to, how grades are labeled, and
  writing the rows as a spreadsheet.

**Winning or losing every comparison gives a finite estimate, marked as uncertain.**

- Proved: if such an essay has an estimate, its row is marked as uncertain, and so is its note for
  the spreadsheet.
- Proved: for any picks, fitting the model ends without an error, and gives each essay a finite
  estimate and uncertainty. That's because it caps its numbers, so it doesn't say that an estimate is
  sensible.
- Only tested: that estimates are modest after a thousand wins or losses in a row, and that extreme
  picks leave them far from those caps.

**A grade is settled only once its essay has met a close example on each side of it.** Picks can't
show how large a grade is anywhere else, so until then it's marked "Uncertain: needs close examples",
or as above or below the examples. One example that has the essay's very grade counts for both sides.

The two examples may be **at most two bands apart,** or two CEFR levels, 4 marks out of 10, 6 out of
20 or 8 out of 30. In a wider gap, no number of picks will settle a grade, so add an example there.

- Proved: an estimate that has no doubt is for an essay that a tutor has picked for or against such an
  example on each side. Showing the doubts in its row and in the spreadsheet is only tested.
- Only tested: that few wrong grades are shown as settled, and that an ordinary class does settle.
  The figures are below.

**While the picks look like guesses, every estimate is marked as uncertain.** Grades says so at its
top, and the grades, ranges and pairs are as they would be without the warning.

- Proved: while the warning is raised, every estimate has it as the first reason for doubt, and its
  row and its note for the spreadsheet are marked as uncertain. Otherwise none has that reason.
- Only tested: when the warning is raised, which is described below, and that it changes no grade.

## How the grades are worked out

All of this is only tested.

- **The model** is a Bayesian Bradley-Terry model, with strength measured in grades. It takes a
  scale's steps to be equal, and holds each example near its grade. Every other essay starts loosely
  round the level of its class, which is fitted too. It's approximate, and tests compare it with
  exact sums for small cases.
- **A likely range** has at least four chances in five under the model. In the tests' simulated
  classes, ranges hold the true grade at least that often with four evenly spread examples, and with
  one or two that are up to two and a half bands from the class's average. It hasn't been tried on
  real tutors.
- **Ranges can fall short** without close examples on both sides, and such grades are marked as
  uncertain. With one example three bands below a varied class, they held 75% of the time. With
  examples only at 3.0 and 8.0, a class round 7.0 comes out about a band too low, and they hold about
  half of the time. So spread examples from the weakest to the strongest. Ranges also fall short if
  tutors are close to guessing, which is what the warning below is for.
- **A grade misleads** if it isn't marked as uncertain, and its range misses the true grade. With
  careful tutors, the tests allow that for one grade in five at most. They try distant examples, a
  weaker or stronger group that joins late, every scale, and packs. These are averages over many
  classes, and a whole class can be out together.
- **An ordinary class settles.** That's 24 essays round 6.0, with examples at 4.0, 5.0, 6.5 and 8.0.
  After 240 picks, at least 85% of its grades must be settled, and 90% within half a band.
- **A grade is also uncertain** if it has fewer than five comparisons, lies beyond the examples that
  have been compared, or has a range of over three tenths of the scale.
- **Picks look like guesses** if tossing coins makes them over three times as likely as the model does
  with careful tutors, who pick an essay that's a fifth of the scale better at least 88% of the time.
  Both expect close rivals to split, so that counts for neither. There's no warning under 20 picks.
  The three times doubles for each 50 picks that a round is short of ten for each practice essay
  that's been compared, or of 240 if that's more.
- **The warning can be wrong.** The tests play forty rounds of each kind, with 24 essays, four
  examples and 240 picks. At least 28 with coins must have it, and at most 5 with tutors who pick an
  essay that's half a band better 73% of the time. In longer runs by hand, it was raised this often:

  | The tutors | 60 picks | 120 | 240 | 480 |
  |-|-|-|-|-|
  | Toss coins | 42% | 88% | 97% | 100% |
  | Are right 62% of the time over half a band | 4% | 5% | 11% | 4% |
  | Are right 73% of the time | 0% | 0% | 0% | 0% |
  | The same, when all 24 essays are equally good | 0% | 0% | 0% | 0% |

  So a short round without the warning may still be guesswork, and a larger class needs more picks
  before it shows. It judges the round as a whole, so it can miss one guesser among careful tutors.
  Examples with wrong grades can raise it.
- **The next pair** is one that would give an essay its first grade, if there is one. Then each essay
  meets the close examples on either side of its grade, twice each. Otherwise close rivals are
  favored, above all where little is known. Two examples are never paired.
- **A pack's pairs** are chosen likewise, but as if the pairs that are out had been picked. First
  come essays that no pack would connect, then those that only another pack would, in case it's lost.
  Then each essay meets the close examples round its whole likely range, once each, and then come
  close rivals. Examples get their share of those, since the class's level rests on them. Turns don't
  allow for packs that are out, except that the tutor has seen their own.
- **An essay that tutors keep passing on rests,** in turns and in packs. Once its last two pairs have
  both been passed, it waits between pairs until half as many have been dealt as there are essays in
  play. That's about its share. It's dealt sooner only if the tutor has no other pair left, and one
  pick ends its rests. A pair that's out in a pack isn't a pass for this, and the passes at the end
  of a pack that's in count as just one, since its tutor may have stopped there.
- **Fewer, larger packs cost some accuracy,** since they can't follow the picks. The tests play forty
  classes of 24, with four examples and four tutors who are right 73% of the time over half a band.
  With three packs of 20 each, at least 90% of grades must be within half a band, and with one of 60
  each, at least 82%. In longer runs by hand, it was 94% and 91%.
- **An essay divides the tutors** if one of them picks it much more than another does, by 2.4
  standard errors, allowing for the rivals that each saw. If more than three have judged it, they
  must also differ as a group. In the tests, with three to twenty tutors who share one taste, that
  happens by chance to under 5% of essays.

With 200 essays and 2,000 picks, a pick took about a quarter of a second in Chromium, when measured
by hand. With that many essays of 300 words, dealing a pack of 100 took under two seconds, and
bringing it in took one. With the longest comment on each, saving another took about as long as a pick.
Essays that are all in another alphabet make a pick about twice as slow.

## Working on it

    stet run --watch                  # serves the page, and needs Node 22.15 or later
    stet prove --thorough
    stet test --thorough --scripts    # some tests need Chromium
    stet release                      # writes the site to site/dist

In site/src, rules/ has no vars or views, screens/ and parts/ draw the page, and sample/ is the
sample class.

The page uses Stet's look, data table, dialogs, menus, toasts, shortcuts, uploads, avatars and icons.
It leaves out the tabs widget, since its screens are links that Back and a reload should follow, and
tooltips, since what needs explaining is written on the screen. The two drawings are its own, as Stet
has no part for charts.
