# The Better of Two Essays

Tutors agree more readily on which of two essays is better than on a grade. This page turns their
quick picks into likely grades, anchored by a few essays whose grades are known. It has no server,
so a class's *round* of marking is kept in the browser.

To start it, run `stet run --watch`, which needs Node 22.15 or later, and open the address that it
prints. **Explore a sample class** opens a made-up round that's partway through.

## Marking a class

**First gather graded examples,** from your weakest essay's level to your strongest's, with no gap
of more than two bands. That's two CEFR levels, or 4 marks out of 10, 6 out of 20 or 8 out of 30. In
a wider gap, no number of picks will settle a grade. Allow about ten picks for each essay.

1. Press **Start with your own essays**, and choose the scale **Bands 1 to 9, in halves**.
2. Add these essays. The preview shows each with names cut out, so "Pablo" becomes a bar. Each gets
   a code name, such as Amber Heron. Give that to the student, since the page keeps no names.

   | Student's name | Known grade | Essay |
   |-|-|-|
   | Maria Lopez | 5.0 | Cars is bad for city. |
   | Omar Haddad | 7.0 | Trains are cleaner than cars, although they cost more. |
   | Pablo Diaz | None | Buses are slow, but I like them. Pablo |
   | Ana Ruiz | None | Bikes would thrive if our streets were safer. |

3. On **Compare**, add Ines, Tom and Priya, and give each a turn of five pairs. Pick the stronger
   essay by the buttons or by ← and →, ranking Bikes first, then Trains, Buses and Cars. P would
   pass, and the latest pick can be changed or taken back.
4. **Grades** now shows this, under the essays' code names. **Download CSV** saves it.

   | Essay | Grade | Likely range | Won–lost | Notes |
   |-|-|-|-|-|
   | Bikes | 8.5 | 7.0 to 9.0 | 9–0 | Uncertain: never lost |
   | Trains | 7.0 | | 3–3 | Graded example |
   | Buses | 6.0 | 5.5 to 7.0 | 3–6 | |
   | Cars | 5.0 | | 0–6 | Graded example |

Buses is *settled*, which means that it isn't marked as uncertain. Bikes needs a stronger example.

Open an essay to see its comparisons, comment on it, give it a known grade or set it aside. If a
name got through, *report* it with **I can see a name**, which first says how many essays and
comments would change. **Disputes** shows the essays that divide the tutors, and the pairs that they
called both ways. The **Round** menu saves the round to a file, opens one or starts again, and asks
before it replaces a round that has anything in it.

### Marking on several devices

1. **Deal a pack**, on a tutor's card, downloads a file of 1 to 100 pairs. The tutor can still take
   turns or be dealt more, and who's up next doesn't change.
2. **Open a pack** shows its pairs, and leaves that browser's own round alone. After a reload, or
   from the first screen or the same file, it goes on from where it was.
3. **Hand in** ends the pack for good, and downloads a file of answers, which it can offer again.
   Any pairs that are left stay passes.
4. **Bring in picks**, on Compare, takes those files, even during a turn, and says what became of
   each. A file that's opened in the wrong place is refused, with where it belongs.

## The rules that it keeps

The proofs are about site/src/rules. What the screens pass to those rules and draw from them is only
tested. A proof doesn't rule out an action stopping with an error, unless it says so.

### No tutor sees the same pair twice

A pair counts as seen once it's dealt, either way round, even if the tutor passes or ends the turn.
Two essays *read alike* if they have the same letters, accents and digits once names are cut. Case,
spacing, punctuation, encoding and a label such as "Name:" don't count. Any mark on a letter is an
accent, even a Thai tone or the stroke in ł, but i and ı are one letter.

- It's proved that no turn or pack deals a tutor two essays that read like each other, or like a
  pair that they've had, and that no change to a round forgets a pair. A turn deals a pair unless
  none is left, and alters no other answer. An essay is refused if it reads like one that's there,
  but both stay if a later cut makes them alike.
- It's proved that a pack never shows a pair that's been answered in that browser. It skips just
  those that read like an earlier one of its own, or whose two essays read alike.
- It's proved that a file of the open round is refused if it would forget a pair, give one to
  another tutor, put one back on show, lose an essay or change its code name.
- Ignoring case, encoding and labels is only tested. So is that an essay is refused if it's pasted
  again and cut differently, that one with other digits or accents is taken, that a reload leaves a
  pair on show, that a tutor who returns is the same tutor, and that a later file is taken.

### No tutor sees a student's name

A practice essay needs its writer's name. An example needs that, or a tick in **This example names
no student**. The name is cut before the essay is saved, and only hashes of it are kept, tied to no
essay.

1. Each word of a typed or reported name is cut from every essay and comment, earlier or later,
   whatever its case, except as follows. A lone initial stays. Comments count as classmates' essays,
   and a reported name counts as a classmate's in later ones.
2. An *everyday word* stays where it's in lower case, or opens a sentence in a classmate's essay.
   These are some 1,900 English words, such as "green", and particles such as "de", and none has an
   accent. A new line opens a sentence, but the stop in "Mr. Green" or "T. Green" doesn't.
3. A run of a name's words, such as "may chen", is cut whole, and so is a name that's split in two,
   as Xiaoming is in "Xiao Ming". But a classmate's run of everyday words stays if each would alone.
   A comma or a stop ends a run, except at an initial. In kana and Thai, a run is a whole word of
   the name, or three or more letters from either end of one, so type a name with its space.
4. A reported everyday word is cut from the essays so far wherever it has a capital, and everywhere
   if it was typed in lower case.
5. One Chinese character of a name is cut alone only from that student's essay, or from the essays
   so far if it's reported alone.
6. Any spacing counts as one space, even a line break within a name or after "Mr.", and any hyphen
   or short dash as a hyphen.
7. An essay loses e-mail addresses and handles. A comment loses only an address with a dot in its
   host, when it's saved, so "@Ines" stays.
8. An essay's line that begins "Name:", "Full name:", "Student name:", "Student:" or "Candidate:"
   loses the rest of that line. If that ends as a sentence does or is too long for a name, only the
   name at its start is cut, and a sentence after "Student:" or "Candidate:" is left as dialogue.

The proofs count any lone letter as an initial, and that includes each character of kana, Hangul,
Thai and the like. So **it's only tested that names in those scripts are cut.**

- It's proved that an essay is refused without a name, unless it's an example with the tick. In a
  round that's begun under these rules, no essay or comment has a word of a typed or reported name,
  except an initial, an everyday word or a Chinese character.
- It's proved that a new essay keeps no word of its own writer's name, except an initial or an
  everyday word in lower case. A report leaves no more in the essays and comments so far, or in the
  pack where it's made, except one Chinese character of a longer name. A word that's reported in
  lower case goes too, and a report in a file of answers cuts as fully as any other.
- It's proved that a word is cut as a name only if it matches a name's hashes, alone or with its
  neighbors, though not that only names match. An everyday word in lower case is cut only in a run
  or if it's reported so. A classmate's run of such words stays, and a classmate's Chinese character
  is never cut alone.
- It's proved that no change to a round adds a word to an essay, and that a file of the open round
  is refused if it would add one or forget a name.
- The rest is only tested, including rules 6 to 8, finding runs and split names, opening a sentence,
  and telling what's a word, an initial, everyday, Chinese, in lower case or reported alone. So is
  ignoring case and accents, and that a text keeps its order, punctuation and repeated words.
- It's only tested, in Chromium, that undo and redo bring back nothing once it's been taken, and
  still work on text that's unsent or refused.

### A comment stays with its essay, and sways nothing

Any essay can have one comment, which **Save comment** replaces. It has one line, and up to 300
characters once it's trimmed. An emoji or a letter with its accents counts as one. It shows in the
opened essay, on Essays, on Grades and in the spreadsheet, but never in a turn or a pack. Opening a
file brings that file's comments, even older ones.

- It's proved that saving a comment changes nothing else, that it's refused exactly when it's too
  long, which changes nothing, and that a blank one removes it. Once its addresses are cut, it gains
  no word, and loses only those that match a name.
- It's proved that short of opening a file, no other change moves, adds or removes a comment, and a
  later cut takes only words that match. It's also proved that each row of grades has its own
  essay's.
- The rest is only tested, including the trimming and counting, that comments last through a reload
  and a file, and that they change no grade or pair. So is that the spreadsheet puts a ' before a
  comment such as "=B2" or "3-4", and begins with a byte-order mark, for Excel, if one goes beyond
  ASCII.

### Bringing in a file adds exactly its tutor's picks, once

- It's proved that dealing makes a pack's pairs passes, and changes no other answer and no turn. The
  pack has as many pairs as were asked for unless none is left, holds only their essays, and agrees
  with the round on which is A and which is B.
- It's proved that marking records a choice only for the pair on show, and corrects only the latest.
  Opening a pack again changes nothing, and nor does anything once it's handed in, when it has no
  essays.
- It's proved that answers are taken exactly when their pack is out and they don't outnumber its
  pairs. Each pair then goes to the side that was chosen, or is a pass. Other answers, tutors, known
  grades, what's set aside and the pair on show stay as they were, and so do the essays unless a
  name was reported. A refusal changes nothing.
- It's proved that no change forgets a pack or puts one out again, and that a file of the open round
  is refused if it would.
- Writing and reading the files is only tested, as are the counts that are shown. That includes
  noticing damage, that a pack has nothing else about the round, that a file of answers has the
  tutor's choices and reports but spells no name, and that files from earlier versions keep their
  meaning.

### An essay gets a grade only when picks connect it to an example

- It's proved that each pick counts once, as a win for the essay that was picked. A pass counts for
  nothing, and nor does a pick about an essay that's set aside.
- It's proved that each essay that isn't set aside has one row. A practice essay has a grade there
  exactly when a chain of picks leads to an example. That grade is on the scale, and an example
  keeps its own.
- Which grade and range it gets is only tested, as are the labels and the spreadsheet. The model is
  a Bayesian Bradley-Terry model, which takes a scale's steps to be equal, holds each example near
  its grade, and starts other essays round the class's fitted level. It's approximate, so tests
  compare it with exact sums. Under it, a *likely range* has at least four chances in five.

### Every estimate is finite, and a doubtful one is marked as uncertain

A grade is uncertain if its essay never lost, never won, has under five comparisons, lies beyond the
compared examples, or has a range of over three tenths of the scale. It "needs close examples" until
it has met one on each side, at most two bands apart. One with its very grade counts for both sides.

Every grade is uncertain while the picks *look like guesses*, and Grades says so, though no grade or
pair changes. That takes at least 20 picks, and odds of over three to one for coins against careful
tutors, who pick an essay that's a fifth of the scale better at least 88% of the time. The odds that
it takes double for each 50 picks that a round is short of 240, or of ten for each compared practice
essay if that's more.

- It's proved that for any picks, fitting ends without an error and gives finite numbers. That's
  because it caps them, so it's only tested that extreme picks give modest estimates.
- It's proved that an essay which never lost or never won is marked, in its row and in its note for
  the spreadsheet. So is every estimate while the warning is raised, with that as its first reason,
  and otherwise none has that reason. An estimate with no doubt has met a close example on each
  side.
- The rest is only tested, on simulated classes. An *ordinary class* has 24 essays round 6.0,
  examples at 4.0, 5.0, 6.5 and 8.0, and four tutors who are right 73% of the time over half a band.
  After 240 picks, 85% of its grades must be settled and 90% within half a band. At most 5 of 40
  such rounds may have the warning, and at least 28 of 40 rounds of coin tosses must.
- With careful tutors, at most one grade in five may be settled with a range that misses the truth,
  even with distant examples, a late group or packs, on any scale. Ranges must hold four times in
  five with four spread examples, or with one or two within two and a half bands of the class's
  average.

### Pairs go where there's most to learn, and disputes aren't flukes

It's proved that two examples are never dealt as a pair. The rest is only tested.

- A turn first gives essays their first grades. Then each meets the close examples round its grade
  twice, and then come close rivals, above all where little is known. Turns don't allow for other
  tutors' packs.
- A pack is chosen as if the pairs that are out had been picked. It connects essays that no pack
  would, and then those that only another would, in case that's lost. Each essay then meets the
  close examples round its whole range once, and then come close rivals, of which examples get their
  share.
- An essay *rests* once its last two pairs were passed. It then waits between pairs until half as
  many have been dealt as there are essays in play, unless the tutor has no other left. One pick
  ends its rests. Pairs that are out don't count as passes here, and those that end a pack count as
  one.
- An essay *divides the tutors* if one picks it more than another does, by 2.4 standard errors,
  allowing for its rivals. If more than three have judged it, they must also differ as a group. If
  three to twenty tutors share one taste, that happens to under 5% of essays.

## Limits

Those that a school is most likely to meet come first. The figures are averages over simulated
classes, and a whole class can be out together. The page hasn't been tried on real tutors, or
outside Chromium.

**Grades and disputes**

- Grades need close examples. With only a 3.0 and an 8.0, a class round 7.0 comes out about a band
  low, and its ranges hold half of the time. With one example three bands below a varied class, they
  hold 75% of the time. Nearly all such grades are marked as uncertain.
- Disputes needs many picks. In an ordinary class, an essay that two of four tutors put two bands
  higher than the other two did was pointed out in 26 of 100 rounds at 240 picks, and 91 at 480.
  With eight or twelve tutors, even four bands was almost never found at 240 picks, and usually was
  at 480.
- Ranges fall short if tutors never slip, and more picks make it worse. They held 97% of the time
  after 240 picks, 70% after 480 and 54% after 1,200, when most of those grades were shown as
  settled.
- Guesswork can go without the warning, and its ranges fall short. Coins raised it in 42% of rounds
  at 60 picks, 88% at 120 and 97% at 240, and a larger class needs more. It can miss one guesser
  among careful tutors. Wrongly graded examples can raise it, and tutors who were right 62% of the
  time did in up to 11% of rounds.
- A new example moves grades before anyone has compared it. Adding a 1.0 and a 2.0 to an ordinary
  class changed about one in twenty.

**Slips and refusals**

- After a click on **A is stronger**, pressing Space picks A for the next pair too. A double click
  on **Change it to B** changes it back to A.
- Beginners who write the same words, apart from names, case and punctuation, can't both be graded.
  The refused student's name isn't learned either. But an essay with one word changed counts as new.
- A file counts as the open round's if its first essay and the start of its code names match. So
  another class's can be refused as "an older copy", until you start a new round.

**Names that show**

- It can't know a nickname, a misspelling or a form such as "Annas", so check the preview. It
  doesn't search the task, and it trusts a tick, even if that example is later made a practice
  essay. A code name may match a student's by chance.
- A name that's an everyday word can show, as in "my name is will" or a classmate's "Rose is nice".
  So can one Chinese character, as in "王老师". The comment "Rose argues well" stays even on Rose's own
  essay. A report cuts it, but a later comment or an earlier file can bring it back.
- A heading can keep a name that wasn't typed. "Student: Katya de Souza." stays whole, "Name: Katya
  Petrova class 3B." keeps "Petrova", and a name on the line after "Name: █" stays.
- A name of one letter or one Hangul syllable, such as Ý or 솔, can't be cut even by a report. A name
  isn't found if it's split by a long dash, or as in "Xiao- ming". A comment keeps an address whose
  whole mailbox or host is in a script such as Chinese.
- A saved round isn't cut again when it's opened, so a name that older rules missed needs a report.

**Words that are lost for good**

- A name takes ordinary words with it, even from earlier essays, which the preview doesn't show.
  William Tan's class loses "tan", and Tom Green's loses the "Green" of "the Green Party". In their
  own essays, Wei He loses "He", Nguyễn Văn Thế "The", Kim So-young "so young" and 王小明 each 小.
- Joined words can match too, so M. Y. Lee loses "My", Yuki Doi loses "Do I", and T. V. Rao's class
  loses "TV". In other languages, 이유진 takes 이유, علي takes على, and けん takes part of しけん.
- A heading can take an essay's words with it. "Name: Jon. Cars are bad" becomes "Name: █", since it
  has no final stop, and a dialogue's "Student: OK." is taken for a name too.
- Each word of a report goes by its own case, so reporting "So-young" cuts every "young" so far. A
  report in a pack counts only that pack's essays, but later cuts the whole round without saying so.

**Packs and files**

- Fewer, larger packs cost some accuracy. In an ordinary class, three packs of 20 each put about 94%
  of grades within half a band, and one of 60 each about 91%. The tests ask for 90% and 82%.
- A second browser starts a pack from its first pair. A pack that's out keeps a name that the round
  has since cut, and a lost one's pairs stay passes and are still counted as out. A pack's own skips
  can't allow for what its tutor has read elsewhere.
- Two copies of a round can't be joined. They can deal a tutor the same pair, and one can refuse the
  other's file as older, though it has more picks. A file that's opened elsewhere, or after a new
  round, knows only the pairs and packs from before it was saved.
- Whoever holds a saved round or a file of answers could test a guess at a name against its hashes,
  or at the name that was cut from an essay. A file's checksum notices damage, but not forgery.
- The round and any open packs share about 5 MB, and the page says so if it can't save.

**Speed**

With 200 essays of 300 words and 2,000 picks, a pick took 0.15 to 0.25 seconds in Chromium, and
about twice that with essays in Cyrillic. Dealing a pack of 100 took about a second.

## Where things are

    stet prove --thorough
    stet test --thorough --scripts    # some tests need Chromium
    stet release                      # writes the site to site/dist

In site/src, app.stet is the page, and the files beside it hold its state. screens/ and parts/ draw
it, and sample/ is the sample class. rules/ has no vars or views:

| Subject | Files in rules/ |
|-|-|
| A round, and every change to one | round.stet, with a part for each subject in round/ |
| Turns and packs | turns, packs, marking, sides, page_files |
| Choosing pairs | offers, matchmaker for turns, packer for packs, readings, rests |
| Cutting names | anonymous, names, headings, addresses, everyday, words, gaps, clean |
| Telling essays apart | same_essay |
| Grades | evidence, links, model, prior, cholesky, guessing, brackets, grades, scale |
| What's shown of them | findings, standings, disagreement, code_names |

pairs.stet has the basic terms. A tutor makes a `Choice` of side, the round keeps it as an `Answer`,
and one that counts is a `Pick`. A file of answers is a `Reply`. Saved files depend on hash.stet and
sides.stet, so their results must never change.

Tests are beside their code. They share small rounds in rules/helpers.tests, simulated classes in
rules/classes.tests, and the page's steps in steps.tests.

The page uses Stet's look, data table, dialogs, menus, toasts, shortcuts, uploads, avatars and
icons. It leaves out tabs, since its screens are links that Back and a reload should follow, and
tooltips, since explanations are written on the screen. Its two drawings are its own, as Stet has no
charts.
