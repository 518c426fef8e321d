# Reviews

Some of these findings have since been fixed, and the rest stand.

- From the first review: bug 1, and the e-mail address in the owner's item 5. Such a class's grades
  are still low, but they're marked as uncertain.
- From the second: bugs 1, 2, 4 and 5, and the owner's item 1.

## 2027-01-08, at da7ebe5

I drove the built page in Chromium, at desktop and phone sizes, and played simulated classes through
the rules. These held:

- A random session of 105 pairs, in turns and in packs on a second browser, with reloads, corrections
  and tutors who left and came back. No pair came twice, and the spreadsheet's wins, losses and
  comments matched my own tally.
- Files of answers that were repeated, cut short, empty or in the wrong place. Keys pressed behind
  dialogs, double clicks on a pick, full storage, and a second page of Grades that empties.
- Names in Turkish, Greek, Arabic, Hindi and Chinese, and comments that look like formulas.
- 200 essays with 2,000 picks, where no step took a second.

"The small class" is the one in TICKET.md.

### Bugs, worst first

**1. With one weak example and one strong one, a class near either gets wrong grades, most of them
with no mark of doubt.**

- Input: bands 1 to 9, two examples, and 24 essays whose true grades are spread round 7.0 with a
  standard deviation of half a band. Four tutors follow the model, and make 240 picks on the pairs
  that they're dealt. Each row below is forty such rounds, so 960 grades.
- Right answer: ranges that hold the true grade about four times in five, or grades marked as
  uncertain. SPEC.md asks for "likely grades with uncertainty", and these tutors are careful. To
  keep ranges from falling short, README.md advises "both a weak example and a strong one".
- What it did:

  | Examples | Tutors right over half a band | Ranges that held | Grades not marked | Of those, a band or more too low |
  |-|-|-|-|-|
  | 3.0 and 8.0 | 73% | 67% | 549 | 342 |
  | 3.0 and 8.0 | 88% | 55% | 890 | 594 |
  | 4.0 and 8.0 | 88% | 71% | 924 | 389 |
  | 4.0, 5.0, 6.5 and 8.0, for comparison | 88% | 96% | 914 | 27 |

  With 3.0 and 8.0, the average grade was a whole band too low. A class round 5.0, with 4.0 and 8.0,
  is graded too high in the same way. I also played the third row on the page. In one round, an essay
  whose true grade was 6.5 got "4.5", with a range of "4.0 to 5.5" and no note.

**2. Words that aren't in anyone's name are cut from essays, for good.**

| Input | What it kept |
|-|-|
| M. Y. Lee's "My town is big. My car is red." | "█ town is big. █ car is red." |
| A. T. Kumar's "At school I am good at maths." | "█ school I am good at maths." |
| Ana Ruiz's "I watch TV every day.", once T. V. Rao's essay is added | "I watch █ every day." |
| Yuki Doi's "Do I need a car? No." | "█ need a car? No." |

- Right answer: each is unchanged. README.md's rules cut a name's words, runs of them, and a name
  that's split in two. "My", "At" and "TV" are none of those, and nobody would read "Do I" as Doi.
  Tutors then judge an essay with holes in it, and the bars hint at whose it is.

**3. A file of a different round is refused as "an older copy of this round".**

- Input: in a fresh browser, click **Essays** at the top, enter the small class, and save it to a
  file. In a second fresh browser, click **Essays**, and add the same first example, "Cars are bad.",
  and then Li Wei's "Trams are quiet." Open the file there.
- Right answer: it asks whether to replace the round, and opens the file. The two classes only have
  an example in common, as a school's classes often would.
- What it did: "That’s an older copy of this round. It would bring back pairs or names, or forget a
  pack." Starting a new round first gets past it. The two classes also get the same code names,
  from Amber Heron on.

### For the owner to decide

These follow README.md's rules or limits. I tried each, and each could hurt someone.

1. **A heading can take an essay's words with it.** "Name: Jon. Cars are bad and I do not like them"
   is added as just "Name: █". In a dialogue, "Student: The bus did not come" and "Student: OK." each
   become "Student: █". The preview shows it, but nothing warns.
2. **A heading can keep a name that wasn't typed.** "Student: Katya de Souza." stays whole, and
   "Name: Katya Petrova class 3B." keeps "Petrova".
3. **A name of one letter or one Hangul syllable can't be cut at all.** Nguyễn Như Ý's "My name is Ý."
   and 김 솔's "저는 솔입니다." stay. Reporting either says "No essay has that name."
4. **A name that's an everyday word shows.** With Rose White in the class, a classmate's "Rose is
   nice. I agree with rose white." stays. So does the comment "Rose argues well." on her own essay.
   If it's reported, opening an earlier file brings it back.
5. **Comments aren't kept as typed,** as TICKET.md asks, since names are cut from them. Yet an address
   such as rwhite@school.example stays in one, and a name stays in the task.
6. **A report in a pack cuts more than its dialog says.** Reporting "will" said "1 essay". Bringing
   the file in also turned another into "Cars █ vanish and we █ walk.", and didn't say so.
7. **A pack that's out keeps a name that the round has since cut,** and starts from its first pair
   again in a second browser.
8. **A tutor can meet a pair again** if an earlier file is opened after starting a new round. An
   essay that's pasted again with a word changed is taken as a new one.
9. **A short round of guesses can go without the warning.** With 120 coin tosses, 16 of 40 rounds had
   none. Of the 119 grades that weren't marked as uncertain, 82 were a band or more out.

## 2027-01-08, second review, at 9c5c07b

The code hasn't changed since the review above, so its findings stand and aren't repeated. I drove
the built page in Chromium with real keys and clicks, and played simulated classes through the rules.
These held:

- Ranges on the CEFR scale and in marks out of 30, with one tutor, with 5 or 100 essays, with one
  pack of 100 for each tutor, and with examples that are added partway through.
- Two tabs answering one turn, and a browser that's killed or quit mid-turn.
- Keys with the Round menu open or with Ctrl or Shift held, double clicks on a dialog's buttons,
  odd URLs, sorting Grades, examples at both ends of a scale, and tutors with look-alike names.
- Names that are typed with ł, ø, đ or ß and written without, or in ligatures or full-width letters.
- Pasting in 200 long essays in English, 50 in Japanese and 30 in Thai. None took a second.

### Bugs, worst first

**1. A weaker or stronger group that's added partway through gets wrong grades, shown as settled.**

- Input: bands 1 to 9, with examples at 4.0, 5.0, 6.5 and 8.0, and eight essays each whose true grades
  are 6.5, 7.0 and 7.5. Four tutors take turns, and always pick the better essay, or A in a tie. After
  240 picks, add four essays each at 4.0, 4.5 and 5.0, and make 60 more picks.
- Right answer: ranges that hold the true grade about four times in five, or grades marked as
  uncertain. The tutors make no mistake, and the examples cover the class. With all 36 essays there
  from the start, 300 picks put those twelve within half a band, and every range held.
- What it did: Compare said "36 settled, 0 uncertain", which tells the tutors that they can stop.
  Seven of the twelve were a band or more too high, and six ranges missed. Two essays at 5.0 got
  "6.5", with a range of "6.0 to 7.0" and no note. It was much the same at 80 picks past the 240, and
  had come right at 120.
- It's the same with tutors who follow the model. Here the first 24 essays are spread round one grade
  and the late 12 round another, each with a standard deviation of half a band. Each row is forty
  rounds, so 480 late grades.

  | First, late | Tutors right over half a band | Picks after the 240 | Ranges that held | Grades not marked | Of those, a band or more out |
  |-|-|-|-|-|-|
  | 7.0, 4.5 | 88% | 60 | 38% | 409 | 298 |
  | 5.0, 7.5 | 88% | 60 | 30% | 440 | 351 |
  | 7.0, 4.5 | 73% | 60 | 17% | 176 | 157 |
  | 7.0, 4.5 | 73% | 120 | 65% | 336 | 168 |
  | 7.0, 4.5, all there from the start | 88% | 60 | 95% | 432 | 12 |

**2. Undo and redo bring back every student's name, in the order of the essays.**

- Input: on Essays, type the name and add an essay for Ana Ruiz, then Pablo Diaz, then Zofia Nowak.
  The form is now empty. Without leaving that screen, press Ctrl+Z eight times, and then Ctrl+Shift+Z
  eight times.
- Right answer: no name shows. SPEC.md says that no tutor sees one, README.md says that it "isn't
  kept" and that "the page can't tell you later whose essay it was", and tutors share the device.
- What it did: **Student’s name** read "Ana RuizAna RuizPablo DiazPablo DiazZofia NowakZofia Nowak".
  The cards below are in that order, so it tells whose each essay is. With 24 essays, it gave all 24
  names. An essay that was typed rather than pasted came back uncut too. So did "Pablo argues well."
  in **Comment**, after it was saved as "█ argues well." Leaving Essays and returning ended it.

**3. Common Korean names cut ordinary words from the whole class, for good.**

- Input: add Ana Ruiz's "그 이유는 간단하다. 나는 학생이다. 친구와 같이 서울에 갔다." Then add any
  essays by 이유진, 이다은 and 이서연.
- Right answer: Ana's essay is unchanged, since it names nobody. 이유 is "reason", 이다 is "to be", and
  같이 서울 is two words, "together" and "Seoul". Nobody is called by a family name and half of a given
  name, and README.md's rules spare such scraps in kana and Thai.
- What it did: it became "그 █는 간단하다. 나는 학생█. 친구와 같█울에 갔다." The preview only shows the
  essay that's being added, so nothing warned of it.

**4. A name that's split in two shows, unless a plain space, hyphen or apostrophe splits it.**

- Input: Xiaoming Wang's "My name is Xiao Ming.", where what's between Xiao and Ming is a no-break
  space, two spaces, a line break or a no-break hyphen (U+2011). Pasted text often has those.
- Right answer: "My name is █.", as with one plain space. It's README.md's own example, and the first
  two look just like it on the page.
- What it did: in all four, Ines's turn showed the whole name.

**5. A different essay is refused as "already in the round" if only its numbers or accents differ.**

- Input: Ana Ruiz's "I am 12 years old. I have 2 brothers.", and then Pablo Diaz's "I am 15 years old.
  I have 3 brothers." Or "J'ai mangé à l'école. Où est le café?", and then the same without accents.
- Right answer: both are taken. README.md says that essays read alike if they have "the same letters
  and digits", and these don't.
- What it did: "This essay is already in the round." Pablo gets no code name, and so no grade.

### For the owner to decide

I tried each of these, and each could hurt someone.

1. **Passing on an essay that has no grade yet brings it straight back.** Two tutors passed on one
   off-topic essay in a round of 13, and it was in 23 pairs running. A turn shows no code name, so
   they have to find it by its text to set it aside.
2. **Beginners who write the same words can't both be graded.** After Ana's "My name is Ana. I like
   cats.", Pablo's "My name is Pablo. I like cats." is refused. His name isn't learned either, so a
   classmate's "I sit next to Pablo Diaz." stays. "I live in Leeds. It's big." is refused after "i live
   in leeds its big", though tutors would grade them differently.
3. **With many tutors, an essay that splits them is seldom pointed out.** Half the tutors put one
   essay four bands above where the rest did. With 24 essays and 240 picks, it was found in 39 of 40
   rounds with four tutors, 10 with eight and 1 with twelve. With 480 picks, it nearly always was.
4. **Ranges fall short if tutors almost never disagree,** and more picks make it worse. With 24 essays
   and four spread examples, they held 94% of the time after 240 picks, 69% after 480 and 55% after
   1,200. Few grades were a whole band out. Tutors who are right 95% of the time over half a band
   stayed above 80%.
5. **An example moves grades before anyone has compared it.** Adding two, at 1.0 and 2.0, to a marked
   class round 6.0 changed 135 of 960 grades, with no new pick.
6. **A name can take a language's commonest words.** Nguyễn Văn Thế's own essay loses each "The", and
   Wei He's each "He". With علي in the class, a classmate loses على ("on"). With たなか けん, a
   classmate's しけん ("exam") becomes "し█".
7. **A heading can look cut when it isn't.** "Name:" with "Katya Petrova" on the next line becomes
   "Name: █", and the name stays under it if it wasn't the one typed.
8. **Two slips change a pick quietly.** After a click on **A is stronger**, pressing Space to scroll
   the next pair picks A for it. A double click on **Change it to B** changes it back to A.
9. **Two copies of a round deal a tutor the same pair.** Ines began a turn on each of two devices
   that had the same file, and got the same first pair. One's file was then refused by the other as
   "an older copy", though it had more picks.
