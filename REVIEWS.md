# Reviews

## 2027-01-08, at da7ebe5

I drove the built page in Chromium, at desktop and phone sizes, and played simulated classes through
the rules. These held:

- A random session of 105 pairs, in turns and in packs on a second browser, with reloads, corrections
  and tutors who left and came back. No pair came twice, and the spreadsheet's wins, losses and
  comments matched my own tally.
- Files of answers that were repeated, cut short, empty or in the wrong place. Keys pressed behind
  dialogs, double clicks on a pick, full storage, and a second page of Grades that empties.
- Names in Turkish, Greek, Arabic, Hindi and Chinese, and comments that look like formulas.
- 200 essays with 2,000 picks, where no step took a second.

"The small class" is the one in TICKET.md.

### Bugs, worst first

**1. With one weak example and one strong one, a class near either gets wrong grades, most of them
with no mark of doubt.**

- Input: bands 1 to 9, two examples, and 24 essays whose true grades are spread round 7.0 with a
  standard deviation of half a band. Four tutors follow the model, and make 240 picks on the pairs
  that they're dealt. Each row below is forty such rounds, so 960 grades.
- Right answer: ranges that hold the true grade about four times in five, or grades marked as
  uncertain. SPEC.md asks for "likely grades with uncertainty", and these tutors are careful. To
  keep ranges from falling short, README.md advises "both a weak example and a strong one".
- What it did:

  | Examples | Tutors right over half a band | Ranges that held | Grades not marked | Of those, a band or more too low |
  |-|-|-|-|-|
  | 3.0 and 8.0 | 73% | 67% | 549 | 342 |
  | 3.0 and 8.0 | 88% | 55% | 890 | 594 |
  | 4.0 and 8.0 | 88% | 71% | 924 | 389 |
  | 4.0, 5.0, 6.5 and 8.0, for comparison | 88% | 96% | 914 | 27 |

  With 3.0 and 8.0, the average grade was a whole band too low. A class round 5.0, with 4.0 and 8.0,
  is graded too high in the same way. I also played the third row on the page. In one round, an essay
  whose true grade was 6.5 got "4.5", with a range of "4.0 to 5.5" and no note.

**2. Words that aren't in anyone's name are cut from essays, for good.**

| Input | What it kept |
|-|-|
| M. Y. Lee's "My town is big. My car is red." | "█ town is big. █ car is red." |
| A. T. Kumar's "At school I am good at maths." | "█ school I am good at maths." |
| Ana Ruiz's "I watch TV every day.", once T. V. Rao's essay is added | "I watch █ every day." |
| Yuki Doi's "Do I need a car? No." | "█ need a car? No." |

- Right answer: each is unchanged. README.md's rules cut a name's words, runs of them, and a name
  that's split in two. "My", "At" and "TV" are none of those, and nobody would read "Do I" as Doi.
  Tutors then judge an essay with holes in it, and the bars hint at whose it is.

**3. A file of a different round is refused as "an older copy of this round".**

- Input: in a fresh browser, click **Essays** at the top, enter the small class, and save it to a
  file. In a second fresh browser, click **Essays**, and add the same first example, "Cars are bad.",
  and then Li Wei's "Trams are quiet." Open the file there.
- Right answer: it asks whether to replace the round, and opens the file. The two classes only have
  an example in common, as a school's classes often would.
- What it did: "That’s an older copy of this round. It would bring back pairs or names, or forget a
  pack." Starting a new round first gets past it. The two classes also get the same code names,
  from Amber Heron on.

### For the owner to decide

These follow README.md's rules or limits. I tried each, and each could hurt someone.

1. **A heading can take an essay's words with it.** "Name: Jon. Cars are bad and I do not like them"
   is added as just "Name: █". In a dialogue, "Student: The bus did not come" and "Student: OK." each
   become "Student: █". The preview shows it, but nothing warns.
2. **A heading can keep a name that wasn't typed.** "Student: Katya de Souza." stays whole, and
   "Name: Katya Petrova class 3B." keeps "Petrova".
3. **A name of one letter or one Hangul syllable can't be cut at all.** Nguyễn Như Ý's "My name is Ý."
   and 김 솔's "저는 솔입니다." stay. Reporting either says "No essay has that name."
4. **A name that's an everyday word shows.** With Rose White in the class, a classmate's "Rose is
   nice. I agree with rose white." stays. So does the comment "Rose argues well." on her own essay.
   If it's reported, opening an earlier file brings it back.
5. **Comments aren't kept as typed,** as TICKET.md asks, since names are cut from them. Yet an address
   such as rwhite@school.example stays in one, and a name stays in the task.
6. **A report in a pack cuts more than its dialog says.** Reporting "will" said "1 essay". Bringing
   the file in also turned another into "Cars █ vanish and we █ walk.", and didn't say so.
7. **A pack that's out keeps a name that the round has since cut,** and starts from its first pair
   again in a second browser.
8. **A tutor can meet a pair again** if an earlier file is opened after starting a new round. An
   essay that's pasted again with a word changed is taken as a new one.
9. **A short round of guesses can go without the warning.** With 120 coin tosses, 16 of 40 rounds had
   none. Of the 119 grades that weren't marked as uncertain, 82 were a band or more out.
