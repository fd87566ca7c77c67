# Reviews

The bugs below have been fixed, and the questions are settled as README.md has them.

## 2027-01-08, after "Give the landing its own flooring"

I found one small bug. Each input below starts from the untouched example, on the 1/16" tape.

### What I tried

All of it was on the built page, in Chromium.

- About 1,900 random jobs, straight and turned, on every tape and in mixed units, against a brute-force model of README.md's rules. The cards, the recommendation, the limits and the deck's length agreed. The stair that's built from the printed notches and deck always added up, with steps within a mark. A third of the jobs were also reloaded, and looked the same.
- About 3,000 random clicks, edits and slider moves, after which the landing's slider always matched the stair.
- Odd ways to write a length, links with impossible choices, full storage, 160 steps, a phone's width, and a real PDF of a turn from dark mode.

### Bug: the landing's flooring changes the foot of a lower stringer that's cut the same

The ticket says that the lower stringer is cut as before, and that the foot that's held to the limit is that of the stringer as it's cut. The errors that I saw were under 1/16", but they change the verdict both ways.

**A stair that breaks a limit is recommended.** Turn left, height 98 1/4, floor space 98, side opening 120, Max step depth 10, Min foot length 11 1/4, landing flooring 10 mm.

- Right answer: 15 steps with the landing at step 8 have a lower foot of 11 3/16", and break "Min foot length", 1/16" under. The page says just that with a flooring of 3/8, and gives the same foot with the field blank. All three have the same edge marks, notch heights and runs on the lower stringer.
- The page: gives that foot as 11 1/4", and recommends the stair.

**A stair that fits is refused.** Turn left, height 103 7/8, Min step height 6 3/4, Max step depth 11 1/8, Min foot length 10 15/16, landing flooring 10 mm.

- Right answer: 15 steps, 11 1/8" deep, with the landing at step 7. That's recommended with a flooring of 3/8, where the lower foot is 10 15/16", and 10 mm leaves that stringer's cuts as they are.
- The page: says "No stair fits", and shows 15 steps at the least depth. At 11 1/8" deep, it gives that foot as 10 7/8".

### For the owner to decide

README.md names each of these, so I haven't counted them as bugs.

1. **There can be less wood under the first tread than "Min throat".** With Turn left, 3" treads, landing flooring 0 and an upper floor depth of 12, the recommended stair shows a throat of 5 5/16" against a limit of 5". Its upper stringer is 4" deep under its first tread, and the drawing's throat line runs off the wood. A straight stair with 6" treads, no flooring below and an upper floor depth of 14 is recommended with 1 9/16" there. Should that break a limit, or get a warning?
2. **The treads often move, though the ticket says that they stay.** With Turn left, height 102 3/4 and landing flooring 18 mm, all five of the lower stringer's notches are 1/16" higher than with the field blank. That keeps the steps within a mark, as SPEC.md asks, and only the working mentions it. It could spoil a stringer that's already cut. Treads moved in 108 of 256 ordinary jobs whose flooring was between marks. Which rule should give way?
3. **Keeping the deck and the notches on marks can give "No stair fits".** With Turn left, height 108 1/4, floor space 10', Min step height 7 1/2 and Max step depth 10, 14 steps of exactly 7 3/4" are recommended. A landing flooring of 18 mm puts them over the maximum. So do 23/32" treads on a straight stair of that height.
4. **A stringer that barely meets the upper floor gets no warning.** With an upper floor depth of 7 13/16, it has 1/16" of that floor's edge to bear on. The instructions give the figure, but don't mention a hanger board.
5. **A link with a changed digit opens as another job,** with no warning.
6. **An absurd job can freeze the page.** It took 24 s with the 1 mm tape, a turn, an 8 m rise, 30 m spaces and openings, step limits of 50 to 1000, no flooring on the floors, landing flooring 18.5 and Min headroom 7751. The example's rise with step limits of 2" to 39" took 0.3 s.

## 2027-01-08, a second look

I found two small bugs, both under one mark. The second is akin to the foot's bug above. Each input starts from the untouched example, on the 1/16" tape unless it says otherwise.

### What I tried

All of it was on the released page, in Chromium. The first review held the page to README.md's rules, so I also held it to the stringer that the printed marks give.

- About 2,300 ordinary turns, comparing the deck with the upper stringer as cut, and the throats of stringers that are cut alike. That found both bugs.
- About 4,500 random jobs, redoing every sum in the working from its printed figures. None was out by more than a mark. Of 6,400 stringers cut by their edge marks, the worst had a notch 1.02 marks out, and the rest were within one.
- About 9,400 jobs with extreme lengths, of which 3,000 were accepted, with no crash. A 20' turn with loose limits took 0.6 s at a quarter of the machine's speed.
- Several tabs at once, including a frozen one, one brought back by Back, and an edit while a link's question was open. They kept in step. Through about 900 random clicks, edits and changes of tape, the sliders, figures and drawings matched a freshly loaded tab.
- Undo, an input method, odd characters and extra parameters in links, an older saved job, and storage that's denied.
- Real PDFs of 33 steps on Letter, landscape and A5, where no mark was lost at a page break.

### Bug 1: the deck can stop short of the back of the upper stringer's foot

The ticket says that the deck must reach it, README.md calls that proved, and the working says that "all of it is on the deck". It didn't in 73 of 358 recommended turns whose upper notches were evenly spaced, so that the board's pitch is in no doubt.

**On the 1/8" tape.** Turn left, height 104 7/8, landing flooring 0. Fifteen steps are recommended, 11" deep, with the landing at step 7.

- Right answer: a deck that's 49 1/8" long. The upper stringer's first notch is 6 1/8", and every one after it rises 7". So its foot is (11 1/4 × √(7² + 11²) − 6 1/8 × 11) ÷ 7 = 11.33", and ends 49.08" from the deck's far end.
- The page: gives 49", which is 5/64" short.

**With tread stock.** Turn left, height 108 13/16. Sixteen steps are recommended, 11 3/8" deep, with the landing at step 7.

- Right answer: 48 3/16". The first notch is 6 7/8" and the rest rise 6 13/16", so the foot is 10.42", and ends at 48.17".
- The page: gives 48 1/8".

### Bug 2: the landing's flooring changes the throat of a lower stringer that's cut the same

The ticket says that the lower stringer is cut as before. In each pair below, the deck's height and both stringers' edge marks, notch heights and runs are the same, but the verdict on "Min throat" isn't. README.md warns of this only for the foot.

**A stair that breaks a limit is recommended.** Turn left, height 96 1/16, side opening 120, Min step depth 11 1/8, Min throat 5 3/8, landing flooring 12 mm.

- Right answer: "No stair fits". Fourteen steps, 11 1/8" deep, with the landing at step 7, have a lower throat of 5 5/16", which is 1/16" under. The page says just that with a flooring of 1/2, or with the field blank.
- The page: gives that throat as 5 3/8", and recommends the stair.

**A stair that fits is refused.** Turn left, height 102 7/8, Min step height 6 3/4, Min step depth 11 1/4, Min throat 5 3/8, landing flooring 10 mm.

- Right answer: 15 steps, 11 1/4" deep, with the landing at step 6. Every notch of the lower stringer rises 6 7/8", which leaves 5.38" of wood. That stair is recommended with a flooring of 3/8.
- The page: gives the lower throat as 5 5/16", and says "No stair fits".

### For the owner to decide

The six questions above are still open, and I have one more.

7. **A link can't be looked at without giving up one's own job.** The page asks first, but "Replace them" also replaces the job in every other open tab, and nothing brings it back unless its link was copied beforehand. Should there be a way back?
