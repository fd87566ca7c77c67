# Stairs That Fit

A calculator for a stair that's straight, or makes a quarter turn at a landing. It runs in the browser, with no server.

1. Pick your tape and the stair's shape, and type over the example: the height between floors, the space, the materials and your limits. A length can be written as `105 1/2`, `8' 9.5"`, `2650 mm` or `2.65 m` on any tape.
2. Pick a step count. Each one says that it fits, or names the limits that it breaks and by how much.
3. Check the side view, where the tightest headroom is marked. A slider changes the step depth. A turn also has a plan, and a slider that moves its landing.
4. Follow the working, and lay out each stringer from its cumulative marks. You can print them, or send a link. The browser remembers the job.

It's written in Stet, whose pages are experimental. It has been tried only in Chromium.

    stet run --watch                  # serves the page
    stet prove --thorough             # proves the claims
    stet test --thorough --scripts    # runs the tests
    stet release                      # writes the site to site/dist

## The rules that it keeps

### Proved

The proofs cover the figures that the page works out. How it then writes and draws them is only tested, and so are the amounts that it shows as over, under or to spare.

A "mark" is the smallest one on your tape, and "exact" means to 25 nanometers. The deck is the platform under a landing's flooring. A stringer's throat is the wood behind a notch, and its foot is the level cut that it stands on. Its rises are the heights that are marked on it, from each tick to the next.

| What's proved | Where the proof stops |
|-|-|
| The shape and the lengths that you enter are the ones that are used, and the rise allows for the flooring above and below. Headroom goes unchecked only if the opening is blank. A landing is taken to be tread stock only if its flooring is blank. | Reading a length from its text is only tested. So is that a good form is accepted, and that changing the tape keeps your lengths. |
| If you cut each notch and build any deck to its height, the finished steps add up exactly to the rise, and differ by at most one mark. They're the steps that were held to your limits. Each of those heights is on a mark. | The marks along the board's edge and the board's length are only tested. Those marks are rounded, so cutting by them alone can leave a notch up to a mark out. |
| The recommended stair keeps every limit, and any other is listed with just the limits that it breaks. Each step is held to the limits on height. A stair that fits has stringers that stand and aren't cut through. A turn that fits has every step, and its whole landing, inside both spaces. | See the throat and the foot below for how those are measured. |
| With "Landing flooring" blank, a turn has the straight stair's steps. With it filled in, the deck goes to the nearest mark and the treads stay put, unless that would leave two steps more than a mark apart. Even then, no tread moves by more than a mark. | That exception is common if the flooring and a tread differ by part of a mark. Which treads then move, and which mark the deck gets, are only tested. |
| The deck reaches from the landing's far edge to the back of the upper stringer's foot, whichever of its rises the board is pitched for. It ends less than a mark past the longest such foot. Its length is on a mark. | A stringer that can't stand has no foot, so the deck allows for none. The deck's width is only tested. |
| The headroom is exactly the least that there is under the ceiling, measured from the floor, any landing and the whole line of the nosings. | A roof or a flight above isn't checked. |
| A stringer's throat is exactly the wood between the board's back edge and a notch for its tallest rise. | Cutting the foot can leave less than that under the first tread, which gets a note and isn't a limit. |
| A stringer is found to be thin under its first tread just when it stands, isn't cut through, and has a first notch that's lower than "Min throat". | Showing the note is only tested. |
| A stringer is said to stand just when its first notch is above what it stands on, and its front cut ends inside the board. Its foot is exactly what the formula under "What it assumes" gives, and an upper stringer's allows for the landing's flooring. | |
| Two stringers with the same board, depth, first notch and rises have the same throat and foot, and both stand or neither does. Those are what's held to your limits. Each rise but the last is the difference between two notch heights. | That the marks along the edge are spaced for those rises is only tested. |
| Rounding the headroom, the throat or the foot never overstates it, or puts it on the other side of its limit. | |
| Rounding a step height for a card or the table of limits moves it by less than a mark, and never makes a broken limit look kept. | That it's the nearest such mark, where a limit is broken, is only tested. So is putting two of them together as a card's range. |
| A stringer is found to miss the upper floor just when its top level cut is at or under the ceiling, and to barely meet it just when that cut is above the ceiling by less than 1 1/2" (38 mm). | With no ceiling, it isn't checked. Nor is whether a lower stringer meets the deck's edge. |
| No depth on your tape and no landing is missed. A step count that can fit is listed with its most comfortable depth, and then the landing nearest halfway, the lower on a tie. The most comfortable of them all is recommended. A rise that suits a single step is noted. | Only one way of sharing the rise is tried, with the notches and the deck on marks. So "No stair fits" can be shown where another way would just fit. The depth and the landing of a count that doesn't fit are only tested. |
| Whatever choice was saved or sent, the stair that's shown is for the current job, with a depth on its tape and at least two steps in each flight. With no choice, it's the recommended one, if there is one. | |
| The search for stairs always ends, and never crashes. | No proof covers its time or memory. That reading the form, laying out the marks and drawing don't crash is only tested. |

### Only tested

- **Generated jobs** have rises from 100 mm to 8 m, on every tape, and every length varies. They include open risers, flooring that's thicker than the tread, and landing flooring that's blank, on a mark or between two. Straight and turned, their plans, landings, limits, headroom, throats, feet and decks' lengths are compared with a plain model, which takes only the heights of the notches and the deck from the real code. Some of these jobs are also typed into the page and read back.
- **What the page shows** is compared with figures that were worked out apart from it, in inches and in millimeters: the cards, the limits, the headroom, the working and the marks. That includes writing lengths and which way each is rounded. The drawings' scale is tested on one straight job and one turn, whose plan has to mirror when it turns the other way. The drawn throat is compared with the drawn stringer for 60 jobs.
- **The layout** is measured in Chromium at a few sizes. Scrolling the page reaches the last field, "End of floor space" is clear of the steps, "↑ Up" is clear of the plan's lines, the zoom buttons are clear of the drawings, and the lower end's figures and the example's plan can be read on a phone. No length in the working, a card or a warning takes two lines there.
- **The printed sheet** has every mark with none cut off, keeps a stair's warning above its marks, says when a hanger board is needed or little wood is under a first tread, and shows a zoomed drawing whole. A turn's has its plan, its deck and both stringers. This is tested with Chromium's print styles at the width of A4. Where the pages break isn't tested.
- **Saving, links and two tabs** have page tests, and the page is tried with absurd lengths and random use.

### Checked as it runs

The form refuses a length that can't be read or is out of range, a maximum that's under its minimum, and a side opening that's under the stair's width. A link that's cut short or has a damaged name is refused too, and the page says so if its saved job can't be read.

## What it assumes

- A step count includes the last step, onto the upper floor, so there's one tread fewer. The stringer stands on the lower subfloor, and ends against the edge of the upper one, which gets a riser and a nosing like the other steps. A single step has no stringer, so it's mentioned but not drawn.
- The height between floors is from subfloor to subfloor. Floor space and the opening are measured out from the upper floor's edge. The floor that a stair needs ends at its first nosing, so take any room for stepping off it out of the space yourself.
- Headroom is measured plumb from the line of the nosings to the end of the opening. That line runs on from the first nosing to the finished floor, one step depth further out, and only beyond that is headroom measured from the floor. A roof or a flight above isn't checked, and nor are strength, rails or whether the stair is wide enough. The example limits aren't a building code.
- Each count gets the allowed depth on the tape that brings two heights and a depth nearest to 25" (630 mm). Stairs that fit are ranked by that, and by how near a step is to 7" (175 mm). A count that no depth suits is shown with the least one, and with the limits that it breaks there. About one count on each side of the allowed heights is listed too, to show why it fails.
- Notches stay on marks, and the taller steps are spread evenly, but for any mark that a landing's flooring moves. No other way of sharing the rise is tried before "No stair fits". So 14 steps of exactly 7 3/4" break a maximum of 7 3/4" if the treads are 23/32" and the tape is in sixteenths.
- The notch heights govern. The marks along the edge are rounded, which can leave a notch up to a mark out, so the sheet says to trim or shim each one to its height.
- A stringer is judged by its first notch and its rises. Those are its flight's steps after the first, except that a lower stringer's last is the straight stair's step there. The throat is measured for the tallest rise, and whether the stringer stands for a board that's pitched for the shortest, wherever in the flight those come. Both err on the safe side.
- The throat is drawn at the first notch where all of it lies on the cut stringer. If there's no such notch, as with two steps, it isn't drawn.
- The foot is the level cut that stands on the subfloor. For a rise h, it's (stringer width × √(h² + depth²) − first notch height × depth) ÷ h. It's never more than the stringer's whole run. The foot that's shown and held to "Min foot length" is the shortest that any of its rises gives. That limit may be 0, and a saved job or a link that lacks it gets the example's.
- If a stringer can be cut and its first notch is lower than "Min throat", a note says how much wood is left under the first tread. It's by that flight's side view, and in the instruction that cuts the foot. That wood rests on the floor or the deck, so it isn't a limit.
- A stringer that couldn't stand, because its tread is thicker than its first step or its foot runs off the board, has a foot of 0. It also breaks a limit of its own, "Stringer foot". One that's cut right through breaks "Min throat", even if that's 0.
- If the top level cut is level with the ceiling or below it, the stringer misses the upper floor's edge. The page and the sheet then say that it needs a hanger board or a post, by the side view and in the instructions. If the cut is above the ceiling by less than 1 1/2", or 38 mm on the millimeter tape, they say in the same places that it barely meets the edge, and needs the same. Neither is a limit, or changes a recommendation. With no ceiling, the instructions say to check the edge.
- No entry is rounded, even when the tape is changed. One that can't be held exactly, such as 7 1/3, is refused. Clearances are shown rounded down, though not past a limit that they keep. Shortfalls are rounded up, and marks along the board's edge to the nearest mark.
- In the table of marks and the sum of step heights, a length that would need decimal inches is written as "≈" and the nearest mark. The sum counts together the steps that show the same figure, with "≈" if any of them isn't exact. The rest of the working keeps its decimals.
- A step height is written that way on the cards, in the table of limits and in the drawings too. On the cards and in that table, it goes to the next mark out if the nearest would make a broken limit look kept. A kept limit that's between marks can look broken, so go by the margin. Your limits themselves aren't rounded to marks. A card's range has its lower figure first, and if both ends show the same one, it's given once, with "≈" unless both are exact.
- The landing's instructions give its flooring in millimeters if it would need "≈" in inches.
- A length is never split across lines.
- A rise can be from 100 mm to 8 m, a limit on a step from 50 mm to 1 m, a stair's width from 300 mm to 3 m, a landing's flooring up to 80 mm, and any other length up to 30 m.
- A link carries no checksum, so one with a changed digit opens as another job.

### A turn

- It goes left or right as one climbs. The example is straight, and so is a saved job or a link that names no shape. Only a turn has "Landing flooring", "Stair width", "Side space" and "Side opening". The last two run along the lower flight, from the wall on the upper flight's outer side. The side opening can't be less than the width, and is ignored with no ceiling.
- The landing is one of the steps, numbered from the bottom. Each flight has at least two steps, counting its last, so no count under four is listed, though a rise that suits a single step is still noted. The step heights are the straight stair's, in the same order, unless the landing's flooring changes them as below. Both flights have one depth.
- The landing is a square of the stair's width, which starts at the upper flight's first nosing. The lower stringer meets its deck's edge a width from the wall, and the upper one stands on the deck, with the flooring laid round it. So the deck's length is width + riser thickness + nosing + the longest exact foot that any of the upper stringer's rises gives, rounded up to a mark.
- "Landing flooring" is the whole thickness that's laid on the deck, from 0 to 80 mm. Blank means tread stock, and it's blank in the example and in a saved job or a link that lacks it. With tread stock, the deck's top is at that step's notch height. Other flooring moves it by the difference, to the nearest mark. The treads stay where they are, so the upper stringer's notch heights change by as much, and its foot with them. The lower stringer is cut as it would be for tread stock, unless one of its treads has to move as below.
- If that difference isn't a whole number of marks, setting the deck to a mark moves the finished landing by up to half of one. The steps onto it and off it are shown, and held to the limits, as they then are.
- That can leave two steps more than a mark apart, which is never allowed. Only then, one mark is taken from the tallest step and given to the shortest, choosing those nearest the landing, and the working says so. Where they're the landing's own two steps, the deck just goes to its other neighboring mark. Otherwise the treads between them move by a mark, and so does the deck if it's between them.
- A flight's length is its treads' depths, plus riser thickness and nosing. "Floor space" has to hold the upper flight and a width, and "Side space" the lower flight and a width.
- If the ceiling opening ends short of the landing's far edge, headroom is measured under that end, from the upper nosings' line carried down to the landing, and from the landing beyond that. Otherwise it's measured under the end of the side opening, from the lower flight.
- Each stringer is held to the limits on throat and foot by its own first notch, rises and run, and the worse figure counts. Its notch heights are from what it stands on, while step numbers and levels run through the whole stair. The note on a hanger board is about the upper stringer. The lower one's instructions say to check the deck's edge.
- Each count gets the most comfortable depth that suits with some landing, and then the suitable landing that's nearest to half the count, the lower on a tie. If nothing suits, it gets the least depth, and the landing whose shortfalls, as shown, total least, with ties settled likewise. A broken limit that shows no amount, such as "Stringer foot", adds nothing to that total.
- Each flight is drawn from its own side, with the landing, and the tightest headroom is marked on the one that has it. The deck is drawn as a plain box, since its framing isn't designed here. In the plan, a space or an opening that's over twice as long as the stair may run off the picture, and "↑ Up" moves aside from any line that would cross it.
- Moving either slider fixes both the depth and the landing as they're shown, until a card is picked. They're saved and linked, with the shape. A landing that the count can't have is passed over.

## The code

It's in site/src. The rules have no vars or views: `tape`, `entries`, `steps`, `stair`, `flight`, `limits`, `landings`, `plan`, `choice`, `stringer` and `wording` have the claims, and `reading`, `job` and `field` have the rest. Their lemmas are mostly in site/src/proofs. `session` holds the state, and the other files are views.

`clearances` says what enough headroom and wood mean, for the claims, and model.tests is the tests' plain model. Both repeat the rules on purpose, so don't have them share code with what they check.

The page uses Stet's look, data tables, zoomable pictures, dialog, toasts and icons. The step counts are buttons and not a data table or tabs, since they're choices to compare side by side, and none is selected once the depth has been set by hand. Hints are under their fields and not in tooltips, so that they can be read on a phone.
