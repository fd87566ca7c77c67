# Stairs That Fit

This page helps a carpenter lay out a stair that's straight, or makes a quarter turn at a landing. You give it the height between two floors, the room that you have and your own limits. It tells you which step counts fit, draws the stair, and gives the marks for cutting the stringer, which is the notched board that carries the steps.

It runs in the browser, with no server. It doesn't check strength, rails, whether the stair is wide enough, or a roof or another flight above. Its example limits aren't a building code.

## Start it

You need Stet, and Node 22.15 or later. Run this in the project's folder, and open the address that it prints.

    stet run --watch

The page opens on an example, which you type over.

1. Pick your tape and the stair's shape, and enter your measurements and limits. On any tape, you can write a length as `8' 9.5"`, `2650 mm` or `2.65 m`. A bare number, such as `105 1/2`, is in the tape's unit.
2. Pick a step count. Each has a card that says that it fits, or names the limits that it breaks and by how much.
3. Check the side view, where the tightest headroom is marked. A slider changes the step depth. A turn also has a plan, and a slider that moves its landing.
4. Follow the working, and mark each stringer from its table. You can print the sheet, or send a link. The browser remembers the job.

## An example

On a fresh page, with the 1/16" tape and a straight stair, type `9'` for "Height between floors" and `12'` for "Floor space".

The page says that two step counts fit, and recommends 15 steps that are 7 3/16 to 7 1/4" high and 10 1/8" deep, with 81 3/8" of headroom. Fourteen steps fit too. Sixteen don't, since they need 7 3/4" more floor and 3 3/8" more headroom.

Under "Marking the stringer", it asks for a board that's 11 1/4" wide and at least 178" long. Its table begins like this:

| Step | Along the edge | Notch height | Run | Step height | Step level |
|-|-|-|-|-|-|
| 1 | 3 7/8" | 6 11/16" | 0" | 7 3/16" | 7 3/16" |
| 2 | 16 5/16" | 13 15/16" | 10 1/8" | 7 1/4" | 14 7/16" |
| 3 | 28 3/4" | 21 1/8" | 20 1/4" | 7 3/16" | 21 5/8" |

So you hook your tape on the board's end, tick its edge at 3 7/8", 16 5/16", 28 3/4" and so on, and lay out a notch from each tick. Once the stringer is cut and standing, its first notch should be 6 11/16" above the subfloor.

## The words used below

- A **mark** is the smallest one on your tape, and **exact** means to 25 nanometers.
- The **total rise** is the whole climb, between the finished floors. A stringer's **rises** are the heights that are marked on it, from each tick to the next.
- A stringer's **throat** is the wood behind a notch, and its **foot** is the level cut that it stands on.
- The **deck** is the platform under a landing's flooring.

## What's proved, and what's only tested

A proof holds for every job that the form accepts. The proofs cover the figures that the page works out. How it then writes and draws them is only tested, and so are the amounts that it shows as over, under or to spare.

### Proved

- **The page uses the shape and the lengths that you enter,** and the total rise allows for the flooring. It skips the headroom only if the opening is blank, and assumes tread stock on a landing only if its flooring is blank. Reading a length from its text, accepting a good form and keeping your lengths when the tape changes are only tested.
- **The steps add up, and are even.** If you cut each notch and build any deck to its height, the finished steps add up exactly to the total rise, and differ by at most one mark. They're the steps that were held to your limits, and each notch and deck is on a mark. The ticks along the board's edge and the board's length are only tested.
- **The recommended stair keeps every limit,** and any other is listed with just the limits that it breaks. A stair that fits has stringers that stand and aren't cut through. A turn that fits has every step, and its whole landing, inside both spaces.
- **No stair is missed** at any depth on your tape or with any landing, given the one way of sharing the total rise that's tried. Each count that can fit gets its best depth and landing, the most comfortable is recommended, and a total rise that suits a single step is noted. The depth and the landing of a count that doesn't fit are only tested.
- **The headroom is exactly the least that there is under the ceiling,** over the floor, any landing and the whole line of the nosings.
- **A stringer's throat and foot, and whether it stands, are exactly as the rules below say.** Two stringers with the same board, depth, first notch and rises measure alike. Each rise but the last is the difference between two notch heights. That the ticks are spaced for those rises is only tested.
- **A landing's flooring moves no tread by more than a mark.** With that field blank, a turn has the straight stair's steps. Otherwise the deck goes to the nearest mark and the treads stay put, unless that would make the steps uneven. Which treads then move, and which mark the deck gets, are only tested.
- **The deck reaches the back of the upper stringer's longest foot,** and ends less than a mark past it. Its length is on a mark. Its width is only tested.
- **Each of the three notes is found to apply just when its rule says.** Showing it is only tested.
- **Rounding hides no broken limit.** It never overstates the headroom, the throat or the foot, or puts one on the other side of its limit. It moves a step height on a card or in the table of limits by less than a mark. That it's the nearest such mark where a limit is broken, and how two heights make a card's range, are only tested.
- **Whatever choice was saved or sent, the stair that's shown is for the current job,** with a depth on its tape and at least two steps in each flight. With no choice, it's the recommended one, if there is one.
- **The search for stairs always ends, and never crashes.** No proof covers its time or memory. That reading the form, laying out the marks and drawing don't crash is only tested.

### Only tested

- **Generated jobs,** straight and turned, are compared with a plain model that takes only the heights of the notches and the deck from the real code. They cover every tape and total rises from 100 mm to 8 m, and every length varies. Some are also typed into the page and read back.
- **What the page shows** is compared with figures that were worked out apart from it, in inches and in millimeters. The drawings' scale is tested on one straight job and one turn, and the drawn throat on 60 jobs.
- **The layout** is measured in Chromium at a few sizes, including a phone's, to see that every field can be reached and that the drawings' labels are clear and can be read.
- **The printed sheet** is tested at the width of A4, for every mark, note and warning, and for whole drawings. Where the pages break isn't tested.
- **Saving, links and two tabs** have page tests, and the page is tried with absurd lengths and random use.

## Known limits

- Stet's pages are experimental, and this one has been tried only in Chromium.
- "No stair fits" can be shown where a stair with its notches or deck between marks would just fit. For instance, 14 steps of exactly 7 3/4" break a maximum of 7 3/4" on the 1/16" tape, if the treads are 23/32" or the landing's flooring is 18 mm.
- A landing's flooring that differs from a tread by part of a mark often moves some treads, and only the working says so. That could spoil a stringer that's already cut, so enter the flooring first.
- An absurd job can freeze the page for 25 seconds or so. One is an 8 m turn with 30 m of space, step limits of 50 mm to 1 m, and nearly 8 m of headroom to find.
- A link has no checksum, so one with a changed digit opens as another job.
- Opening a link replaces your job in every open tab. The page asks first if you've typed anything, but there's no way back, so copy your own link beforehand.

## The rules

### Measurements

- The height between floors is from subfloor to subfloor, and the total rise allows for the flooring above and below.
- Floor space and the opening are measured out from the upper floor's edge. A flight's length is its treads' depths, plus riser thickness and nosing. It ends at the first nosing, so take any room for stepping off out of the space yourself.
- The total rise can be from 100 mm to 8 m, a limit on a step from 50 mm to 1 m, a stair's width from 300 mm to 3 m, a landing's flooring from 0 to 80 mm, and any other length up to 30 m.
- The form refuses a length that can't be read or is out of range, a maximum that's under its minimum, and a side opening that's under the stair's width.
- No entry is rounded, even when the tape is changed. One that can't be held exactly, such as 7 1/3, is refused.

### Steps, and which stair is recommended

- A step count includes the last step, onto the upper floor, so there's one tread fewer. A total rise that suits a single step is noted, but that step has no stringer and isn't drawn.
- Notches stay on marks, and the taller steps are spread evenly. No other way of sharing the total rise is tried. Every step is held to the limits on height.
- Each count gets the allowed depth on the tape that keeps your limits and brings two heights and a depth nearest to 25" (630 mm). Stairs that fit are ranked by that, and by how near a step is to 7" (175 mm).
- A count that no depth suits is shown with the least one, and with the limits that it breaks there. About one count on each side of the allowed heights is listed too, to show why it fails.
- Moving either slider fixes both the depth and the landing as they're shown, until a card is picked.

### A turn

- It goes left or right as one climbs. Only a turn has "Landing flooring", "Stair width", "Side space" and "Side opening". The last two run along the lower flight, from the wall on the upper flight's outer side.
- The landing is one of the steps, numbered from the bottom. Each flight has at least two steps, counting its last, so no count under four is listed. Both flights have one depth.
- The landing is a square of the stair's width, which starts at the upper flight's first nosing. "Floor space" has to hold the upper flight and a width, and "Side space" the lower flight and a width.
- Each count gets the best depth that suits with some landing, and then the suitable landing that's nearest to half the count, the lower on a tie. If nothing suits, it gets the landing whose shortfalls, as shown, total least, with ties settled likewise. A broken limit that shows no amount adds nothing to that total.

### The deck and its flooring

- The lower stringer meets the deck's edge a width from the wall. The upper one stands on the deck, with the flooring laid round it. So the deck's length is width + riser thickness + nosing + the upper stringer's longest exact foot, rounded up to a mark.
- "Landing flooring" is the whole thickness that's laid on the deck, and blank means tread stock. With tread stock, a turn has the straight stair's steps in the same order, and the deck's top is at that step's notch height.
- Other flooring moves the deck by the difference, to the nearest mark. The treads stay where they are, so the upper stringer's notch heights and foot change, and the lower stringer is cut as for tread stock. The finished landing can move by up to half a mark, and the steps onto it and off it are shown, and held to the limits, as they then are.
- Only if that would leave two steps more than a mark apart, one mark is taken from the tallest step and given to the shortest, choosing those nearest the landing, and the working says so. Where they're the landing's own two steps, the deck just goes to its other neighboring mark. Otherwise the treads between them move by a mark, and so does the deck if it's between them.

### Headroom

- It's measured plumb from the line of the nosings to the end of the opening. That line runs on from the first nosing to the finished floor, one step depth further out, and only beyond that is headroom measured from the floor.
- If a turn's ceiling opening ends short of the landing's far edge, headroom is measured under that end, from the upper nosings' line carried down to the landing, and from the landing beyond that. Otherwise it's measured under the end of the side opening, from the lower flight.
- A blank opening means that there's no ceiling, so headroom isn't checked and the side opening is ignored.

### Stringers

- A straight stair's stringer stands on the lower subfloor, and ends against the edge of the upper one, which gets a riser and a nosing like the other steps.
- Notch heights are from what a stringer stands on, while step numbers and levels run through the whole stair. The notch heights govern. The ticks along the edge are rounded to the nearest mark, which can leave a notch up to a mark out, so the sheet says to trim or shim each one to its height.
- Each stringer is judged by its own first notch, rises and run, and the worse of a turn's two counts. Its rises are its flight's steps after the first, except that a lower stringer's last is the straight stair's step there.
- The throat is the wood between the board's back edge and a notch for the tallest rise. A stringer that's cut right through breaks "Min throat", even if that's 0.
- A stringer stands if its first notch is above what it stands on, and its front cut ends inside a board that's pitched for the shortest rise. One that can't stand breaks a limit of its own, "Stringer foot", and has a foot of 0, for the deck's length too.
- For a rise h, the foot is (stringer width × √(h² + depth²) − first notch height × depth) ÷ h, but never more than the stringer's whole run. The shortest foot that any rise gives is shown, and is held to "Min foot length", which may be 0.

### Notes

Each of these three notes is by the side view and in the instructions, on the screen and on paper. None is a limit, or changes a recommendation.

- If a stringer can be cut and its first notch is lower than "Min throat", a note says how little wood is left under the first tread. That wood rests on the floor or the deck.
- If the top level cut is level with the ceiling or below it, the stringer misses the upper floor's edge, and needs a hanger board or a post.
- If that cut is above the ceiling by less than 1 1/2", or 38 mm on the millimeter tape, the stringer barely meets the edge, and needs the same.

With no ceiling, and where a lower stringer meets the deck, the instructions say to check the edge yourself.

### How lengths are written

- Clearances are rounded down, though not past a limit that they keep, and shortfalls are rounded up. Your limits aren't rounded to marks. A length is never split across lines.
- A step height that would need decimal inches is written as "≈" and the nearest mark, and so is any such length in the table of marks or the sum of step heights. That sum counts together the steps that show the same figure, with "≈" if any of them isn't exact. The rest of the working keeps its decimals.
- On the cards and in the table of limits, a step height goes to the next mark out if the nearest would make a broken limit look kept. A kept limit that's between marks can look broken, so go by the margin.
- A card's range has its lower figure first. If both ends show the same one, it's given once, with "≈" unless both are exact.
- The landing's instructions give its flooring in millimeters if it would need "≈" in inches.

### Drawings

- Each flight is drawn from its own side, with any landing, and the tightest headroom is marked on the one that has it. The deck is a plain box, since its framing isn't designed here.
- In the plan, a space or an opening that's over twice as long as the stair may run off the picture, and "↑ Up" moves aside from any line that would cross it.
- The throat is drawn at the first notch where all of it lies on the cut stringer. If there's no such notch, as with two steps, it isn't drawn.

### Saved jobs and links

- They hold the tape, the shape, what you typed and the stair that you picked. Whatever one lacks is the example's, so it's straight if it names no shape, and its landing's flooring is blank if it names none. A landing that the count can't have is passed over.
- A link that's cut short or has a damaged name is refused, and the page says so if its saved job can't be read.

## The code

    stet prove --thorough             # proves the claims
    stet test --thorough --scripts    # runs the tests
    stet release                      # writes the site to site/dist

The code is in site/src, and each file begins by saying what it's for.

| To find | Look in |
|-|-|
| lengths, and the form that becomes a job | `tape`, `reading`, `field`, `entries`, `job` |
| a stair's geometry | `steps`, `stair`, `flight` |
| what sets a straight, a lower and an upper flight apart | `role` |
| a stringer's figures, marks, notes and drawn shape | `stringer`, `board`, `marks`, `notes`, `outline` |
| the limits and the search | `limits`, `landings`, `plan`, `choice` |
| rounding for show, and sentences | `rounding`, `wording` |
| the page's state and views | `session`, and `app` with the files that it imports |

Claims stand beside the code that they're about, and their lemmas are mostly in site/src/proofs. `clearances`, the other spec functions and model.tests repeat the rules on purpose, so don't have them share code with what they check.

Tests are filed by module or by subject. Page tests open a job and read it back with the helpers in visits.tests.

The page uses Stet's look, data tables, zoomable pictures, dialog, toasts and icons. The step counts are buttons and not a data table or tabs, since they're choices to compare side by side, and none is selected once the depth has been set by hand. Hints are under their fields and not in tooltips, so that they can be read on a phone.
