# Stairs That Fit

A calculator for one straight flight of stairs. It runs in the browser, with no server.

1. Pick your tape, and type over the example: the height between floors, the space, the materials and your limits. A length can be written as `105 1/2`, `8' 9.5"`, `2650 mm` or `2.65 m` on any tape.
2. Pick a step count. Each one says that it fits, or names the limits that it breaks and by how much.
3. Check the side view, where the tightest headroom is marked. A slider changes the step depth.
4. Follow the working, and lay out the stringer from its cumulative marks. You can print them, or send a link. The browser remembers the job.

It's written in Stet, whose pages are experimental. It has been tried only in Chromium.

    stet run --watch                  # serves the page
    stet prove --thorough             # proves the claims
    stet test --thorough --scripts    # runs the tests
    stet release                      # writes the site to site/dist

## The rules that it keeps

**Proved,** for any job that the calculation finishes:

- The finished step heights add up exactly to the total rise, and no two differ by more than one mark on the tape.
- The rise is shared so that every notch falls on a mark, even if the rise or a thickness is between two marks.
- The recommended stair keeps every limit, and one is recommended whenever a listed stair fits.
- A stair's list of broken limits has just those that it breaks. The limits on height apply to each step, and not to the average.
- No step that reaches under the ceiling has less clearance than the headroom that's worked out.
- The formula for how far a notch reaches into the board never understates it.

**Only tested:**

- Reading and writing lengths, and turning the form into a job, which includes adding the flooring to the rise.
- That every workable step count is listed, and that the most comfortable stair is recommended. This is compared with a search of counts and depths on generated jobs.
- Headroom between two nosings, that it isn't understated, and which notch the throat and the foot are measured at. The proofs about limits take those three figures as given.
- The allowance for treads and flooring, and the stringer's marks. A test builds the stair from the marks and measures its steps.
- All that the page shows and draws, saving, and links. That no input makes it panic is tested with absurd lengths and random use.

The print layout has been looked at, but has no test.

## What it assumes

- A step count includes the last step, onto the upper floor, so there's one tread fewer. The stringer stands on the lower subfloor, and ends against the edge of the upper one.
- The height between floors is from subfloor to subfloor. Floor space and the opening are measured out from the upper floor's edge. The floor that a stair needs ends at its first nosing, so take any landing off the floor space yourself.
- Headroom is measured plumb from the line of the nosings to the end of the opening, or from the floor if the opening clears the stair. A roof or a flight above isn't checked, and nor are strength, width or rails. The example limits aren't a building code.
- Each count gets the allowed depth on the tape that brings two heights and a depth nearest to 25" (630 mm). Stairs that fit are ranked by that, and by how near a step is to 7" (175 mm). A count that no depth suits is shown with the least one. About one count on each side of the allowed heights is listed too, to show why it fails.
- A stringer that couldn't stand, because its tread is thicker than its first step or its foot runs off the board, breaks a limit of its own, "Stringer foot".
- No entry is rounded, even when the tape is changed. One that can't be held exactly, such as 7 1/3, is refused. Clearances are shown rounded down, shortfalls up, and marks along the board's edge to the nearest mark.
- A rise can be from 100 mm to 8 m, a limit on a step from 50 mm to 1 m, and any other length up to 30 m.

## The code

It's in site/src. The rules have no vars or views: `steps`, `stair`, `limits` and `plan` have the claims, and `tape`, `reading`, `job`, `field`, `entries`, `choice` and `stringer` have the rest. `session` holds the state, and the other files are views and their wording.

The page uses Stet's look, data tables, zoomable pictures, dialog, toasts and icons. The step counts are buttons and not a data table or tabs, since they're choices to compare side by side, and none is selected once the depth has been set by hand. Hints are under their fields and not in tooltips, so that they can be read on a phone.
