# Reviews

## 2027-01-08, at c96eba8

One bug was found. Places are in millimeters from the plate's middle, with y downward.

### Bug: an unbroken ribbon that runs round a piece of food is measured as broken

**Input.** Open `?table=17`, and lay one gentle ribbon of beetroot purée from (-70, 40) to (100, 40). By keys, that's Tab to the plate, Down 4 times, Right twice, Enter, Right 17 times and Enter. Serve it, and choose the remark on the longest sweep. If the tip broke off, which it sometimes does, fling again.

**The right answer** is about 165 mm, and 20 marks of 20, since this critic likes 146 to 176 mm. README.md says that the sweep is "the longest unbroken strand from one spoonful, along its curve". This ribbon can be seen in one piece from end to end, and is still about 7 mm wide where it rounds the tomato.

**What it did.** The blue line stops beside the tomato, in the middle of the sauce. The review gives 15 of 20, and says "124 mm of unbroken line. It gives up just as it gets interesting. Distinctly longer."

It can also earn marks that aren't due. At table 9, a slow swipe from (-90, -13) to (90, -13) leaves a ribbon in one piece, which reads 109 mm for 40 of 40. The same swipe 1 mm higher looks almost the same, and reads 175 mm for 19. Of 5,000 random straight, gentle swipes of beetroot within 70 mm of the middle, 61 landed in one piece and lost over 20 mm of their sweep.

### For the owner to decide

- **Mending that bug changes the measuring.** By README.md's limits, that can change some critics' tastes, and change a saved season's scores or make it unreadable.
- **A ribbon along the rim has no sweep.** At table 8, a slow quarter circle of beetroot 143 mm from the middle leaves a long band on the plate. It counts for balance, but reads "0 mm of unbroken line". At 141 mm it reads 141 mm. Should the part that's on the plate count?
- **A tab drops a season that it still has whole, if the saved one is damaged or removed.** With the file cut in half at the second critic, the next plate turned the season into a lone sitting, with "The saved season couldn't be read." After clearing the site's data, the season went with no message. Should the tab save its own copy again?
- **On a phone, the line on going backward is out of view when the review opens.** At 375 by 667, 412 by 915, 915 by 412 and 932 by 430, it begins 76 to 274 px below the screen. The ticket asks for full view only from 1280 by 600, but also says "hard to miss".
- **A dare link gives away a season's critic.** With table 8 seated in a season, three throwaway plates at `?table=8` in another tab show "The secret", and cost the season nothing.

### What else was tried

All but the 5,000 swipes were played on the built page in Chromium. Nothing was wrong in these:

- The marks and lines of the ticket's cases 1 to 7, and the layout at six phone sizes.
- Four whole seasons, with one verdict's sums, the menu's order and the best season, and a season that goes round from table 99,999.
- Two tabs that serve in turn or seat a critic at one instant, a tab that's frozen while another gives up and starts again, a dare link during a season, a killed browser, and saves that fail for three plates and are tried again.
- Double clicks and double taps on "The verdict" and "Plate it again", shortcuts behind the menu and the question on giving up, a swipe that ends outside the canvas, taps on the food, and table numbers that make no sense.

Sound, the saved picture, the old menu's move and other browsers weren't tried.

## 2027-01-08, at 7320686

A second review, which looked where the first didn't. It found one more bug. The code hasn't changed, so all that's above still stands. Plates A, B and C are the ticket's.

### Bug: in a short window, or with large text, a review's remarks can't be read at all

**Input.** Open `?table=17` in a window of 1093 by 500, which is about what a 1366 by 768 laptop gives at 125%. Serve A, B and C, for 0, 44 and 3.

**The right answer** is a review whose four remarks can be read, by scrolling if need be. SPEC.md has every complaint point to something measured, the largest fault mentioned first, and the marks listed. README.md promises full view only from 1280 by 600, but a smaller window should cost some scrolling, and not the review. At 960 by 500, all four can be read.

**What it did.** The remarks get a strip 5 px tall, where the first alone needs 97, so not one word of them shows. The headline is followed by "0 + 0 + 0 + 3 = 3" and the line on going backward. Scrolling the page doesn't make the strip any taller. Before that line was added, the same review had 62 px.

- It's the same at 1280 by 600 if the browser's font size is 20 px, which Chromium calls "Large". The strip is 8 px, and the buttons are partly below the window. README.md says that the first remark and the buttons are in full view at that size.
- The strip is 5 px at 961 by 500, 6 px at 897 by 513, and 33 px at 1097 by 540.
- At 1093 by 500, these plates were served at 25 tables, and the third had a line on going backward at 23. Four of those had 5 px. The other 19, including table 8, had 31 px, which opens on the measurement's name and none of the remark.

### For the owner to decide

- **Balance weighs the area that's covered, and not the sauce.** At table 8, five beetroot dollops at (-100, 0) and one at (100, 0) read 0 mm, just as one on each side does. By weight it's 67 mm. That's true to the shapes, since the heap is drawn as one dollop, but the page and README.md both say "center of weight". Should the words change, or the measuring?

### What else was tried

Nothing was wrong in these, on the built page in Chromium:

- About 5,000 random swipes, clicks, keys, resizes and reopenings, in three runs of three tabs that shared seasons. Some 400 reviews added up and were in order, with the right line on going backward wherever the plate before had been seen. No error was logged, and the tabs ended with the same menu.
- The old menu's move, from a real build of 3e74ee1 whose tab went on serving, and a season saved by a build from before the ticket.
- A full storage quota and then "Try again", a dish served after the site's data was cleared, and Back to a season that another tab had moved on.
- The saved picture with all five sauces, and a dare link with and without a clipboard. Tones start, and muting stops them and reaches other tabs.
- Double clicks on the menu's "The verdict" where "Leave the verdict" opens under the pointer, and shortcuts after Wipe loses the focus.
- A menu of 1,000 dishes, which opened in 1.6 s and didn't slow serving. The tastes at 25 tables match those that native code gives.

And in these, as native code:

- That a player could fling a 100, which README.md names as a gap. At each of tables 1 to 5,000, the critic's own flicks were flung again with fresh scatter. All reached 100, 98% of them within 10 tries, and the slowest took 123. That takes a perfect hand, and keys alone weren't tried.
- 20,000 straight swipes clear of the food. In 33, all of basil or chili, pieces that landed touching ran 10 to 27 mm further than the sweep. Those are drops that ran together, so it isn't counted as a bug.

Other browsers, a screen reader and how the sounds sound weren't tried.
