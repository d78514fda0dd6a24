# Reviews

## 2027-01-08, at c96eba8

One bug was found. Places are in millimeters from the plate's middle, with y downward.

### Bug: an unbroken ribbon that runs round a piece of food is measured as broken

**Input.** Open `?table=17`, and lay one gentle ribbon of beetroot purée from (-70, 40) to (100, 40). By keys, that's Tab to the plate, Down 4 times, Right twice, Enter, Right 17 times and Enter. Serve it, and choose the remark on the longest sweep. If the tip broke off, which it sometimes does, fling again.

**The right answer** is about 165 mm, and 20 marks of 20, since this critic likes 146 to 176 mm. README.md says that the sweep is "the longest unbroken strand from one spoonful, along its curve". This ribbon can be seen in one piece from end to end, and is still about 7 mm wide where it rounds the tomato.

**What it did.** The blue line stops beside the tomato, in the middle of the sauce. The review gives 15 of 20, and says "124 mm of unbroken line. It gives up just as it gets interesting. Distinctly longer."

It can also earn marks that aren't due. At table 9, a slow swipe from (-90, -13) to (90, -13) leaves a ribbon in one piece, which reads 109 mm for 40 of 40. The same swipe 1 mm higher looks almost the same, and reads 175 mm for 19. Of 5,000 random straight, gentle swipes of beetroot within 70 mm of the middle, 61 landed in one piece and lost over 20 mm of their sweep.

### For the owner to decide

- **Mending that bug changes the measuring.** By README.md's limits, that can change some critics' tastes, and change a saved season's scores or make it unreadable.
- **A ribbon along the rim has no sweep.** At table 8, a slow quarter circle of beetroot 143 mm from the middle leaves a long band on the plate. It counts for balance, but reads "0 mm of unbroken line". At 141 mm it reads 141 mm. Should the part that's on the plate count?
- **A tab drops a season that it still has whole, if the saved one is damaged or removed.** With the file cut in half at the second critic, the next plate turned the season into a lone sitting, with "The saved season couldn't be read." After clearing the site's data, the season went with no message. Should the tab save its own copy again?
- **On a phone, the line on going backward is out of view when the review opens.** At 375 by 667, 412 by 915, 915 by 412 and 932 by 430, it begins 76 to 274 px below the screen. The ticket asks for full view only from 1280 by 600, but also says "hard to miss".
- **A dare link gives away a season's critic.** With table 8 seated in a season, three throwaway plates at `?table=8` in another tab show "The secret", and cost the season nothing.

### What else was tried

All but the 5,000 swipes were played on the built page in Chromium. Nothing was wrong in these:

- The marks and lines of the ticket's cases 1 to 7, and the layout at six phone sizes.
- Four whole seasons, with one verdict's sums, the menu's order and the best season, and a season that goes round from table 99,999.
- Two tabs that serve in turn or seat a critic at one instant, a tab that's frozen while another gives up and starts again, a dare link during a season, a killed browser, and saves that fail for three plates and are tried again.
- Double clicks and double taps on "The verdict" and "Plate it again", shortcuts behind the menu and the question on giving up, a swipe that ends outside the canvas, taps on the food, and table numbers that make no sense.

Sound, the saved picture, the old menu's move and other browsers weren't tried.
