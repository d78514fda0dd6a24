# Sauce for the Critic

This is a game for the browser, in which you fling sauce at a plate from across the kitchen. A fussy critic measures what landed, and writes a cutting review. You get three plates to learn that critic's tastes, and the best goes on your menu. A critic's visit is called a sitting, and a season is five sittings, for up to three stars.

## Running it

The game is a web page written in Stet, and drawn on a 2D canvas. Stet's pages are experimental, and this one has been tried only in Chromium. With Stet and Node 22.15 or later installed, this command serves it at http://127.0.0.1:8080.

    stet run --watch

## Playing a sitting

Choose a sauce, swipe across the plate and let go. A slow swipe lays a ribbon, a fast one spatters, and a tap drops a dollop. Then serve the plate, and read the review. Your notes strike out what the critic has refused, and follow the next plate as you make it. You can also play by keyboard, where `?` lists the keys.

This example uses the keys, so that it comes out the same every time. Open http://127.0.0.1:8080/?table=8, where Ignatius Bitterling has ordered the beef, and press Tab until the plate has a gold outline. Let the sauce land before you serve it.

1. Press `3` for balsamic glaze, Enter twice to drop a dollop, and `s` to serve. The first remark begins "90 mm off center, toward 9 o'clock.", and the score is 25.
2. Choose "Plate it again". Press `1` for beetroot, and Enter twice. To balance that, press Right 18 times, `3`, and Enter twice. Press `s`, and the score is 65.
3. Choose "Plate it again", and press Enter twice and then `s`. The score is 25 again, and the review says "You've gone backward on balance, from 40 marks to 0."

The sitting is now over, and the page says "Plate 2 goes on the menu." Choose "The secret" to see what the critic wanted, which includes a balance of "28 to 42 mm, for 40 marks".

## What's proved, and what's only tested

    stet prove             # proves the claims
    stet test --scripts    # runs the tests, which need Chromium and Python

The proofs cover the judging and the bookkeeping, for every critic and every plate. They show that a review is true to the plate's four readings and adds up, that a critic's tastes stay fixed, that the best plate is the one chosen for the menu, and that a season keeps its plates and its sums. **In the rules below, the words in bold are proved.** The rest is only tested, and so are these four things, even where a rule is in bold:

- Flinging and measuring are only tested. The proofs start from a plate's four readings, and don't say that those are right for its shapes. The tests use plates worked out by hand, generated ribbons and dollops, and slower ways of measuring. They also try the physics at different frame rates.
- What the page shows is only tested, as is whether a button works when it should. Page tests play by mouse, touch and keys, up to a perfect 100, and read back the reviews, the gauges, the menu and the canvas.
- Saving is only tested. That includes reading back, finding what's on the menu already, tabs taking turns, and the age that a dish or a verdict is given. Generated tests have three tabs serve, give up, crash, save and lose the season in any order. The scripts in test/ kill a real browser, race its tabs, and make its storage slow, refusing or empty.
- The proofs are about code that finishes. Measuring a plate is proved to end, but not to be free of panics. It isn't proved that inventing a critic ends, that their taste fits the gauges, or that a season can always find five critics, so slow/every_table.stet tries all 99,999 tables.

As it runs, the page checks that a critic's four marks are worth 100 in all, that a drop's radius is above 0 and at most 100 mm, and that each saved dish, season and verdict is well formed. Nothing checks how the sounds sound, and a saved picture is checked only for its name and size.

## The rules

### A sitting

- **A plate gets six spoonfuls, and flinging more never moves sauce that has landed.** Wiping the plate is free, and can't be undone.
- A swipe's speed sets how hard it's flung. The keys have two strengths, where a pointer has all those between.
- You plate the dish that the critic ordered. **What's served is exactly the sauce that has landed, with none still in the air, and the review that opens is of that plate.**
- **A sitting has one critic, who judges all its plates by one taste, and stays until they've finished.** The one exception is when a tab catches up with a saved season. The page never goes back to an earlier state of the game.
- **A critic finishes after three plates in all, or after one that scores 100. Until then each review demands another, and a plate is refused only if no patch of at least 3 mm² was found on it.**
- **Each critic has a secret plate, of at most six spoonfuls, that they'd give 100.** It's shown only once they've finished.
- **Your notes take in every complaint so far, and never rule out a reading that the critic likes.**

### Measuring

| The critic measures | Which is | Earns nothing if it's out by |
|-|-|-|
| Balance | how far the sauce's center of weight is from the middle of the 280 mm plate | 40 mm |
| Empty space | the percentage of the plate that has neither food nor sauce on it | 8 |
| Stray spots | the number of separate patches of sauce from 3 to 150 mm² | 15 |
| Longest sweep | the longest unbroken line from one spoonful, along its curve, but not where it turns back through its own sauce | 100 mm |

- A smaller miss costs its share of the marks, rounded up. The notes and the secret plates are measured in the same way as a served plate.
- Sauce that's off the plate or under the food doesn't count, and a speck of under 3 mm² doesn't affect the balance.
- **No sauce that's found is left out of the patches or counted twice, and exactly those of a spot's size are counted as spots.** Finding where one patch ends is only tested.
- Food breaks a line only where it hides the line's whole width, and a line that ends under the food is measured as far as the food's edge. One that comes apart as it runs off the food is still unbroken if its own sauce fills the way between the two ends. Pieces that only graze each other are two lines.

### A review

- **A review has one remark for each measurement, which begins with its reading. It's a complaint exactly when that's outside what the critic likes. Its advice points toward what they like, and its barb comes from the list for that fault.**
- **A complaint always costs marks, and nothing else does. The remark that cost the most comes first, and equal ones are in the order of the table above.**
- **The score is exactly the sum of the listed whole-number marks, and is from 0 to 100.**
- **Moving a reading toward what the critic likes, without overshooting, never lowers its mark, whatever the other three do. If no reading moves away or overshoots, the score doesn't fall either.**
- **A review has a line on going backward exactly when a mark has fallen since that critic's plate just before, even if the total rose, so a first plate has none. It's about the largest fall, or the earliest in the table of equal ones, and ends with the two marks that those reviews list.** The line belongs to its plate's review, so it's the same whenever that's reopened. It stands in red under the total, since the mark that fell may not be the largest fault.
- The rest of a review's words are true of its plate or score. The tests check every barb, headline and closing, and also "Slightly", "Far" and the hour on the clock.
- Choosing a remark draws what it measured on the plate, in blue. A sweep has a bar across each end, and one of 0 mm isn't drawn.

### The menu

- **A sitting's dish is its earliest plate with the top score. It's listed with that score, that critic's name and the headline of its own review.**
- **A lone sitting sends its dish to the menu once, as it ends. A season sends its dishes each time that it's saved or read back, and one is picked to be added exactly when no plate of its sitting is on the menu already.** So resuming adds any dish that a crash kept back, and two tabs that finish a sitting with the same best plate list it once.
- **The latest dish is on top, and the others go by score, highest first, with the newer of equals first. Sorting drops no dish, and repeats none.** The menu has no limit.
- **Of the verdicts that are compared, the best season has the highest total, and is the earliest of equals.** The menu shows it, and can reopen its verdict. It names none until the saved verdicts and the saved season have been read, or if the browser refuses to open the verdicts.
- It says "Nothing yet" only if it has been read, and has no dish, sound or damaged. Otherwise it says that it's still reading, or that the browser refused.
- You can save a dish as a picture, or copy a dare link, which seats the same critic for a friend. If the browser won't copy it, the link is shown until you dismiss it.

### A season

Starting and playing:

- There's one season at a time, which all tabs share. **A tab starts none while it knows of one under way.** "Start a season" is offered before a sitting's first plate, when that critic opens it, and once a sitting is over, when a random one does.
- **Each later critic orders a dish that the season hasn't had, and would give under 50 to the previous critic's secret plate. The search finds the next such table up, going round from 99,999 to 1, and skips nobody.** The page seats the one that it found, in about a second at most.
- **Playing a season never changes a critic, takes back a plate or serves a fourth.**
- Any other sitting is a lone one, and a dare link always opens one. **A lone sitting never counts toward a season, and is never interrupted by one.** While a season is under way, its "Next critic" returns to that season.

Ending:

- **The verdict's total is exactly the sum of each sitting's best score, and with the marks lost it makes 500. It gives one star from 400, two from 450 and three from 480.**
- The verdict lists the marks that each measurement cost. **The largest loss is first, and equal ones are in the order of the table above.**
- Leaving the verdict, by its button or by Escape, ends the season, even if it was opened from the menu. A click outside it does nothing.
- Until its last plate, a season can be given up, and then has no verdict. **Giving up takes a yes.**
- **Ending a season in either way leaves the same critic and plates at the table.** They become a lone sitting, in every tab that was playing it, and the season's dishes stay on the menu.

Resuming, and other tabs:

- Each change shows at once, and is saved a moment later. Opening the page resumes the season, at the seated critic's latest review or their empty plate. Until the saved season has been read, no season is offered, and only a dare link seats anybody.
- Tabs take turns to save, so the first plate to be saved is the one that counts, and another that was served in its place is gone. If two tabs start a season at once, the later joins the other's.
- **A tab that catches up takes on every critic and plate of a saved season that's under way, unless it had seen them all and has begun another season. A season that's saved as ended stays ended.** Plates are told apart by a random id.
- Catching up opens the latest review. If the tab lost a plate by it, or had sauce on the plate, it says "Another tab served first." It keeps that sauce if the critic will take another plate.

When saving goes wrong:

- If saving fails, play goes on with a warning that has "Try again", and each later change tries too.
- **If the saved season is damaged or removed, that neither ends a tab's season nor brings one back. One that's under way keeps all its critics and plates, and counts as unsaved.** The tab saves it again, with its dishes, as soon as it notices, which is by its next plate at the latest. That includes a tab where the season is waiting. A sound saved season still comes first.
- A tab doesn't save again a season that it had saved or found as ended, and if another tab does, it ends that copy.
- A damaged season that no open tab can mend is left where it is, and is mentioned on each visit, until a new one takes its place. The page says the same if the browser refuses its storage.

### What the browser keeps

- A season is one file, with its tables, its plates and a checksum. Its reviews are worked out again on resuming.
- Each dish is a record of its own, under the id of its plate, and so is each verdict that was the best so far. A record is written once, and is never changed or removed, so tabs don't write over each other, and it outlasts a killed browser. A season's dish is written after the plate that ends its sitting.
- A damaged record is left where it is, and the menu counts it, as in "1 saved dish couldn't be read." If it's the best verdict, the next best is shown.
- A dish that can't be saved is shown with a warning, and is tried again along with the next one.
- A reload doesn't resume a lone sitting. The browser asks first if that would lose any sauce, a lone sitting's plates, or anything that hasn't been saved.
- Earlier versions saved the whole menu as one text, under "menu", and put a damaged one under "menu.unread". Each visit copies the readable dishes that haven't been copied yet, including any that an old tab has added since, and leaves both texts as they are. A text that's no longer JSON is cut where each dish begins, and each piece that can't be read counts as one dish.
- If that copying fails, those dishes are still shown, and the next visit tries again. There's no warning, since nothing is lost, though the browser still asks before leaving.

### The layout

The sizes here are for the ordinary font size of 16 px.

- The dining room is beside the kitchen, except on a phone, where it's underneath, and the four readings are repeated with the sauces. A phone is any window up to 896 wide, or up to 960 by 512. If it's on its side, and at most 512 tall, the sauces are beside the plate.
- At 375 by 667, 844 by 390, 915 by 412 and 932 by 430, the plate, the four readings, the sauces, Serve and Wipe are all in view, in or out of a season.
- In a window of at least 1280 by 600, a review opens with its first remark, its sum, its total, any line on going backward and its buttons in full view. The later remarks scroll. A season's progress is in the masthead, and takes no room from it.
- Where there's less room, the whole review scrolls, and every part of it can be read whole. That's tried in windows from 320 by 240 up, and with fonts from 9 to 72 px.

## Limits

- Sauce counts toward the sweep only where its middle line is on the plate. So a ribbon along the rim may have no sweep, though some of it shows.
- A dollop on the middle of a piece of food runs off round it, and can smear into a sweep of several centimeters.
- Balance goes by the area that's covered, so heaped sauce weighs no more.
- A secret plate is flung with the same physics as yours, but drops scatter at random, so you can't repeat it exactly. It isn't proved that a player could fling one as good.
- On a phone, you may have to scroll to the line on going backward.
- A dare link can show the secret of a season's critic, since it seats that critic in a lone sitting.
- A tab that has slept through later plates or the ending of a lost season, with no other tab open, can put back only what it knew.
- Tabs take turns by a lock, which a browser has only on https or localhost. Elsewhere a season still works, but of two tabs that save within a few milliseconds, the later can replace the earlier's plate, and both may list a dish.
- A critic's taste comes from measuring their secret plate. So a change to the physics or the measuring can change the taste that an old link seats, and can change a saved season's scores or make it unreadable. Dishes and verdicts that are already on the menu keep their scores.

## The code

| Where | What it has |
|-|-|
| site/src/rules/ | The physics, the measuring and the judging, with no vars or views. Start with review.stet, sitting.stet and season.stet. |
| site/src/house.stet | Who is at the table. lookahead.stet finds a season's next critic, and saving.stet keeps the season in the browser. |
| site/src/menu/ | The saved dishes and verdicts. |
| site/src/game.stet | The plate in the making, and all that a player can do. |
| site/src/paint/ and views/ | The drawing on the canvas, and the markup. |
| site/style.css | The named colors, and all of the phone's layout. |
| site/src/playing.tests | The page tests' helpers. Their stock plates A, B and C are in rules/helpers.tests. |
| test/ | Scripts that check the built page. They share chromium.py, cooking.py and disk.py. |
| slow/ | Two checks that `stet test` doesn't run, each of which begins with its command. Run every_table.stet after changing the physics, the measuring or a gauge. longest_search.py times the slowest "Next critic". |

The page uses Stet's look, icons, dialog, tabs, toasts, tooltips and shortcuts. It leaves these parts:

- extra/data_table, since a review is four sentences in an order that mustn't be sorted, the marks lost are the same, and the menu is a set of pictures.
- `row_height` for the long menu, since it doesn't work in a grid of several columns. Every dish is listed, and its picture is painted when it's scrolled to. A menu of 200 opens in 1 to 2 s from a new tab.
- `storage.records` for the season, since the later of two tabs' saves wins there, and here the earlier has to.
- extra/gestures, which pans and zooms, where a flick needs the whole path of a swipe and its timing.
- extra/undo, since sauce can't be unflung. You wipe the plate instead.
