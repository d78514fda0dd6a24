# Sauce for the Critic

Fling sauce at a plate from across the kitchen, and have a fussy critic measure what landed. You get three plates to learn that critic's tastes, and the best goes on your menu. Cook a season of five critics for the stars.

It's a web page written in Stet, drawn on a 2D canvas. Stet's pages are experimental, and this one has been tried only in Chromium.

    stet run --watch    # serves it at http://127.0.0.1:8080, and needs Node 22.15 or later
    stet test           # the page's tests need Chromium, and --scripts needs Python too
    stet prove

## How to play

1. **Fling.** Choose a sauce, swipe across the plate and let go. A slow swipe lays a ribbon, a fast one spatters, and a tap drops a dollop. A plate gets six spoonfuls, and wiping it is free.
2. **Serve.** Choose any remark in the review, and what it measured is drawn on the plate in blue. A sweep has a bar across each end, and one of 0 mm isn't drawn.
3. **Learn.** Your notes strike out what the critic has refused, and follow the next plate as you make it. At the end, "The secret" shows what they wanted.

From the menu you can save a dish as a picture, or copy a link that seats the same critic for a friend. The game can also be played by keyboard, and `?` lists the keys.

| The critic measures | Which is | Earns nothing if it's out by |
|-|-|-|
| Balance | how far the sauce's center of weight is from the middle of the 280 mm plate | 40 mm |
| Empty space | the percentage of the plate that has neither food nor sauce on it | 8 |
| Stray spots | the number of separate patches of sauce from 3 to 150 mm² | 15 |
| Longest sweep | the longest unbroken strand from one spoonful, along its curve, but not where it turns back through its own sauce | 100 mm |

A smaller miss costs its share of the marks, rounded up. Sauce that's off the plate or under the food doesn't count. A speck of under 3 mm² isn't a spot, and doesn't affect the balance.

Food breaks a strand only where it hides the strand's whole width, and a strand that ends under the food is measured as far as the food's edge. One that comes apart as it runs off the food is still unbroken if its own sauce fills the line between the two ends, but not if the pieces only graze each other. The notes and the secret plates go by the same rule.

## Going backward

On a sitting's second and third plates, each mark is compared with the same mark on the plate just before. If any has fallen, even though the total rose, the review gains one line, such as "You've gone backward on balance, from 40 marks to 2."

- It names the mark that fell by the most, and of equal falls, the earliest in the table above.
- A critic's first plate has no line, even in a season.
- It belongs to that plate's review, so it's the same on going back to that plate, or on resuming a season.
- It stands in red just under the total. It isn't above them, since the largest fault is mentioned first, and that may not be the mark that fell.

## A season

A season is five critics who disagree, and then a verdict. There's one at a time, and all tabs share it.

- **Starting.** "Start a season" is offered before a sitting's first plate, and that critic opens it. It's also offered once a sitting is over, with a random first critic.
- **Who comes.** Each later critic is at the next table up, going round from 99,999 to 1, who orders a dish that the season hasn't had, and would give under 50 to the previous critic's secret plate.
- **The verdict** adds up the five best scores, and lists the marks that each measurement cost. It gives one star from 400, two from 450 and three from 480. Leaving it ends the season. The menu shows the best season, which is the earlier of equals, and can reopen its verdict. It names none until the saved verdicts and the saved season have been read, or if the browser won't open the verdicts.
- **Resuming.** Opening the page resumes the season, at the seated critic's latest review or their empty plate.
- **A lone sitting** is any other, and a dare link always opens one. A season never interrupts or counts it. While a season is under way, its "Next critic" returns to that season.
- **Giving up** asks first, and ends the season with no verdict. Its dishes stay on the menu, and its critic stays as a lone sitting.

## The rules, and what's proved

These rules are proved for every critic and every plate, apart from the parts that say otherwise. Three things are only tested in all of them:

- **Measuring.** The proofs start from a plate's four readings, and don't say that those are right for its shapes.
- **Showing.** No proof says what the page draws, or that a button works when it should.
- **Saving.** No proof covers writing to the browser or reading back, tabs taking turns to save, or the age that a dish or a verdict is given.

### A review

- **Every complaint points to something measured.** A review has one remark for each of the four measurements, which begins with its reading. It's a complaint exactly when that's outside what the critic likes. A complaint always costs marks, and nothing else does. Its advice, such as "fewer spots", points toward what the critic likes, and its barb comes from the list for that fault.
- **The largest fault is mentioned first.** Remarks are in order of the marks that they cost, and equal ones in the order of the table above.
- **The score is exactly the sum of the listed whole-number marks,** and is from 0 to 100.
- **Going backward is noticed exactly when a mark has fallen** since the plate just before, and never on a critic's first plate. The largest fall is chosen, or the earliest of equals, and the line ends with the two numbers that those reviews list for it. So a lower score is always noticed, and the same readings never are. The line's other words, including the measurement's name, are only tested.
- **The critic plays fair.** Moving a reading toward what they like, without overshooting, never lowers its mark, whatever the other three do. If no reading moves away or overshoots, the score doesn't fall either.
- **Your notes never rule out a reading that the critic likes,** and take in every complaint so far. Their wording is only tested.
- **Each critic has a plate of at most six spoonfuls that they'd give 100.** That a player could fling one as good isn't proved.
- **A stray spot is a patch of 3 to 150 mm².** Of the patches that are found, exactly those are counted, and no sauce that's found is left out of the patches or counted twice. Finding where one patch ends and the next begins is only tested.

### A sitting

- **A plate gets six spoonfuls,** and flinging more never moves sauce that has landed.
- **The whole plate is reviewed.** What's served is exactly the sauce that has landed, with none still in the air, and the review that opens is of that plate.
- **A critic's preferences stay fixed.** A sitting has one critic, who judges all its plates by one taste.
- **A critic stays until they've finished.** In a season, though, a tab may change to the sitting that's saved. That the page never goes back to an earlier state of the game is only tested.
- **There are three plates at most.** The critic refuses one only if no patch of at least 3 mm² was found on it, or if they've had three or a perfect one. A review demands another exactly when another is allowed.

### The menu

- **The best plate goes on the menu.** It's the sitting's earliest plate with the top score. It's listed with that score, that critic's name and the headline of its own review.
- **Each finished sitting gives one dish.** A lone sitting sends it to the menu once, as it ends. A season sends its dishes each time that it's saved or read back, and a dish is picked to be added exactly when no plate of its sitting is on the menu already. Finding what's on the menu, and adding only what's picked, are only tested.
- **Sorting the menu drops no dish, and repeats none.** The latest is on top, and the others go by score, highest first, with the newer of equals first.

### A season

- **Its critics disagree.** Each orders a dish that the season hasn't had, and would give under 50 to the previous critic's secret plate. The search for the next critic skips nobody who could have come. That the page seats the one that it found is only tested.
- **Its total is exactly the sum of each sitting's best score, and with the marks lost it makes 500.** The losses are listed largest first, and equal ones in the order of the table above. How they divide among the four measurements is only tested.
- **The stars begin at 400, 450 and 480.** The best season has the highest total, and is the earliest of equals. Which verdicts are compared, and waiting until they've been read, are only tested.
- **Playing only moves it forward.** It never changes a critic, takes back a plate or serves a fourth.
- **Catching up with another tab loses nothing that's saved.** A tab takes on every critic and plate of a saved season that's under way, unless it had seen them all and has begun another season. Plates are told apart by a random id. A season that's saved as ended stays ended. This doesn't protect a plate that isn't saved yet.
- **Losing the saved copy neither ends a tab's season nor brings one back.** One that's under way keeps all its critics and plates, and counts as unsaved. That it's then saved again is only tested.
- **A lone sitting never counts toward a season,** and is never interrupted by one.
- **A tab starts no season while it knows of one under way.** Giving up takes a yes, and leaves the same critic and plates.

### What isn't proved

The proofs are about code that finishes. Measuring a plate is proved to come to an end, but not to be free of panics. It isn't proved that inventing a critic ends, that their taste fits the gauges, or that a season can always find five critics. So slow/every_table.stet tries all 99,999 tables, as native code. The gate doesn't run it, so run it after changing the physics, the measuring or a gauge.

These are only tested:

- That the measurements are right for the shapes. The tests use plates worked out by hand, and compare empty space, spots and balance with slower ways of finding them. The sweep is tried on generated ribbons that go to and fro or run past the food, and on dollops at the food's edge. Its bars are tried on generated lines. The figures in the table's last column are tested too.
- That a swipe's speed sets how hard it's flung, and that the sauce stretches, breaks and lands as described, at any frame rate. A critic's perfect plate is flung with the same physics as yours, but drops scatter at random, so you can't repeat it exactly.
- The rest of a review's words. Every barb, headline and closing is checked against the plate or score that it's true of, and so are "Slightly", "Far" and the hour on the clock.
- That the secret is shown only once a sitting is over, and that you plate the dish that the critic ordered. Page tests check both after every event.
- All that's under "How the menu is saved". test/saved_menu.py kills a real Chromium a second after a sitting, has two tabs finish at one instant, and holds up and refuses the reading of the dishes. It also prints how long a menu of 200 dishes takes, which was 1.4 to 1.9 s from opening a new tab.
- All that's under "How a season is saved". A generated test has three tabs serve, give up, crash and save in any order, and another also loses the saved season at any moment. test/saved_season.py kills a real Chromium a second after a plate, has two tabs serve or start at one instant, and holds up and refuses the reading. test/cleared_data.py clears the site's data under a tab that's playing, and test/slow_reading.py watches the menu while each saved file is slow to read.
- That "Next critic" takes about a second at most. The search runs in a worker while you cook. slow/longest_search.py times the longest of all, which was 0.05 s in play, and 0.8 s straight after a reload.
- That at any size of window or font, each remark can be read whole, and the total, the line on going backward and the buttons can be reached, by scrolling if need be. test/review_layout.py tries windows from 320 by 240 up, and fonts from 9 to 72 px.
- That at the ordinary font size, in a window of at least 1280 by 600, a review opens with its first remark, its sum, its total, any line on going backward and its buttons in full view. The later remarks scroll, and where there's less room, the whole review does. A season's progress is in the masthead, and takes no room from it.
- That at the ordinary font size, at 375 by 667, 844 by 390, 915 by 412 and 932 by 430, the plate, the four readings, the sauces, Serve and Wipe are all in view, in or out of a season.
- All that the page shows and does. Page tests play it by mouse, touch and keys, up to a perfect 100, and read back the reviews, the gauges, the menu and pixels of the canvas.

These are checked as the page runs: that a critic's four marks are worth 100 in all, that a drop's radius is above 0 and at most 100 mm, and that each saved dish, season and verdict is well formed.

Nothing checks how the sounds sound, and the saved picture is checked only for its name and size.

## Limits

- A strand counts toward the sweep only where its middle line is on the plate. So a ribbon along the rim may have no sweep, though some of it shows.
- Balance goes by the area that's covered, so heaped sauce weighs no more.
- On a phone, you may have to scroll to the line on going backward.
- A dare link can show the secret of a season's critic, since it seats that critic in a lone sitting.

## Choices where the brief was silent

- "Up to three times" means three plates in all. A plate that scores 100 ends the sitting early.
- The largest fault is the one that cost the most marks. Equal faults go in the order of the table above.
- Of two plates with the same score, the earlier goes on the menu.
- The menu is kept in the browser, and has no limit.
- A critic's taste comes from measuring their perfect plate, so a change to the physics or the measuring can change the taste that an old link seats.
- The keys have two strengths of fling, where a pointer has all those between.
- A reload doesn't resume a lone sitting. The browser asks first if that would lose any sauce, a lone sitting's plates, or anything that hasn't been saved.
- Wipe can't be undone.
- A window that's wider than it's tall, and at most 960 by 512, is laid out as a phone on its side. That takes in 915 by 412 and 932 by 430.
- Once a season has its last plate, it can't be given up. It's under way until its verdict is left, by the button or by Escape, and even if it was opened from the menu. Its last critic then stays, as a lone sitting that's over.
- A tab that catches up opens the latest review. If it had sauce on the plate, it says "Another tab served first.", and keeps that sauce if the critic will take another plate. A plate that was served and lost is gone.
- If two tabs start a season at once, the later one joins the other's.
- When a season ends, its critic stays in every tab that was playing it. If two of them finish that sitting with the same best plate, it goes on the menu once.

## How the menu is saved

Each dish is a record of its own, which is written once, and never changed or removed. So tabs don't write over each other, and a dish outlasts a killed browser.

- A damaged dish is left where it is, and the menu counts it, as in "1 saved dish couldn't be read."
- The menu says "Nothing yet" only if it has been read, and has no dish, sound or damaged. Otherwise it says that it's still reading, or that the browser refused.
- A dish that can't be saved is shown with a warning, and is tried again along with the next one.
- Earlier versions saved the whole menu as one text, under "menu", and put a damaged one under "menu.unread". Each visit copies the readable dishes that haven't been copied yet, and leaves both texts as they are. That includes a dish that an old tab has added since. A text that's no longer JSON is cut where each dish begins, and each piece that can't be read counts as one dish.
- If the copying fails, those dishes are still shown, and the next visit tries again. There's no warning, since nothing is lost, though the browser still asks before leaving.

## How a season is saved

The season is one file in the browser, with its tables, its plates and a checksum. The reviews are worked out again on resuming, so a change to the physics or the measuring can change a saved season's scores, or make it unreadable. Dishes and verdicts that are already on the menu keep their scores.

- Each change shows at once, and is on disk a moment later. A tab takes a lock, reads the file, and writes only if it loses nothing that's there. So the first plate to be saved is the one that counts.
- A browser has locks only on https or localhost. Elsewhere a season still works, but of two tabs that save within a few milliseconds, the later can replace the earlier's plate, and both may list a dish.
- Without a dare link, nobody is seated until the file has been read. No season is offered until then.
- A season's dish is written after the plate that ends its sitting, under the id of its best plate. Resuming writes any that a crash kept back, and never a second for the same sitting, even if another of its plates is now the best.
- A verdict that's the best so far is a record of its own, like a dish. A damaged one is counted on the menu, and the next best is shown.
- If saving fails, the warning has "Try again", and each later change tries too.
- If the saved season is damaged or removed, an open tab that has it under way saves it again, with its dishes, as soon as it notices. That's by its next plate at the latest, and includes a tab where the season is waiting. A sound saved season still comes first.
- A tab doesn't save again a season that it had saved or found as ended, and if another tab does, it ends that copy. But a tab that has slept through later plates or the ending, with no other tab open, can put back only what it knew.
- A damaged season that no open tab can mend is left where it is, and is mentioned on each visit, until a new one takes its place. The page says the same if the browser refuses its storage.

## The code

In site/src, rules/ has the physics, the measuring and the judging, with no vars or views. paint/ draws on the canvas, views/ has the markup, house.stet has the sitting, the season and the menu, saving.stet keeps the season in the browser, and game.stet has the rest of the state. rules/review.stet, rules/sitting.stet and rules/season.stet are the places to start.

The page uses Stet's look, icons, dialog, tabs, toasts, tooltips and shortcuts. It leaves these parts:

- extra/data_table, since a review is four sentences in an order that mustn't be sorted, the marks lost are the same, and the menu is a set of pictures.
- `row_height` for the long menu, since it doesn't work in a grid of several columns. Every dish is listed, and its picture is painted when it's scrolled to.
- `storage.records` for the season, since the later of two tabs' saves wins there, and here the earlier has to.
- extra/gestures, which pans and zooms, where a flick needs the whole path of a swipe and its timing.
- extra/undo, since sauce can't be unflung. You wipe the plate instead.
