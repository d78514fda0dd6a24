# Sauce for the Critic

Fling sauce at a plate from across the kitchen, and have a fussy critic measure what landed. You get three plates to learn that critic's tastes, and the best goes on your menu.

It's a web page written in Stet, drawn on a 2D canvas. Stet's pages are experimental, and this one has been tried only in Chromium.

    stet run --watch    # serves it at http://127.0.0.1:8080, and needs Node 22.15 or later
    stet test           # the page's tests need Chromium
    stet prove

## How to play

1. **Fling.** Choose a sauce, swipe across the plate and let go. A slow swipe lays a ribbon, a fast one spatters, and a tap drops a dollop. A plate gets six spoonfuls, and wiping it is free.
2. **Serve.** Choose any remark in the review, and what it measured is drawn on the plate in blue.
3. **Learn.** Your notes strike out what the critic has refused, and follow the next plate as you make it. At the end, "The secret" shows what they wanted.

From the menu you can save a dish as a picture, or copy a link that seats the same critic for a friend. The game can also be played by keyboard, and `?` lists the keys.

| The critic measures | Which is |
|-|-|
| Balance | how far the sauce's center of weight is from the middle of the 280 mm plate |
| Empty space | the share of the plate that has neither food nor sauce on it |
| Stray spots | the number of separate patches of sauce from 3 to 150 mm² |
| Longest sweep | the longest unbroken strand from one spoonful, along its curve |

Sauce that's off the plate or under the food doesn't count.

## The rules, and what's proved

These are proved, for every critic and every plate:

- **Every complaint points to something measured.** A review has one mark for each of the four measurements of the plate that was served. Each remark begins with its measurement, and is a complaint exactly when that's outside what the critic likes. A complaint always costs marks, and nothing else does.
- **A critic's preferences stay fixed.** A sitting's critic never changes, and all its plates are judged by that critic's one taste.
- **The largest fault is mentioned first.** Remarks are in order of the marks that they cost.
- **The score is exactly the sum of the listed whole-number marks,** and is from 0 to 100.
- **There are three plates at most.** One is refused only if it has no sauce on it, or the critic has had three or a perfect one.
- **The dish for the menu is the best one.** It's a plate that was served, with its own score, and no plate in the sitting scored more. A full menu never drops a dish while a worse one that it already had stays.
- **The critic plays fair.** Moving a measurement toward what they like, without overshooting, never lowers its mark. The bounds in your notes never rule out a reading that they like. For each critic there's a plate that they'd give 100.

These are only tested:

- That the measurements are right for the shapes. The tests use plates worked out by hand, and compare empty space with a slower way of counting it. The proofs assume that measuring a plate, and inventing a critic, come to an end.
- That the sauce stretches, breaks and lands as described, at any frame rate, and that a critic's perfect plate takes no more than six spoonfuls. It's flung with the same physics as yours, but drops scatter at random, so you can't repeat it exactly.
- The rest of a remark's words, such as "Far fewer spots".
- All that the page shows and does. Page tests play it by mouse, touch and keys, and read back the reviews, the gauges, the menu and pixels of the canvas.

Nothing checks how the sounds sound, and the saved picture is checked only for its name and size.

## Choices where the brief was silent

- "Up to three times" means three plates in all. A plate that scores 100 ends the sitting early.
- The largest fault is the one that cost the most marks. Equal faults go in the order of the table above.
- Of two plates with the same score, the earlier goes on the menu.
- The menu is kept in the browser, and holds twelve dishes. After that, its lowest score makes room.
- A sitting isn't saved, so a reload starts a new one.

## The code

In site/src, rules/ has the physics, the measuring and the judging, with no vars or views. paint/ draws on the canvas, views/ has the markup, and game.stet has the state. rules/review.stet and rules/sitting.stet are the places to start.

The page uses Stet's look, icons, dialog, tabs, toasts, tooltips and shortcuts. It leaves these parts:

- extra/data_table, since a review is four sentences in an order that mustn't be sorted, and the menu is a set of pictures.
- extra/gestures, which pans and zooms, where a flick needs the whole path of a swipe and its timing.
- extra/undo, since sauce can't be unflung. You wipe the plate instead.
