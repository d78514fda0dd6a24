@import "stet/look";

@palette { color: #9b1b3c; gray: warm }

:root {
  color-scheme: light;
  --font-heading: "Iowan Old Style", "Palatino Linotype", Palatino, Georgia, "Liberation Serif", serif;

  /* The dining room and the menu: ink, pen and pencil on paper. */
  --cream: #f8f1e1;
  --ink: #2a2019;
  --faded-ink: #6d5d4c;
  --rule: #dccdb0;
  --red-pen: #b3202c;
  --pale-red-pen: #c9575e;
  --green-pen: #2c6e3f;
  --blue-pencil: #1450d2;
  --pencil-wash: rgb(20 80 210 / 0.08);
  --faint-pencil-wash: rgb(20 80 210 / 0.05);

  /* The masthead, the kitchen and the verdict: light words on a dark ground, with brass trim. */
  --bottle-green: #12211d;
  --sheer-bottle-green: rgb(18 33 29 / 0.94);
  --linen: #d8c8ae;
  --faded-linen: #c4b195;
  --pale-pencil: #b9d0ff;
  --gold: #e8c477;
  --gold-glow: #e8c477aa;
  --brass: #c39a4a;
  --dark-brass: #6d5020;
}

body { background: var(--cream); }

.restaurant {
  display: grid;
  grid-template: auto minmax(0, 1fr) / minmax(0, 1fr);
  height: 100dvh;
  min-width: 12rem;
  min-height: 32rem;
}
.restaurant > main {
  display: grid;
  grid-template: minmax(0, 1fr) / minmax(0, 1fr) clamp(23rem, 34vw, 31rem);
}
.kitchen { display: grid; grid-template: minmax(0, 1fr) auto / minmax(0, 1fr); }

.masthead {
  display: flex;
  align-items: center;
  gap: 0.25rem;
  min-height: 3.25rem;
  padding: 0 0.75rem 0 1.25rem;
  background: var(--bottle-green);
  color: var(--cream);
}
.masthead h1 { margin: 0 auto 0 0; font-size: 1.5rem; font-weight: 600; white-space: nowrap; }
.masthead > button { color: var(--cream); }
.masthead > button:not(:hover) { background: none; }
.masthead em { color: var(--gold); font-weight: 400; }

/* At the foot of the window, a toast would cover the buttons that go on with the game. */
.toasts.over-kitchen { --toasts-inset: 5.25rem auto auto 1rem; }

/* The phone's layout, for a narrow screen or a large phone on its side. All of it is here, so that
   its boundary is written once. The views' own sheets come later, so a rule for one of their
   elements names an ancestor too, which makes it outweigh theirs. */
@media (max-width: 56rem), (max-width: 60rem) and (max-height: 32rem) {
  /* The kitchen fits in the first screenful. */
  .restaurant { --masthead: 3.25rem; height: auto; }
  .restaurant > main { grid-template: auto auto / minmax(0, 1fr); }
  .kitchen { grid-template-rows: min(124vw, max(100svh - var(--masthead) - 13rem, 14rem)) auto; }
  .masthead { gap: 0; min-height: var(--masthead); padding-inline: 0.75rem 0.25rem; }
  .masthead h1 { font-size: clamp(0.9rem, 4.6vw, 1.3rem); }

  /* The season's progress is smaller. */
  .masthead .season-bar { gap: 0.5rem; }
  .season-bar #progress { font-size: 1rem; }
  .season-bar #season-total {
    display: grid;
    justify-items: center;
    font-size: 0.7rem;
    line-height: 1.1;
  }
  .season-bar #season-total b { font-size: 1.05rem; }
  .season-bar ol { gap: 0.15rem; }
  .season-bar li { width: 1.6rem; height: 1.6rem; font-size: 0.72rem; }
  .season-bar .give-up {
    width: 4.2rem;
    padding: 0;
    font-size: 0.7rem;
    line-height: 1.15;
    white-space: normal;
  }

  /* The station has rows for the readings, the sauces and the buttons. */
  .kitchen .station {
    flex-wrap: wrap;
    align-content: space-evenly;
    justify-content: center;
    gap: 0.3rem;
    min-height: 4.5rem;
    padding: 0.4rem 0.75rem;
  }
  .station .caption { font-size: 1rem; }
  .station .readings { display: grid; }
  .station .pots { flex-basis: 100%; justify-content: center; gap: 0.25rem; min-width: 0; }
  .station .pot { flex: 0 1 4.4rem; width: 4.4rem; min-width: 0; font-size: 0.85rem; }
  .station .actions { display: flex; flex-wrap: wrap; justify-content: center; gap: 0.6rem; }
  .station .spoonfuls { grid-auto-flow: row; align-items: normal; }

  /* The dining room is under the kitchen, and scrolls with the page. */
  .restaurant .dining-room { container-type: normal; }
  .restaurant .dining-room [role="tablist"] { margin-inline: 1rem; }
  .dining-room header { padding-inline: 1rem; }
  .dining-room header svg { width: 4.25rem; height: 4.25rem; }
  .dining-room .sheet { padding-inline: 1rem; overflow-y: visible; }
  .dining-room .sheet footer { position: static; }

  /* On an upright phone, the season takes a second row of the masthead. */
  @media (max-width: 46rem) {
    .masthead:has(.season-bar > *), .masthead:has(.season-bar > *) + main { --masthead: 5.25rem; }
    .masthead { flex-wrap: wrap; }
    .masthead .season-bar {
      flex-basis: 100%;
      justify-content: center;
      order: 1;
      gap: 0.25rem min(2.5vw, 1rem);
      margin: 0;
      padding-right: 0.5rem;
    }
    .masthead .season-bar:empty { display: none; }
    .season-bar li { width: min(1.6rem, 7vw); height: min(1.6rem, 7vw); }
  }

  /* On a phone that's on its side, the station is beside the plate. */
  @media (max-height: 32rem) and (orientation: landscape) {
    .kitchen { grid-template: max(100svh - var(--masthead), 13rem) / minmax(0, 1fr) 23rem; }
    .kitchen .station { border-top: 0; border-left: 2px solid var(--dark-brass); }
  }
}
