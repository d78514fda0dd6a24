.season-bar {
  display: flex;
  align-items: center;
  gap: 0.9rem;
  min-width: 0;
  margin-inline: 0.75rem;
}

p { margin: 0; white-space: nowrap; }
#progress { color: var(--gold); font: italic 600 1.15rem var(--font-heading); }
#season-total { color: var(--linen); font-size: 0.85rem; }
#season-total b { color: var(--cream); font: 700 1.25rem / 1 var(--font-heading); }
.aside { color: var(--linen); font: italic 0.95rem / 1.1 var(--font-heading); white-space: normal; }

/* Each sitting is a little plate, which gets its score when the critic has finished. */
ol { display: flex; gap: 0.25rem; margin: 0; padding: 0; list-style: none; }
li {
  display: grid;
  place-items: center;
  width: 1.9rem;
  height: 1.9rem;
  margin: 0;
  border: 1px solid #4d635b;
  border-radius: 50%;
  font-size: 0.8rem;
  font-weight: 700;
}
.seated { border: 2px solid var(--gold); }
.finished { border: 0; background: var(--cream); color: var(--ink); }

.start { flex: none; background: var(--gold); color: var(--ink); font-weight: 700; }
.give-up { color: var(--linen); font-size: 0.8rem; }
.give-up:not(:hover) { background: none; }
