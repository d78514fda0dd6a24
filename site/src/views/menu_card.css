.menu-card {
  width: min(54rem, 100vw - 2rem);
  max-width: none;
  padding: 1.5rem clamp(0.75rem, 4vw, 2.5rem);
  border-radius: 0.25rem;
  background: var(--cream);
  color: var(--ink);
  border: 6px double var(--brass);
  box-shadow: 0 0 0 0.4rem var(--cream), 0 1rem 3rem rgb(0 0 0 / 0.5);
  font-family: var(--font-heading);
}

.close { position: absolute; top: 0.5rem; right: 0.5rem; }

hgroup { display: block; text-align: center; }
hgroup p {
  margin: 0;
  color: var(--red-pen);
  font-size: 0.8rem;
  letter-spacing: 0.3em;
  text-transform: uppercase;
}
h2 { margin: 0; font: italic 600 2.4rem var(--font-heading); }
.aside { color: var(--faded-ink); font-size: 1.05rem; font-style: italic; text-align: center; }

.best-season {
  display: flex;
  flex-wrap: wrap;
  align-items: center;
  justify-content: center;
  gap: 0 0.75rem;
  margin: 0;
  padding-block: 0.4rem;
  border-block: 1px solid var(--rule);
  font-size: 1.3rem;
}
.best-season b { color: var(--red-pen); }
.best-season button { min-height: 1.75rem; font: 0.9rem var(--font-sans); }

ul {
  display: grid;
  grid-template-columns: repeat(auto-fill, minmax(min(20rem, 100%), 1fr));
  gap: 0.75rem 2rem;
  margin: 0;
  padding: 0;
  list-style: none;
}
li {
  display: grid;
  grid-template-columns: 7.5rem minmax(0, 1fr);
  align-items: center;
  gap: 0.75rem;
  margin: 0;
}

h3 {
  display: flex;
  align-items: baseline;
  gap: 0.4rem;
  margin: 0;
  font: 700 1.1em / 1.15 var(--font-heading);
}
h3::before { content: ""; flex: 1; order: 1; border-bottom: 2px dotted #b9a47e; }
h3 b { order: 2; color: var(--red-pen); font-size: 1.25em; }
.garnish { margin: 0.1em 0 0.5em; color: var(--faded-ink); line-height: 1.25; }
blockquote {
  margin: 0;
  padding: 0;
  border: 0;
  color: inherit;
  font-style: italic;
  line-height: 1.25;
}
cite { display: block; color: var(--faded-ink); font: 0.75rem / 1.6 var(--font-sans); }
.share { gap: 0 0.9rem; font: 0.75rem var(--font-sans); }
.share button { display: inline-flex; gap: 0.3rem; min-height: 1.75rem; font-size: inherit; }
.newest .share { margin-top: 0.75rem; font-size: 0.9rem; }
.ribbon {
  color: var(--red-pen);
  font: 700 0.7rem var(--font-sans);
  letter-spacing: 0.12em;
  text-transform: uppercase;
}

.newest {
  grid-column: 1 / -1;
  grid-template-columns: 19rem minmax(0, 1fr);
  gap: 0.25rem 2rem;
  font-size: 1.3rem;
}
.newest:not(:only-child) { padding-bottom: 0.75rem; border-bottom: 1px solid var(--rule); }

footer { justify-content: center; font-family: var(--font-sans); }
footer button { min-height: 2.75rem; }

@media (max-width: 44rem) {
  li { grid-template-columns: 6rem minmax(0, 1fr); }
  .newest { grid-template-columns: minmax(0, 1fr); font-size: 1.1rem; }
  .newest :global(canvas) { max-width: 17rem; margin-inline: auto; }
}
