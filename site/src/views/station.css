.station {
  display: flex;
  flex-wrap: wrap;
  align-items: center;
  justify-content: space-between;
  gap: 0.5rem 1.5rem;
  min-height: 7.3rem;
  padding: 0.6rem 1.25rem;
  border-top: 2px solid var(--dark-brass);
  background: linear-gradient(#33241a, #21170f);
  color: var(--cream);
}

.readings {
  display: none;
  flex-basis: 100%;
  grid-template-columns: repeat(4, minmax(0, 5.5rem));
  justify-content: center;
  gap: 0;
  min-width: 0;
  margin: 0;
}
.readings div { display: block; text-align: center; white-space: nowrap; }
dt { color: var(--faded-linen); font-size: 0.7rem; line-height: 1.2; }
dd { margin: 0; color: var(--pale-pencil); font-size: 1rem; font-weight: 700; line-height: 1.2; }

.pots { display: flex; gap: 0.25rem; }

.pot {
  display: grid;
  justify-items: center;
  gap: 0;
  width: 4.4rem;
  padding: 0.3rem 0;
  line-height: 1.2;
  font-size: 0.85rem;
  text-align: center;
}
.pot svg {
  width: 3rem;
  height: 3rem;
  margin-bottom: 0.4rem;
  border-radius: 50%;
  box-shadow: 1px 3px 6px rgb(0 0 0 / 0.6);
  transition: scale 0.15s, box-shadow 0.15s;
}
.pot:hover svg { scale: 1.06; }
.pot span { text-transform: capitalize; }
.pot small { color: var(--faded-linen); font: italic 0.8rem var(--font-heading); }
.pot[aria-pressed="true"] { background: none; color: var(--gold); font-weight: 600; }
.pot[aria-pressed="true"] svg { box-shadow: 0 0 0 2px #2a1d14, 0 0 0 4px var(--gold); }
.glint { fill: none; stroke: rgb(255 255 255 / 0.6); stroke-width: 1.6; stroke-linecap: round; }

.actions { display: flex; align-items: center; gap: 0.6rem; }

.actions button { min-height: 2.75rem; background: #4a3826; color: var(--cream); }
.actions .serve {
  padding-inline: 1.3rem;
  background: var(--gold);
  color: var(--ink);
  font-weight: 700;
}

.caption { flex: 1; margin: 0; font: italic 1.2rem / 1.35 var(--font-heading); text-align: center; }
.caption b { display: block; color: var(--pale-pencil); font-weight: 400; }
.caption small { color: var(--faded-linen); font: 0.8rem var(--font-sans); }

.spoonfuls {
  display: grid;
  gap: 0.3rem;
  min-width: 6.6rem;
  margin: 0;
  font-size: 0.8rem;
  color: var(--linen);
}
.pips { display: flex; gap: 0.3rem; }
.pips i {
  width: 0.7rem;
  height: 0.7rem;
  border-radius: 0 50% 50% 50%;
  rotate: 45deg;
  background: var(--gold);
}
.pips .spent { background: #58452f; }

/* Beside the dining room in a small window, the station has to fit in less width. On a phone it has
   room again, and style.css spreads it back out. */
@media (width < 76rem) {
  .station { flex-wrap: nowrap; gap: 0.5rem; padding-inline: 0.6rem; }
  .pots { gap: 0; }
  .pot { width: 3.9rem; font-size: 0.8rem; }
  .actions { display: grid; grid-template-columns: auto auto; gap: 0.4rem; }
  .spoonfuls { grid-column: span 2; grid-auto-flow: column; align-items: center; }
}
