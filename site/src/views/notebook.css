h3 { margin: 0 0 0.4rem; font: italic 600 1.35rem / 1.2 var(--font-heading); }
.lead { margin: 0 0 0.7rem; font: 1rem / 1.35 var(--font-heading); }

ul { margin: 0; padding: 0; list-style: none; }
li {
  display: grid;
  grid-template-columns: 1fr auto 1fr;
  align-items: baseline;
  margin: 0;
  padding: 0.55rem 0 0.4rem;
  border-top: 1px solid var(--rule);
}

.aspect {
  grid-area: 1 / 1 / 2 / 3;
  color: var(--faded-ink);
  font-size: 0.7rem;
  font-weight: 700;
  letter-spacing: 0.1em;
  text-transform: uppercase;
}
.note { grid-area: 1 / 1 / 2 / 4; justify-self: end; font: italic 0.95rem var(--font-heading); }
.now { color: var(--blue-pencil); font-size: 0.8rem; font-weight: 700; }
small { color: var(--faded-ink); font-size: 0.75rem; }
small:last-child { justify-self: end; }

.track {
  position: relative;
  grid-column: 1 / -1;
  height: 0.6rem;
  margin: 0.85rem 0.5rem 0.35rem;
  border-radius: 1rem;
  background: #e4d7bc;
}
.track > * { position: absolute; }

.zone { height: 100%; border-radius: 1rem; }
.wrong {
  background: repeating-linear-gradient(-45deg, var(--pale-red-pen) 0 2px, #eccdbf 2px 5px);
}
.wanted {
  top: -0.25rem;
  height: 1.1rem;
  min-width: 0.4rem;
  border-radius: 0.2rem;
  background: #78bd88;
}

.pin {
  top: 50%;
  width: 1.05rem;
  border-radius: 50%;
  background: var(--green-pen);
  box-shadow: 0 0 0 1px var(--cream);
  color: white;
  font-size: 0.68rem;
  line-height: 1.05rem;
  text-align: center;
  translate: -50% -50%;
}
.pin.missed { background: var(--red-pen); }

.needle {
  bottom: 0.5rem;
  width: 0.8rem;
  height: 0.8rem;
  border-radius: 50% 50% 0 50%;
  background: var(--blue-pencil);
  box-shadow: 0 0 0 1.5px var(--cream);
  rotate: 45deg;
  translate: -50%;
}
@media (prefers-reduced-motion: no-preference) { .needle { transition: left 0.4s; } }
