.dining-room {
  container-type: size;
  display: flex;
  flex-direction: column;
  min-height: 0;
  background: var(--cream);
  color: var(--ink);
  box-shadow: -6px 0 18px rgb(0 0 0 / 0.35);
  z-index: 1;
}

.waiting { margin: auto; color: var(--faded-ink); font: italic 1.2rem var(--font-heading); }

header { display: flex; align-items: center; gap: 1rem; padding: 0.9rem 1.5rem 0.25rem; }
hgroup { display: grid; gap: 0.1rem; margin: 0; }
hgroup small {
  color: var(--red-pen);
  font-size: 0.7rem;
  font-weight: 700;
  letter-spacing: 0.12em;
  text-transform: uppercase;
}
h2 { margin: 0; font: 700 1.7rem / 1.1 var(--font-heading); }
hgroup p { margin: 0; color: var(--faded-ink); font: 0.95rem var(--font-heading); }

.dining-room :global([role="tablist"]) { flex: none; margin: 0 1.5rem; }

.tab-score {
  padding: 0.05rem 0.4rem;
  border-radius: 1rem;
  background: var(--ink);
  color: var(--cream);
  font-size: 0.75rem;
}

.sheet {
  display: flex;
  flex: 1;
  flex-direction: column;
  min-height: 0;
  margin: 0;
  padding: 0.9rem 1.5rem 0;
  overflow-y: auto;
}
