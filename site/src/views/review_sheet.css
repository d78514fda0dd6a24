article { display: flex; flex-direction: column; flex: 1; min-height: 0; }

h3 {
  margin: 0 0 0.5rem;
  font: italic 600 1.5rem / 1.15 var(--font-heading);
  outline: none;
  animation: appear 0.4s backwards;
}

/* On a laptop only the remarks scroll, so the total and the buttons stay in view. */
ol { margin: 0 -0.6rem; padding: 0 0.6rem; overflow-y: auto; list-style: none; }

/* In a smaller dining room that would leave less than a remark, so the whole review scrolls. */
@container (height < 34rem) or ((width < 27rem) and (height < 38rem)) {
  article { margin-inline: -0.6rem; padding-inline: 0.6rem; overflow-y: auto; }
  ol { flex: none; }
  article > :global(footer) { position: static; }
}

li {
  --pen: var(--green-pen);
  margin: 0;
  border-top: 1px solid var(--rule);
  animation: appear 0.4s 0.3s backwards;
}
li.complaint { --pen: var(--red-pen); }
li:nth-child(2) { animation-delay: 0.55s; }
li:nth-child(3) { animation-delay: 0.8s; }
li:nth-child(4) { animation-delay: 1.05s; }

.remark {
  display: grid;
  grid-template: "aspect mark" auto "words mark" auto / 1fr auto;
  gap: 0.1rem 0.9rem;
  width: calc(100% + 1.2rem);
  margin-inline: -0.6rem;
  padding: 0.5rem 0.6rem;
  border-radius: 0;
  color: inherit;
  text-align: start;
}
.remark:focus-visible { outline-offset: -2px; }
.remark:hover { background: var(--faint-pencil-wash); }
.remark[aria-pressed="true"] {
  background: var(--pencil-wash);
  box-shadow: inset 3px 0 var(--blue-pencil);
}
.remark[aria-pressed="true"] .aspect { color: var(--blue-pencil); }
.aspect {
  grid-area: aspect;
  color: var(--faded-ink);
  font-size: 0.7rem;
  font-weight: 700;
  letter-spacing: 0.1em;
  text-transform: uppercase;
}
.words { grid-area: words; font: 1rem / 1.3 var(--font-heading); }
.order { display: inline-block; color: var(--pen); font-weight: 600; }
.mark { grid-area: mark; align-self: center; white-space: nowrap; }
.points { color: var(--pen); font: 700 1.5rem var(--font-heading); }
small { color: var(--faded-ink); }

.total {
  display: flex;
  align-items: baseline;
  justify-content: end;
  gap: 0.6rem;
  margin: 0;
  padding-block: 0.3rem;
  border-top: 3px double var(--ink);
  font: 1.15rem var(--font-heading);
  animation: appear 0.4s 1.3s backwards;
}
.total strong { font-size: 2.6rem; line-height: 1; }

/* The critic pounces: this arrives with the first remark, and doesn't wait for the total. */
#setback {
  margin: 0.1rem -0.6rem 0;
  padding: 0.45rem 0.6rem;
  border-radius: 0.25rem;
  background: var(--red-pen);
  color: white;
  font: 700 1.05rem / 1.2 var(--font-heading);
  text-align: center;
  text-wrap: balance;
  animation: appear 0.4s 0.3s backwards;
}

/* From below, the last remark would give its list a scroll bar for a moment. */
@keyframes appear { from { opacity: 0; translate: 0 -0.4rem; } }
@media (prefers-reduced-motion: reduce) { h3, li, .total, #setback { animation: none; } }
