.stage { position: relative; overflow: hidden; background: #16302a; user-select: none; }

canvas { position: absolute; inset: 0; width: 100%; height: 100%; }
#air { pointer-events: none; }

/* A finger scrolls the page as usual, except while it could be flinging sauce. */
.armed { cursor: crosshair; touch-action: none; }
canvas:focus-visible { outline: 2px solid var(--gold); outline-offset: -3px; }

.hint {
  position: absolute;
  bottom: 12.5%;
  left: 50%;
  display: grid;
  width: max-content;
  max-width: 94%;
  margin: 0;
  padding: 0.5rem 1.2rem 0.6rem;
  border: 1px solid var(--brass);
  border-radius: 0.5rem;
  background: var(--sheer-bottle-green);
  color: var(--cream);
  font-size: 0.85rem;
  text-align: center;
  translate: -50%;
  pointer-events: none;
}
.hint b { color: var(--gold); font: italic 600 1.2rem var(--font-heading); }

@media (max-width: 30rem) or (max-height: 32rem) {
  .hint { padding: 0.3rem 0.6rem 0.4rem; font-size: 0.75rem; }
  .hint b { font-size: 1.05rem; }
}
