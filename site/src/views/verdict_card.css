.verdict {
  width: min(58rem, 100vw - 2rem);
  max-width: none;
  padding: 1.1rem clamp(0.75rem, 4vw, 2.5rem);
  border: 6px double var(--brass);
  border-radius: 0.25rem;
  background: radial-gradient(ellipse at 50% 20%, #2a4d43, var(--bottle-green) 75%);
  box-shadow: 0 0 0 0.4rem var(--bottle-green), 0 1rem 3rem rgb(0 0 0 / 0.6);
  color: var(--cream);
  font-family: var(--font-heading);
  text-align: center;
}
.verdict::backdrop { background: rgb(6 12 10 / 0.85); }
.verdict > :not(hgroup) { margin-block: 0.7rem 0; }

hgroup { display: block; outline: none; }
hgroup p, .losses h3 {
  margin: 0;
  color: var(--linen);
  font: 0.75rem var(--font-heading);
  letter-spacing: 0.3em;
  text-transform: uppercase;
}
h2 { margin: 0; color: var(--gold); font: italic 600 2.4rem / 1.1 var(--font-heading); }

ol { margin: 0; padding: 0; list-style: none; }
li { margin: 0; }

/* The plates are brought out one at a time, and then come the sum and the stars. */
.courses { display: flex; flex-wrap: wrap; justify-content: center; gap: 0.5rem 2%; }
.courses li {
  display: grid;
  align-content: start;
  width: 18%;
  line-height: 1.15;
  animation: arrive 0.5s backwards;
}
.courses li:nth-child(2) { animation-delay: 0.2s; }
.courses li:nth-child(3) { animation-delay: 0.4s; }
.courses li:nth-child(4) { animation-delay: 0.6s; }
.courses li:nth-child(5) { animation-delay: 0.8s; }
.courses :global(canvas) { max-width: max(20vh, 5rem); margin-inline: auto; }
.courses b { color: var(--gold); font-size: 1.5rem; }
cite { color: inherit; font-size: 0.95rem; }
small { color: var(--faded-linen); font-size: 0.8rem; }

#season-sum {
  border-top: 3px double var(--brass);
  padding-top: 0.4rem;
  font-size: clamp(0.95rem, 4.2vw, 1.5rem);
  line-height: 1;
  animation: arrive 0.5s 1s backwards;
}
#season-sum strong { color: var(--gold); font-size: 2em; }

.outcome {
  display: grid;
  grid-template-columns: 1fr 1fr;
  align-items: center;
  gap: 1rem 2.5rem;
  animation: arrive 0.5s 1.3s backwards;
}
.award { font-size: 3.2rem; line-height: 1; }
.award h3 { margin: 0.2rem 0; font: italic 600 1.15rem / 1.2 var(--font-heading); }
.outcome p { margin: 0; color: var(--linen); font-size: 1rem; }

.stars { display: inline-flex; vertical-align: middle; }
.stars svg { width: 1em; height: 1em; fill: none; stroke: #8d7f62; stroke-linejoin: round; }
.stars .earned { fill: #f0be45; stroke: #b88a25; }
.award .earned {
  filter: drop-shadow(0 0 0.6rem var(--gold-glow));
  animation: shine 0.6s 1.5s backwards;
}
.award .earned:nth-child(2) { animation-delay: 1.8s; }
.award .earned:nth-child(3) { animation-delay: 2.1s; }

.losses li { display: grid; grid-template-columns: 1fr auto; text-align: start; line-height: 1.5; }
.losses i {
  grid-column: 1 / -1;
  height: 0.25rem;
  border-radius: 1rem;
  background: var(--pale-red-pen);
}

footer { justify-content: center; font-family: var(--font-sans); }
.leave { min-height: 2.75rem; background: var(--gold); color: var(--ink); font-weight: 700; }

@keyframes arrive { from { opacity: 0; translate: 0 -0.75rem; } }
@keyframes shine { from { opacity: 0; scale: 2.5; rotate: -70deg; } }
@media (prefers-reduced-motion: reduce) {
  .courses li, #season-sum, .outcome, .award .earned { animation: none; }
}

@media (max-width: 36rem) {
  hgroup p { letter-spacing: 0.15em; }
  .courses li { width: 32%; }
  .outcome { grid-template-columns: 1fr; }
}
