.help {
  width: min(38rem, 100vw - 1.5rem);
  max-width: none;
  background: var(--cream);
  color: var(--ink);
}

h2 { font: italic 600 1.8rem var(--font-heading); outline: none; }
h3 { font: 700 1.15rem var(--font-heading); }
ol, p { margin-block: 0; font: 1rem / 1.35 var(--font-heading); }
li + li { margin-top: 0.4rem; }

.keys { display: block; columns: 14rem; font-size: 0.85rem; }
.keys :global(div) { break-inside: avoid; }
