footer {
  position: sticky;
  bottom: 0;
  display: flex;
  flex-wrap: wrap;
  align-items: center;
  justify-content: end;
  gap: 0.4rem 0.75rem;
  margin-top: auto;
  padding: 0.6rem 0 1rem;
  background: var(--cream);
}

p { flex: 1 1 8rem; margin: 0; font: 1.05rem / 1.2 var(--font-heading); }
.closing { font-style: italic; }
.closing:has(+ #outcome) { flex-basis: 100%; }
#outcome { font-weight: 700; }

button { min-height: 2.75rem; padding-inline: 0.9rem; }
button:not(.primary, :hover) { background: #e9dcc1; }
