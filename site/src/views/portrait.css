svg {
  flex: none;
  width: 5.6rem;
  height: 5.6rem;
  border-radius: 50%;
  background: #c8d3bd;
  box-shadow: 0 0 0 2px var(--cream), 0 0 0 4px var(--brass);
}

.line, .brow, .mouth, .frames { fill: none; stroke-linecap: round; stroke-linejoin: round; }
.line { stroke: #40261a; stroke-width: 1.2; }
.brow { stroke: var(--ink); stroke-width: 2.4; }
.mouth { stroke: #6e1c1c; stroke-width: 2.2; }
.frames { stroke: #8a6414; stroke-width: 1.3; }
