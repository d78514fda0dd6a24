.stage { position: relative; overflow: hidden; background: #16302a; user-select: none; }

canvas { position: absolute; inset: 0; width: 100%; height: 100%; }

/* A finger scrolls the page as usual, except while it could be flinging sauce. */
.armed { cursor: crosshair; touch-action: none; }
