.dials { display: grid; grid-template-columns: repeat(3, 1fr); gap: 0.4rem 0.5rem; }

.dial {
  --face-width: 5.2rem;
  position: relative;
  display: grid;
  justify-items: center;
  padding: 0.2rem 0;
  border-radius: var(--radius);
}

.dial:has(:focus-visible) { outline: 2px solid var(--primary); }
svg { width: var(--face-width); }

/* Its track is as wide as the face, which puts each level under its notch. */
input {
  position: absolute;
  inset: 0;
  width: 100%;
  height: 100%;
  margin: 0;
  padding-inline: calc((100% - var(--face-width)) / 2);
  opacity: 0;
  cursor: ew-resize;
  touch-action: pan-y;
}

.face { fill: #fffdf6; stroke: var(--brass); stroke-width: 3; stroke-linejoin: round; }
.dial:hover .face { fill: #fff3cf; }
.notch { stroke: #d9ccb2; stroke-width: 3.5; stroke-linecap: round; }
.notch.reached { stroke: var(--primary); }
.needle { fill: var(--walnut); transition: rotate 0.18s ease-out; }
.hub { fill: var(--brass); stroke: var(--walnut); }

.name {
  font-size: 0.68rem;
  letter-spacing: 0.08em;
  text-transform: uppercase;
  color: var(--muted-foreground);
}

.reading { font: italic 1.02rem/1.15 var(--font-heading); }
