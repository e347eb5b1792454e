#planting {
  position: absolute;
  inset: 0;
  width: 100%;
  cursor: crosshair;
  touch-action: none;
  outline: none;
}
.taken { fill: #1b0b04; opacity: 0.35 }
.reach { fill: #ff5540; fill-opacity: 0.3; stroke: #ff5540; stroke-width: 8 }
.reach.free { fill: var(--banana); fill-opacity: 0.2; stroke: var(--banana) }

.planting-bar {
  display: flex;
  flex-wrap: wrap;
  align-items: center;
  gap: 0.4rem;
  padding: 0.45rem 0.75rem;
  background: var(--card);
  border-radius: 9px;
}
p { flex: 1; margin: 0 }
span { display: block; font-size: 0.85rem }

/* The picture and the bar have to fit the window together. The rest of this file places them in
   hillside.stet's frame, which has the class `planting` meanwhile.

   Unless a rule further down applies, the bar is below the picture. Its row has room for its longest
   words, so that nothing shifts as they change. */
:global(.frame.planting) {
  --bar-height: 5.5rem;
  --bar-gap: 0.5rem;
  --spare-height: 0.5rem;  /* So that nothing touches the window's edge. */
  --picture-height: calc(min(100cqh, 100svh) - var(--bar-height) - var(--bar-gap) - var(--spare-height));
  display: grid;
  grid-template:
    ". picture ." auto
    "bar bar bar" minmax(var(--bar-height), auto)
    / 1fr min(100%, var(--picture-height) * var(--picture-ratio)) 1fr;
  row-gap: var(--bar-gap);
  width: 100%;
}
:global(.planting .hillside), #planting { grid-area: picture }
.planting-bar { grid-area: bar; align-self: start }

/* In a large picture, it's in the sky. */
@container (width >= 45rem) and (height >= 26.25rem) {
  :global(.frame.planting) { display: block; width: var(--fitted-width) }
  .planting-bar { position: absolute; inset: 0.6rem 0.6rem auto; box-shadow: 0 2px 10px #0004 }
}

/* In a narrow window that's upright, it's still below, and the picture has the whole width. */
@media (width < 60rem) {
  :global(.frame.planting) { grid-template-columns: 0 100% 0 }
}

/* In one that's sideways, it's beside the picture. */
@media (width < 60rem) and (orientation: landscape) {
  :global(.frame.planting) {
    --least-side-width: 14rem;
    --picture-height: calc(100svh - var(--room-for-buttons) - var(--spare-height));
    grid-template:
      "picture bar" auto
      / min(100% - var(--least-side-width), var(--picture-height) * var(--picture-ratio)) 1fr;
    column-gap: var(--bar-gap);

    /* The picture needs the room that the page leaves for a clump's name when it scrolls. */
    scroll-margin-top: calc(var(--spare-height) - var(--room-for-name));
  }
}

/* A narrow bar has its words above its buttons. */
@media (width < 36rem), (width < 60rem) and (orientation: landscape) {
  p { flex-basis: 100% }
}
