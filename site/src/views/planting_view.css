#planting {
  position: absolute;
  grid-area: picture;
  inset: 0;
  width: 100%;
  cursor: crosshair;
  touch-action: none;
  outline: none;
}
.taken { fill: #1b0b04; opacity: 0.35 }
.reach { fill: #ff5540; fill-opacity: 0.3; stroke: #ff5540; stroke-width: 8 }
.reach.free { fill: var(--banana); fill-opacity: 0.2; stroke: var(--banana) }

.planting-bar {
  grid-area: bar;
  align-self: start;
  display: flex;
  flex-wrap: wrap;
  align-items: center;
  gap: 0.4rem;
  padding: 0.45rem 0.75rem;
  background: var(--card);
  border-radius: 9px;
}
p { flex: 1; margin: 0 }
span { display: block; font-size: 0.85rem }

/* hillside.css says where the bar goes. Here it's in the sky. */
@container (width >= 45rem) and (height >= 26.25rem) {
  .planting-bar { position: absolute; inset: 0.6rem 0.6rem auto; box-shadow: 0 2px 10px #0004 }
}

@media (width < 36rem), (width < 60rem) and (orientation: landscape) {
  p { flex-basis: 100% }
}
