/* It reaches into the panel's padding, to leave room for a thumb at the first stop. */
.route-box { --map-start: 1.25rem; --map-end: 1.5rem; --thumb: 16px; margin-left: -0.65rem; overflow: auto hidden }
.route-box > div { min-width: min-content }
.route-box :global(.line-figure) { overflow: visible }

/* The slider's scale runs from the first stop to the last, with a thumb's width beyond each. */
.ends {
  --share: calc((100% - var(--map-start) - var(--map-end)) / var(--stops));
  padding: 1rem calc(var(--map-end) + var(--share) - var(--thumb)) 0.25rem calc(var(--map-start) - var(--thumb));
}

/* Its thumbs point with their inner edges. Unless they'd cover each other, this centers them on their
   stops. The two tracks then overlap, so it's only done where a thumb can be kept above both. */
@supports selector(::-webkit-slider-thumb) {
  .apart :global(input) { position: relative; left: calc(var(--thumb) / 2) }
  .apart :global(input:last-of-type) { left: calc(var(--thumb) / -2) }
  .apart :global(input)::-webkit-slider-thumb { position: relative; z-index: 1 }
}
