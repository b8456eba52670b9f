.map-frame { overflow-x: auto; padding: 0.25rem 0.9rem 0.9rem 0.25rem; border-radius: var(--radius); background: light-dark(#f5f1e6, #211e18) }

/* The map shrinks to fit the window's height, until its plots would be too small to press. */
.map {
  display: grid;
  grid-template-columns: 1.4rem repeat(var(--columns), minmax(1.5rem, 1fr));
  gap: 4px;
  max-width: max(var(--columns) * 2.1rem + 2rem, min(var(--columns) * 7rem, var(--map-height, 64dvh) * var(--shape) * var(--columns) / var(--rows)));
  min-width: min-content;
  margin-inline: auto;
}

.axis { place-self: center; padding-block: 0.15rem; font-size: 0.72rem; font-weight: 600; color: var(--muted-foreground) }

.plot, .key { position: relative; display: flex; flex-direction: column; align-items: center; justify-content: center; border-radius: 5px }
.plot { container-type: inline-size; gap: 2px; width: 100%; min-width: 0; min-height: 0; padding: 0; aspect-ratio: var(--shape); cursor: pointer; transition: background-color 0.15s }
.plot :global(svg) { width: min(1.15rem, 55cqw); height: min(1.15rem, 55cqw) }
.plot:hover { filter: brightness(0.95) }
.caption { max-width: 94%; overflow: hidden; font-size: 0.64rem; font-weight: 600; line-height: 1.2; text-overflow: ellipsis; white-space: nowrap }
@container (width < 2.6rem) { .caption { display: none } }

.look-free { background: light-dark(#e7e1cf, #363026) }
.look-closed { background: repeating-linear-gradient(135deg, transparent 0 5px, light-dark(#d3c9b3, #3d382e) 5px 6px) }
.look-booked { background: color-mix(in srgb, var(--crop) 16%, var(--card)); border: 1.5px dashed var(--crop); color: var(--foreground) }
.look-growing { background: color-mix(in srgb, var(--crop) 55%, var(--card)); color: var(--foreground) }
.look-flowering { background: var(--crop); color: #1d1a12 }
.look-resting { background: light-dark(#d5d9e2, #2e3340); color: light-dark(#4a5468, #aab4ca) }
.look-works { background: light-dark(#b5dc97, #35592a); color: light-dark(#2f5a1b, #c4e8ab) }
.look-taken { background: light-dark(#cfc8bb, #3a3733); color: light-dark(#534d42, #b8b1a4) }
.look-pollen { background: light-dark(#f7e3a8, #4d3f17); color: light-dark(#7a5a08, #ecd182) }
.look-close_call { background: var(--close-call-tint); color: var(--close-call) }

.plot[aria-pressed=true] { box-shadow: 0 0 0 3px var(--foreground) }
.plot.look-works[aria-pressed=true] { background: var(--primary); color: var(--primary-foreground) }
.plot:is(.at-risk, .has-close-call)::after { content: "!"; position: absolute; z-index: 1; top: -4px; right: -4px; display: grid; place-content: center; width: 1rem; height: 1rem; border-radius: 50%; background: #c62828; color: white; font-size: 0.7rem; font-weight: 700 }
.plot.has-close-call::after { content: "≈"; border-radius: 3px; background: #6b46a3 }

.legend { display: flex; flex-wrap: wrap; gap: 0.4rem 1.1rem; margin: 0; padding: 0; list-style: none; font-size: 0.82rem; color: var(--muted-foreground) }
.legend li { display: flex; align-items: center; gap: 0.4rem; margin: 0 }
.key { flex: none; width: 1.25rem; height: 1.25rem }
.key :global(svg) { width: 0.75rem; height: 0.75rem }

@media (width < 36rem) {
  .map-frame { padding: 0.1rem 0.4rem 0.5rem 0 }
  .map { gap: 2px }
  .plot:is(.at-risk, .has-close-call)::after { top: -2px; right: -2px; width: 0.7rem; height: 0.7rem; font-size: 0.55rem }
}
