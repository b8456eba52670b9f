.timeline { --names: clamp(7rem, 28%, 16rem); position: relative; container-type: inline-size; padding-top: 1.5rem }
.backdrop { position: absolute; inset: 0 0 0 var(--names); overflow: hidden }
.backdrop > *, .track > * { position: absolute }

.month { inset-block: 0; padding-left: 0.3rem; border-left: 1px solid var(--border); font-size: 0.75rem; color: var(--muted-foreground) }
@container (width < 34rem) { .month:nth-child(even) { color: transparent } .month { padding-left: 0.1rem; font-size: 0.65rem } }
.today { z-index: 1; inset-block: 1.3rem 0; border-left: 2px solid var(--primary) }
.band { inset-block: 1.5rem 0; background: color-mix(in srgb, var(--foreground) 8%, transparent) }

ul { position: relative; margin: 0; padding: 0; list-style: none }
li { display: grid; grid-template-columns: var(--names) 1fr; align-items: center; margin: 0; padding-block: 0.35rem; border-top: 1px solid var(--border) }
.name { display: grid; padding-right: 0.75rem }
.name > * { overflow: hidden; text-overflow: ellipsis; white-space: nowrap }
.name small { color: var(--muted-foreground) }
.name .flag { margin-right: 0.3rem }

.track { position: relative; height: 1.3rem }
.in-ground { inset-block: 0.2rem; border-radius: 0.3rem; background: color-mix(in srgb, var(--crop) 45%, var(--card)) }
.unsown .in-ground { border: 1.5px dashed var(--crop); background: color-mix(in srgb, var(--crop) 12%, var(--card)) }
.overdue { inset-block: 0.2rem; min-width: 3px; border-radius: 0 0.3rem 0.3rem 0; background: repeating-linear-gradient(135deg, light-dark(#a8480c, #f2a765) 0 2px, var(--card) 2px 5px) }
.in-flower { inset-block: 0; min-width: 3px; border-radius: 0.25rem; background: var(--crop); box-shadow: inset 0 0 0 1px rgb(0 0 0 / 0.25) }
