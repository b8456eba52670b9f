@import "stet/look";

@palette { color: #3f6b2a; gray: warm }

:root { --font-heading: "Iowan Old Style", Charter, "Bitstream Charter", Georgia, serif }

/* Each crop's color. An element that has one of these classes draws with --crop. */
.crop-gold { --crop: #e3b022 }
.crop-green { --crop: #6fae4a }
.crop-blue { --crop: #5c9ddb }
.crop-violet { --crop: #a586d9 }
.crop-orange { --crop: #ea8a45 }
.crop-teal { --crop: #45b5aa }
.crop-pink { --crop: #e387b0 }
.crop-brown { --crop: #c08552 }

/* A close call has a tone of its own, so that it isn't taken for an overlap or a late harvest. */
:root { --close-call: light-dark(#5f3d8f, #d2bbf2); --close-call-tint: light-dark(#e6d8f5, #3f3254) }
.close-call, .alert.close-call > svg { color: var(--close-call) }
.badge.close-call, .alert.close-call { background: var(--close-call-tint) }
.alert.close-call { color: var(--foreground) }
.at-risk-list a + .badge { margin-inline-start: 0.4rem }

.crop-label { white-space: nowrap }
.swatch { display: inline-block; margin-inline-end: 0.45em; width: 0.8em; height: 0.8em; border-radius: 0.2em; background: var(--crop) }

.colors { display: flex; flex-flow: row wrap; gap: 0.6rem }
.colors input { appearance: none; width: 1.75rem; height: 1.75rem; border: 0; border-radius: 50%; background: var(--crop) }
.colors input:checked { box-shadow: 0 0 0 2px var(--background), 0 0 0 4px var(--foreground) }

.account { display: flex; align-items: center; gap: 0.5rem; color: inherit; text-decoration: none }
.pair { display: grid; grid-template-columns: repeat(2, minmax(0, 1fr)); gap: 0.75rem; align-items: start }
.two-panes { display: grid; grid-template-columns: 21rem minmax(0, 1fr); gap: 1.5rem; align-items: start; max-width: none }
.two-panes > .form-error { grid-column: -2 }
.two-panes .list small { white-space: normal }
.two-panes section.card { --gap: 0.4rem }
.two-panes.side-last { grid-template-columns: minmax(0, 1fr) 21rem }
@media (width < 56rem) { .two-panes, .two-panes.side-last { grid-template-columns: minmax(0, 1fr) } }
.facts { --gap: 0.75rem; margin-top: 0.35rem }
.details { display: grid; grid-template-columns: auto 1fr; gap: 0.55rem 1rem; align-items: baseline; margin: 0 }
.details dt { color: var(--muted-foreground); font-weight: normal }
.details dd { margin: 0 }
.risks ul, .not-put-back ul { margin: 0.25rem 0 0; padding: 0; list-style: none }
/* A refusal goes at the top, where the planner's buttons are. */
@media (width >= 56rem) { .two-panes:has(.choice) > .form-error { order: -1; grid-column: 1 / -1; max-width: none } }
/* The planner's map always leaves room under it for the offered dates, so it stays put when they come. */
@media (width >= 56rem) { .two-panes:has(.choice) { --map-height: min(64dvh, 100dvh - 26rem) } }
/* Nor is it moved by a scrollbar that they bring. */
:root:has(.choice) { scrollbar-gutter: stable }
/* This stays in view in a short window, since the button that saves the trial does. */
.saved-as-harvested { position: sticky; bottom: 0.5rem }
.choice { align-items: start }
.choice > div { flex: 1 1 12rem; display: grid }
.advice .stack { --gap: 0.5rem }
.advice .row:empty { display: none }
.prompt { margin-top: 0.35rem }
.prompt > span { font-size: 0.875em }
.scrubber { flex-wrap: nowrap }
.scrubber input { flex: 1; min-width: 0 }
.scrubber strong { min-width: 6.5rem; text-align: end; font-variant-numeric: tabular-nums }
.badges { display: inline-flex; gap: 0.35rem }
dialog form p { margin: 0 }
.short-form { max-width: 28rem }

.welcome { display: grid; place-content: center; gap: 2rem; min-height: 100dvh; padding: 1.5rem }
.patchwork { display: grid; grid-template-columns: repeat(6, 1.9rem); gap: 4px; justify-content: center }
.patchwork span { aspect-ratio: 1; border-radius: 5px; background: var(--crop, light-dark(#e7e1cf, #363026)) }
.welcome hgroup { max-width: 24rem; text-align: center }
.welcome h1 { font-size: 2.5rem }

.sign-in { width: 100%; max-width: 24rem; margin-inline: auto }
.signed-out { visibility: hidden }
.sign-in-again { width: 26rem; border: 0; background: none; box-shadow: none }
.sign-in-again[open] { display: grid; gap: 1rem }
.sign-in-again > .row { order: -1 }
.sign-in-again::backdrop { background: var(--background) }
fieldset[name=code] { display: contents }
