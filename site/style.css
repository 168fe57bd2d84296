@import "stet/look";

/* The green of a village noticeboard, on warm paper. */
@palette { color: #2c5f43; gray: warm }

:root {
  --font-heading: "Iowan Old Style", "Palatino Linotype", Palatino, Georgia, "Liberation Serif", serif;
  --font-size: 16px;
}

h1 { font-size: 2rem; line-height: 1.15 }
h2 { font-family: var(--font-heading); font-size: 1.35rem }
main { overflow-wrap: anywhere }

.shell > header .brand { font-family: var(--font-heading); font-size: 1.2rem }
.columns.top { --column-width: 22rem; align-items: start }
.field { display: grid; gap: 0.25rem; align-content: start }
.field > small:not(.field-error) { color: var(--muted-foreground) }

.back { display: flex; gap: 0.3rem; align-items: center; width: fit-content; margin-bottom: 0.5rem; font-size: 0.9rem }
.list > li { column-gap: 0.75rem }
.short-form { max-width: 32rem }

.colophon { display: grid; gap: 0.75rem; margin-top: 3rem; padding-top: 1.25rem; border-top: 1px solid var(--border) }
.colophon p { margin: 0; color: var(--muted-foreground) }

.sign-in { width: 100%; max-width: 26rem; margin-inline: auto }
.signed-out { visibility: hidden }
.sign-in-again { width: 28rem; border: 0; background: none; box-shadow: none }
.sign-in-again[open] { display: grid; gap: 1rem }
.sign-in-again > .row { order: -1 }
.sign-in-again::backdrop { background: var(--background) }

.form-dialog { width: 36rem; scroll-padding-block: 4rem }
.form-dialog > h2 { margin-bottom: 1rem }
.form-dialog:has(.letter) { width: 46rem }
.letter { font: 1.05rem / 1.45 var(--font-heading) }
textarea.letter { min-height: 16rem; max-height: 55vh }
p.letter { margin: 0; white-space: pre-wrap; overflow-wrap: anywhere }
.field-pairs { display: grid; grid-template-columns: repeat(auto-fit, minmax(13rem, 1fr)); gap: 0.75rem 1rem }
.field > .link { justify-self: start }
.choices { display: flex; flex-flow: row wrap; gap: 0.5rem }
.choices > label { flex: 1 0 auto; padding: 0.6rem 0.75rem; border: 1px solid var(--border); border-radius: var(--radius) }
.choices > label:has(:checked) { border-color: var(--primary); background: var(--selected) }
.two-lines small { display: block; color: var(--muted-foreground); font-weight: 400 }

/* A whole row is the box's label, so it's easy to hit with a thumb. */
.ticks { display: grid; gap: 0.35rem; padding: 0; list-style: none }
.ticks > li { display: flex; flex-wrap: wrap; align-items: center; margin: 0; border: 1px solid var(--border); border-radius: var(--radius); background: var(--card) }
.ticks > li:has(input:checked) { border-color: var(--primary); background: var(--selected) }
.tick { display: flex; flex: 1 1 14rem; gap: 0.75rem; align-items: center; min-height: 3.25rem; padding: 0.35rem 0.75rem }
.tick > input { flex: none; width: 1.25rem; height: 1.25rem; margin: 0 }

/* The buttons stay in reach, however many things there are. */
.form-dialog .ticks ~ footer { position: sticky; bottom: -1.5rem; padding-bottom: 0.75rem; background: var(--popover) }

.kind-icon {
  display: grid;
  flex: none;
  place-items: center;
  width: 2.5rem;
  height: 2.5rem;
  border-radius: 50%;
  background: var(--selected);
  color: var(--primary-text);
}
.kind-icon svg { width: 1.25rem; height: 1.25rem }

@media screen { .print-only { display: none } }
@media print {
  .no-print, .shell > header { display: none !important }

  /* A thing's printout is for a resident. An open dialog would be printed in its place. */
  .thing-header ~ dialog, .thing-header ~ * dialog { display: none !important }

  /* A letter goes to an outside body, and whatever was only covered would still be in its PDF. */
  p.letter ~ * { display: none !important }
  :root:has(p.letter) { page: letter }
}

/* These take the place of the browser's own header and footer, which have the screen's address. */
@page letter {
  margin: 2cm;
  @top-center { content: "" }
  @bottom-center { content: "" }
}

/* A status's colors, by wording.status_tone. */
.tone-success { --tone: var(--success); --tone-soft: var(--success-soft) }
.tone-danger { --tone: var(--destructive); --tone-soft: var(--destructive-soft) }
.tone-warning { --tone: var(--warning); --tone-soft: var(--warning-soft) }
.tone-hue-1 { --tone: var(--ink-1); --tone-soft: var(--tint-1) }
.tone-quiet { --tone: var(--foreground); --tone-soft: var(--secondary) }
