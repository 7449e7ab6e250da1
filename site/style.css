@import "stet/look";

@palette { color: #1f5fa8; gray: cool }

:root {
  --radius: 6px;
  --font-size: 15px;
  --font-heading: Bahnschrift, "DIN Alternate", "Roboto Condensed", "Liberation Sans Narrow", system-ui, sans-serif;
  --blueprint: #12263d;
}

h1, h2, h3, .brand { font-family: var(--font-heading); font-weight: 700; letter-spacing: 0 }
.brand { font-size: 1.2rem }
hgroup { min-width: 0; overflow-wrap: anywhere }
h1 { font-size: 2.1rem }
h2 { font-size: 1.4rem }
h3 { font-size: 1.1rem }

/* Whatever has a tone (see tone.stet) takes its color from --tone. */
:root { --good: var(--success); --bad: var(--destructive); --caution: var(--warning); --neutral: var(--muted-foreground) }
[data-tone=good] { --tone: var(--good); --tone-soft: var(--success-soft) }
[data-tone=bad] { --tone: var(--bad); --tone-soft: var(--destructive-soft) }
[data-tone=caution] { --tone: var(--caution); --tone-soft: var(--warning-soft) }
[data-tone=neutral] { --tone: var(--neutral); --tone-soft: var(--secondary) }

/* Drawings are blueprints on a screen, and black on white on paper. */
.blueprint {
  --paper: white; --line: #222; --steel: #eee; --steel-edge: #ccc;
  display: block;
  width: 100%;
  height: auto;
  border-radius: var(--radius);
  font-family: var(--font-heading);
}

@media screen {
  .blueprint {
    --paper: var(--blueprint); --line: #bcd3ee; --steel: #254567; --steel-edge: #41688f;
    --good: #5fdc9b; --bad: #ff8073; --caution: #ffc857; --neutral: #bcd3ee;
    background:
      linear-gradient(#ffffff0b 1px, transparent 0) center / 20px 20px,
      linear-gradient(90deg, #ffffff0b 1px, transparent 0) center / 20px 20px,
      var(--paper);
  }
}

/* A question may have a line for each of many joints. Those scroll, so its buttons stay in sight. */
dialog.confirm > p { overflow-wrap: anywhere; white-space: pre-line }
@media screen {
  dialog.confirm[open] { display: flex; flex-direction: column }
  dialog.confirm > p { overflow-y: auto }
}

/* A form's fields, side by side where there's room. */
.fields { display: grid; gap: 1rem; align-items: start; grid-template-columns: repeat(auto-fit, minmax(min(15rem, 100%), 1fr)) }

/* A weld, whether it's being entered or is on record, has its passes beside its checks. */
.weld-sheet { display: grid; gap: 1.25rem 2rem; grid-template-columns: minmax(0, 1fr); align-items: start }
@media (width > 60rem) { .weld-sheet { grid-template-columns: minmax(0, 1fr) 21rem } }

.passes table { table-layout: fixed; min-width: 0 !important }
.passes :is(th, td) { padding: .4rem .6rem; vertical-align: top }
.passes :is(th, td):first-child { width: 3.2rem }

/* These tables wrap their cells on a tablet or on paper, so that no column is out of sight. */
.fitted table { table-layout: auto !important; min-width: 0 !important }
.fitted td { white-space: normal }

.history { gap: 1.5rem }
.history form { width: 100%; max-width: none }
.back { display: inline-flex; align-items: center; gap: .3rem; margin-inline-end: auto; text-decoration: none }
.passes.editing :is(th, td):last-child { width: 2.6rem; padding-inline: 0 }
.passes td:has(.needle:not([data-side=within])) input { border-color: var(--bad); color: var(--bad); background: var(--destructive-soft) }

/* A sheet that's found loose says whose it is. parts/sheet_mark.stet sets the mark. */
:root:has(.sheet-mark) { page: beam }
@page beam {
  margin-top: 16mm;
  @top-left { content: var(--sheet-mark); font: 700 10pt sans-serif; overflow-wrap: anywhere }
  @top-right { content: "Sheet " counter(page) " of " counter(pages); font: 10pt sans-serif; white-space: nowrap }
}

@media print {
  :root { font-size: 11px; --font-size: 11px; --spacing: 3px }
  .weld-sheet { grid-template-columns: minmax(0, 1fr) 19rem }
}

@media screen and (width < 40rem) {
  nav .back { flex-basis: 100%; margin-bottom: .4rem }
  .passes :is(th, td) { padding-inline: .2rem; white-space: normal }
  .passes th { font-size: .75rem }
  .passes th small { font-size: .7rem }
  .passes :is(th, td):first-child { width: 2rem; padding-inline: 0 }
  .passes.editing :is(th, td):last-child { width: 1.9rem }
}
