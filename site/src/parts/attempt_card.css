.attempt { position: relative; border-inline-start: 4px solid var(--tone); outline: none; scroll-margin-top: 5rem }
.attempt:target { box-shadow: 0 0 0 3px var(--tone-soft) }
header { display: block; margin: 0 }
.joint-name { font: 700 1.3rem var(--font-heading); color: var(--muted-foreground) }
h3 { flex: none; margin: 0; font-size: 1.3rem }
.cause { display: inline-flex; gap: .3rem; font-size: .9rem; color: var(--bad) }

/* A line ties each repair to the failure above it. */
.attempt:has(.cause)::before { content: ""; position: absolute; bottom: 100%; left: 2rem; height: calc(1.5rem + 1px); border-left: 2px dashed var(--bad) }

.facts { display: flex; flex-wrap: wrap; gap: .5rem 1.6rem; margin: 0 }
.facts div { display: block }
dt { font-size: .8rem; color: var(--muted-foreground) }
dd { margin: 0; font-weight: 600 }
.inspection, .owed { max-width: none; margin: 0; padding: .6rem .9rem; border-radius: var(--radius); background: var(--tone-soft); overflow-wrap: anywhere }
.inspection b, .owed b { color: var(--tone) }

@media screen and (width < 40rem) { .attempt { padding-inline: .7rem } }

/* As a table's header, the title is repeated on each sheet that a long weld runs on to. */
@media print {
  .attempt { display: table; width: 100%; table-layout: fixed }
  .attempt::before { display: none }
  header { display: table-header-group; break-inside: avoid }
  header > .row { padding-bottom: var(--spacing) }
  .attempt > :global(:not(header)) { margin-top: calc(var(--spacing) * 4) }
  .inspection, .owed { break-inside: avoid }
}
