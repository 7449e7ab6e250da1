input { width: 100%; min-width: 0; height: 2.2rem; margin: 0; padding-inline: .45rem; font-variant-numeric: tabular-nums }
output, .number { display: block; line-height: 2.2rem; text-align: start }
button.icon { margin: 0 }
