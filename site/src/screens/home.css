h1 { font-size: clamp(2rem, 4.5vw, 3rem); line-height: 1.1 }
.beams { display: grid; gap: 1.25rem; grid-template-columns: repeat(auto-fill, minmax(min(26rem, 100%), 1fr)) }
.card { position: relative; padding: .9rem; overflow-wrap: anywhere; --gap: .75rem }
.card:hover { border-color: var(--ring) }
.card a { color: inherit; text-decoration: none }
.card a::after { content: ""; position: absolute; inset: 0 }
.rules { --column-width: 14rem }
.rules h2 { font-size: 1.15rem }
