@import "stet/look";

/* Ink on warm paper, with a proofreader's red for whatever is in dispute. */
@palette { color: #d23c1e; gray: warm; buttons: ink }

:root {
  --font-heading: "Iowan Old Style", Charter, "Bitstream Charter", Georgia, "Noto Serif", serif;
  --font-size: 15px;
}

h1 { font-size: clamp(1.75rem, 4vw, 2.5rem); line-height: 1.1; letter-spacing: -0.02em }
h1, h2, h3, p, small { overflow-wrap: anywhere }
h2, h3 { font-family: var(--font-heading); letter-spacing: -0.01em }
h2 { font-size: 1.45rem; line-height: 1.2 }
.brand { font-family: var(--font-heading) }

.cards {
  display: grid;
  grid-template-columns: repeat(auto-fill, minmax(min(20rem, 100%), 1fr));
  gap: 1rem;
  padding: 0;
  list-style: none;
}
.cards > li { margin: 0 }

.two-columns { display: grid; gap: 2rem; align-items: start; max-width: none }
main.flow > :is(.two-columns, .stats, .comparison) { margin-top: 2rem }
.two-columns > * { min-width: 0 }
@media (min-width: 56rem) {
  .two-columns { grid-template-columns: 1fr 25rem }
}

.lede { max-width: 46rem; font-size: 1.1rem; white-space: pre-line }

/* The whole of a round's card is its link. */
.round-card { position: relative; display: flex; flex-direction: column }
.round-card:hover { border-color: var(--foreground) }
.round-card h2 a { color: inherit; text-decoration: none }
.round-card h2 a::after { content: ""; position: absolute; inset: 0 }

.round-card > .row { margin-top: auto }
.round-card .badge { max-width: 100%; white-space: normal; overflow-wrap: anywhere }
.headlines { display: grid; gap: 0.4rem; padding: 0; list-style: none }
.headlines > li { display: flex; align-items: center; gap: 0.6rem; margin: 0; overflow-wrap: anywhere }
.headlines .letter { width: 1.3rem; height: 1.3rem; font-size: 0.7rem }
.how { display: grid; grid-template-columns: repeat(auto-fit, minmax(14rem, 1fr)); gap: 1.5rem }
.how > div { margin: 0 }
.how h3 { font-size: 1.15rem }
.how p { color: var(--muted-foreground) }

/* Ideas. Each keeps its color wherever it's shown. */
.idea-0 { --idea: #f4846a }
.idea-1 { --idea: #f2bd3d }
.idea-2 { --idea: #5cc5a7 }
.idea-3 { --idea: #77aef2 }
.idea-4 { --idea: #c79bea }
.idea-5 { --idea: #a9c957 }
.idea-6 { --idea: #f39ac0 }
.idea-7 { --idea: #bfa78c }
.letter {
  display: inline-grid;
  flex: none;
  place-items: center;
  width: 1.8rem;
  height: 1.8rem;
  border-radius: 50%;
  background: var(--idea);
  color: #1c1917;
  font-size: 0.85rem;
  font-weight: 700;
}
.idea { display: flex; flex: 1; gap: 0.75rem; min-width: 0; overflow-wrap: anywhere }
.idea strong { font-family: var(--font-heading); font-size: 1.2rem; line-height: 1.8rem }
.idea small { display: block; color: var(--muted-foreground); font-size: 0.9rem }
.idea-list > li { margin: 0 }
.idea-list { display: grid; gap: 1rem; padding: 0; list-style: none }

/* Stet's question about two edits quotes what was typed, which could reverse whatever follows it.
   So catalogs/en.json puts the quotation last, and this keeps it apart from the buttons. */
:is(.field-error, .form-error):has(button) { display: flex; flex-wrap: wrap; align-items: center; gap: 0.25rem 0.5rem }

.brief-form { max-width: 44rem }
.idea-fields { display: flex; align-items: start; gap: 0.75rem; padding: 1rem }
.idea-fields > .stack { --gap: 0.5rem; flex: 1; min-width: 0 }
.idea-fields :is(input, textarea) { width: 100% }
.idea-fields textarea { min-height: 2.5rem }

/* Ranking */
.ranking { counter-reset: place }
.ranking .idea { padding-block: 0.5rem }
.ranking .idea::after {
  counter-increment: place;
  content: counter(place) / "";
  margin-inline-start: auto;
  padding-inline: 0.5rem;
  color: var(--muted-foreground);
  font: 1.5rem/1.8rem var(--font-heading);
}
.range-picker { display: grid; gap: 0.4rem }
.range-picker output { font: 700 1.5rem var(--font-heading); color: var(--primary-text) }
.scale { display: flex; justify-content: space-between; color: var(--muted-foreground) }
.crafts { display: flex; flex-flow: row wrap; gap: 0.5rem 1rem }

.own-entry .idea strong { font-size: 1.05rem }
.own-range { padding-top: 1rem; border-top: 1px solid var(--border) }
.own-range p > small { display: block; color: var(--muted-foreground) }
.own-entry blockquote {
  padding: 0;
  font: italic 1.1rem/1.3 var(--font-heading);
  white-space: pre-line;
  overflow-wrap: anywhere;
}

/* An address wraps, and is never cut short. It's opaque and positioned, so that accents piled on a
   name can't be drawn over it. */
.address {
  position: relative;
  display: flex;
  gap: 0.4rem;
  width: fit-content;
  max-width: 100%;
  padding: 0.15rem 0.5rem;
  border: 1px solid var(--muted-foreground);
  border-radius: var(--radius);
  background: var(--card);
  color: var(--foreground);
  font: 0.85rem/1.4 ui-monospace, Menlo, Consolas, monospace;
}
.address svg { flex: none; height: 1.4em }
hgroup > .address { margin-block: 0.5rem }

/* Suggestions */
.suggestions { display: grid; gap: 1rem; padding: 0; list-style: none }
.suggestions > li { margin: 0 }
.who { display: grid; grid-template-columns: auto minmax(0, 1fr) auto; align-items: center; gap: 0.25rem 0.75rem }
.who .address { grid-column: 2 / -1 }
.suggestion { --gap: 0.75rem }
:is(.who, .project, .gauge) > * { margin: 0 }
.who h3, .trial h3, .standing-team h3 { font-size: 1.3rem; line-height: 1.2 }
.suggestion.current { border-color: var(--foreground) }
.project { padding: 0.75rem 1rem; border-radius: var(--radius); background: var(--muted); white-space: pre-line }
/* A long plan would otherwise scroll the name and the address out of the question. */
dialog .project { max-height: 30dvh; overflow-y: auto }
.gauge { display: grid; gap: 0.4rem }
.gauge .row { justify-content: space-between; row-gap: 0 }
.gauge strong { color: var(--primary-text) }
.cells { display: flex; gap: 3px }
.cells span { flex: 1; height: 0.5rem; border-radius: 2px; background: var(--muted) }
.cells .wanted { background: color-mix(in srgb, var(--primary-text) 22%, transparent) }
.cells .here { background: var(--primary-text) }

/* Braids. The rows are equally tall, so that each strand meets its idea. */
.braid { display: grid; grid-template-columns: auto 1fr auto }
.braid > div { position: relative }
.ends { display: grid; grid-auto-rows: 1fr; align-items: center }
.strands { position: absolute; inset: 0; width: 100%; height: 100%; overflow: visible }
.strands path { fill: none; vector-effect: non-scaling-stroke; transition: opacity 0.15s }
.strand { stroke: var(--idea); stroke-width: var(--strand, 3px) }
.crossing { stroke: var(--foreground); stroke-width: calc(var(--strand, 3px) * 2.4); stroke-linecap: round }
.strands .faded { opacity: 0.15 }
.examples { display: grid; grid-template-columns: 1fr 1fr; gap: 1.5rem; margin-top: 0.5rem }
.example { margin: 0 }
.example .letter { width: 1.25rem; height: 1.25rem; margin-block: 0.15rem; font-size: 0.7rem }
.example figcaption { margin-top: 0.3rem; font-size: 0.85rem; text-align: center }

/* Partners */
.back { display: inline-flex; align-items: center; gap: 0.4rem; justify-self: start }
.comparison { --strand: 5px }
.comparison .braid { grid-template-columns: minmax(0, 1fr) 30% minmax(0, 1fr) }
.comparison .ends { margin: 0; padding: 0; list-style: none }
.comparison .ends > li { margin: 0; padding-block: 0.4rem }
.comparison .idea small { display: none }
.comparison .idea { align-items: center }
.comparison .idea strong { display: block; line-height: 1.2 }
.comparison .mine .idea { flex-direction: row-reverse; text-align: end }
.sides { display: grid; grid-template-columns: 1fr 1fr; gap: 30%; padding-bottom: 1rem; border-bottom: 1px solid var(--border) }
.statement { display: grid; align-content: start; gap: 0.5rem; min-width: 0 }
.statement:first-child { justify-items: end; text-align: end }
.statement .row { flex-wrap: nowrap }
.statement:first-child .row { flex-direction: row-reverse }
.statement h3 { font-size: 1.3rem }
.statement p:not(.address) { font: italic 1.1rem/1.3 var(--font-heading); white-space: pre-line }
.arguments { display: grid; gap: 0.75rem; padding: 0; list-style: none }
.arguments > li { display: grid; grid-template-columns: 1fr auto 1fr 5.5rem; align-items: center; gap: 0.75rem; margin: 0 }
.contender { align-items: center; height: 100%; padding: 0.6rem 0.75rem; border: 1px solid var(--border); border-radius: var(--radius); background: var(--card) }
.contender strong { font-size: 1.05rem; line-height: 1.2 }
.contender.lost { border-style: dashed; background: none; color: var(--muted-foreground) }
.contender.lost strong { text-decoration: line-through }
.arguments .badge { justify-self: center }
.score dd { font: 700 1.75rem var(--font-heading) }
.versus { color: var(--primary-text); font: italic 1.1rem var(--font-heading) }
.facts { display: flex; flex-wrap: wrap; gap: 0.5rem 2rem }
.facts dt { color: var(--muted-foreground); font-size: 0.85rem }
.facts dd { margin: 0 }
@media (max-width: 40rem) {
  .comparison { --strand: 3px; padding: 0.75rem }
  .comparison .braid { grid-template-columns: minmax(0, 1fr) 18% minmax(0, 1fr) }
  .sides { gap: 1.5rem }
  .statement .address { gap: 0.25rem; padding-inline: 0.3rem; font-size: 0.8rem }
  .arguments > li { grid-template-columns: 1fr auto 1fr }
  .arguments > li > :last-child { grid-column: 1 / -1; justify-self: end }
  :is(.comparison, .contender) .letter { width: 1.4rem; height: 1.4rem; font-size: 0.7rem }
  .comparison .idea, .contender, .arguments > li { gap: 0.4rem }
  .comparison .idea strong, .contender strong { font-size: 0.95rem }
}

/* Teams */
main.flow > .own-team { margin-bottom: 2rem }
.own-team { max-width: none; border-color: var(--foreground) }
.own-team dd { overflow-wrap: anywhere }

/* People. Its four columns need more room than most, before the form can go beside them. */
@media (max-width: 72rem) {
  .two-columns.people { grid-template-columns: 1fr }
}
.people td.wrap { overflow-wrap: anywhere }
.teammate { display: grid; gap: 0.15rem }
.email { display: block; color: var(--muted-foreground) }

/* Signing in */
.welcome {
  display: grid;
  grid-template-columns: repeat(auto-fit, minmax(min(22rem, 100%), 1fr));
  place-content: center;
  align-items: center;
  gap: 3rem;
  max-width: 66rem;
  min-height: 100dvh;
  margin-inline: auto;
  padding: 2rem 1.25rem;
}
.welcome h1 { font-size: clamp(2.75rem, 6vw, 4.25rem); line-height: 1 }
.welcome em { color: var(--primary-text) }
.welcome .example { --strand: 5px }
.welcome .letter { width: 2rem; height: 2rem; margin-block: 0.3rem; font-size: 0.9rem }
.sign-in { width: 100%; max-width: 24rem; margin-inline: auto }
.signed-out { visibility: hidden }
.sign-in-again { width: 26rem; border: 0; background: none; box-shadow: none }
.sign-in-again[open] { display: grid; gap: 1rem }
.sign-in-again > .row { order: -1 }
.sign-in-again::backdrop { background: var(--background) }
