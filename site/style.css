@import "stet/look";

/* Ink on warm paper, with a proofreader's red for whatever is in dispute. */
@palette { color: #d23c1e; gray: warm; buttons: ink }

:root {
  --font-heading: "Iowan Old Style", Charter, "Bitstream Charter", Georgia, "Noto Serif", serif;
  --font-size: 15px;
}

h1 { font-size: clamp(1.75rem, 4vw, 2.5rem); line-height: 1.1; letter-spacing: -0.02em }
h1, h2, h3, p, small { overflow-wrap: anywhere }
h2 { font-size: 1.35rem }
.brand { font-family: var(--font-heading) }
.brand svg { color: var(--primary-text) }

.cards {
  display: grid;
  grid-template-columns: repeat(auto-fill, minmax(min(20rem, 100%), 1fr));
  gap: 1rem;
  padding: 0;
  list-style: none;
}
.cards > li { margin: 0 }

/* Signing in */
.sign-in { width: 100%; max-width: 24rem; margin-inline: auto }
.signed-out { visibility: hidden }
.sign-in-again { width: 26rem; border: 0; background: none; box-shadow: none }
.sign-in-again[open] { display: grid; gap: 1rem }
.sign-in-again > .row { order: -1 }
.sign-in-again::backdrop { background: var(--background) }
fieldset[name=code] { display: contents }
