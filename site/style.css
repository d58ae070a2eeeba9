@import "stet/look";

/* The colors are a theater's: purple for the house, and an amber spotlight on whatever is missing. */
@palette { color: #5b34b0 }

:root {
  --font-size: 15px;
  --font-heading: "Iowan Old Style", Charter, "Bitstream Charter", Cambria, "Noto Serif", serif;
  --missing-text: light-dark(#8a4b00, #ffc24b);
  --missing-edge: light-dark(#e3a635, #8f6a1e);
  --missing-fill: light-dark(#fffaf0, #241d12);
}

main :is(h1, h2, h3, p, li, small, .choice) { overflow-wrap: anywhere }
td.words { white-space: normal; overflow-wrap: anywhere; min-width: 8rem }
.columns { --column-width: 19rem; column-gap: 3rem; align-items: start }
.columns > .wide { flex-grow: 3 }
.eyebrow { font-size: .8rem; font-weight: 600; letter-spacing: .08em; text-transform: uppercase; color: var(--primary-text) }
.prose { max-width: 68ch; line-height: 1.6; white-space: pre-line }
.alert { max-width: none }
.hint { display: block; margin-top: .3rem }
.choice { display: flex; align-items: center; gap: .6rem; width: auto; padding: .6rem .8rem; border: 1px solid var(--border); border-radius: var(--radius); cursor: pointer }
.choice:has(:checked) { border-color: var(--primary); background: var(--accent) }

/* In a list, two badges side by side would leave the title no room. */
.badges { display: inline-flex; flex-wrap: wrap; gap: .25rem }
li .badges { flex-direction: column; align-items: end }

/* The buttons under a draft that's offered back. */
dl ~ button { margin-inline-end: .5rem }

.cards { display: grid; grid-template-columns: repeat(auto-fill, minmax(min(19rem, 100%), 1fr)); gap: 1rem; margin-top: 1.25rem; padding: 0 }
.cards > li { display: flex; flex-direction: column; gap: .6rem; margin: 0 }
.cards > li > * { margin-block: 0 }
.cards :is(h2, h3) { font-size: 1.3rem; line-height: 1.25 }
.cards > li > footer { justify-content: start; margin-top: auto; padding-top: .5rem }
.cards > .free-place { min-height: 14rem; align-items: center; justify-content: center; border: 2px dashed var(--border); background: none; box-shadow: none; text-align: center }

/* On a tablet, a chair's six links fit only without their icons. */
@media (40rem < width < 62rem) {
  .shell > header { column-gap: .75rem; padding-inline: 1rem }
  .shell > header nav svg { display: none }
}

.doorway { max-width: 28rem; padding-top: 10vh }
.doorway .brand { display: flex; justify-content: center; align-items: center; gap: .5rem; font: 600 1.4rem var(--font-heading); text-decoration: none }
.sign-in { width: 100%; max-width: 24rem; margin-inline: auto }
.sign-in button { width: 100% }
.signed-out { visibility: hidden }
.sign-in-again { width: 26rem; border: 0; background: none; box-shadow: none }
.sign-in-again[open] { display: grid; gap: 1rem }
.sign-in-again > .row { order: -1 }
.sign-in-again::backdrop { background: var(--background) }
fieldset[name=code] { display: contents }
