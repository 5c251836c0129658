@import "stet/look";

/* The build works out the page's colors from this one. `stet doc PAGE-PARTS.look` has the other settings, and the classes. */
@palette { color: #4f46e5 }

:root {
  --open-tint: light-dark(#fff7e0, #3a2c0c);
  --open-ink: light-dark(#92500a, #fbcb66);
  --owes: light-dark(#be3455, #ff94a9);
  --owed: light-dark(#0b7a55, #5fd6a9);
}

.sign-in { width: 100%; max-width: 24rem; margin-inline: auto }
.signed-out { visibility: hidden }
.sign-in-again { width: 26rem; border: 0; background: none; box-shadow: none }
.sign-in-again[open] { display: grid; gap: 1rem }
.sign-in-again > .row { order: -1 }
.sign-in-again::backdrop { background: var(--background) }

.dead-end { padding: 12vh 1rem; text-align: center }
.entrance { max-width: 27rem; padding-top: 10vh }
.wordmark { display: flex; gap: .5rem; align-items: center; justify-content: center; font-size: 1.5rem; font-weight: 650; color: var(--primary-text) }

.cards { display: grid; gap: 1rem; grid-template-columns: repeat(auto-fill, minmax(min(24rem, 100%), 1fr)); align-items: start }
.form-and-list { display: grid; gap: 2rem; grid-template-columns: minmax(0, 1fr); align-items: start; margin-top: 1.5rem }

@media (width >= 52rem) {
  .form-and-list { grid-template-columns: 23rem minmax(0, 1fr) }
}

/* People. Each color is a hue, from which the tints for light and dark are worked out. */
.color-0 { --hue: 280 }
.color-1 { --hue: 165 }
.color-2 { --hue: 350 }
.color-3 { --hue: 240 }
.color-4 { --hue: 125 }
.color-5 { --hue: 315 }
.color-6 { --hue: 35 }
.color-7 { --hue: 205 }
[class*="color-"] {
  --tint: light-dark(oklch(.92 .06 var(--hue)), oklch(.36 .07 var(--hue)));
  --ink: light-dark(oklch(.38 .11 var(--hue)), oklch(.91 .06 var(--hue)));
}
.face { flex: none; background: var(--tint); color: var(--ink) }
.person { display: inline-flex; gap: .5rem; align-items: center; min-width: 0; color: inherit; text-decoration: none }
.person .name { font-weight: 550 }
.balance { font-weight: 650; font-variant-numeric: tabular-nums }
.owes { color: var(--owes) }
.owed { color: var(--owed) }

/* A name or a note can be one long word. */
p, h2, small, .alert, .person .name, .wrapping { overflow-wrap: anywhere }
.wrapping { max-width: 100%; height: auto; white-space: normal }
