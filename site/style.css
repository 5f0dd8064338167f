@import "stet/look";

/* The build works out the page's colors from this one. `stet doc PAGE-PARTS.look` has the other settings, and the classes. */
@palette { color: #4f46b8 }

.sign-in { width: 100%; max-width: 24rem; margin-inline: auto }
.signed-out { visibility: hidden }
.sign-in-again { width: 26rem; border: 0; background: none; box-shadow: none }
.sign-in-again[open] { display: grid; gap: 1rem }
.sign-in-again > .row { order: -1 }
.sign-in-again::backdrop { background: var(--background) }
fieldset[name=code] { display: contents }

.alert { max-width: none }
.columns { --column-width: 22rem }
.stack { align-content: start }
.controls { display: flex; flex-wrap: wrap; align-items: start; gap: 1rem }
#zone { width: 18rem }
.me { display: flex; align-items: center; gap: .5rem; color: inherit; text-decoration: none }
.me .wide-only { max-width: calc(100vw - 44rem); overflow: hidden; text-overflow: ellipsis; white-space: nowrap }
.person { display: inline-flex; align-items: center; gap: .5rem; min-width: 0; font-weight: 500 }
.person .name { overflow: hidden; text-overflow: ellipsis; white-space: nowrap }
.namesake { display: grid; min-width: 0; line-height: 1.25; text-align: start }
.namesake small { font-weight: 400; overflow-wrap: anywhere; white-space: normal }

/* Ratings run from daylight to midnight. Each also shows its points, so color is never all there is. */
.rated-fine { --fill: light-dark(#fdf6dd, #2e2c26); --ink: light-dark(#5c4a12, #e4dcc0) }
.rated-slight { --fill: light-dark(#fde3a3, #57471f); --ink: light-dark(#573f08, #fbe9bb) }
.rated-awkward { --fill: light-dark(#fbbd80, #83501f); --ink: light-dark(#542a06, #fff0dd) }
.rated-tiring { --fill: light-dark(#f2907c, #a8463c); --ink: light-dark(#45110b, #fff) }
.rated-painful { --fill: light-dark(#b8477c, #b03a7b); --ink: #fff }
.rated-brutal { --fill: light-dark(#6a3391, #8344c2); --ink: #fff }
.rated-forbidden {
  --fill: repeating-linear-gradient(135deg, #1e1b3a 0 5px, #302c55 5px 10px);
  --ink: #d5d2f2;
}
[class*=rated-] { background: var(--fill); color: var(--ink) }
.swatch {
  display: inline-grid; place-items: center; flex: none; width: 1.75rem; height: 1.75rem;
  border-radius: .4rem; font-weight: 600; box-shadow: inset 0 0 0 1px #8882;
}
.legend { display: flex; flex-wrap: wrap; align-items: center; gap: .5rem 1.25rem; max-width: none }
.legend > span { display: inline-flex; align-items: center; gap: .4rem }

/* The one thing on a screen that someone came to see. */
.sky {
  border: 0; padding: 1.5rem;
  background: linear-gradient(110deg, #211c52, #4b3591 55%, #a8467f); color: #fff;
}
.headline { display: flex; flex-wrap: wrap; align-items: center; justify-content: space-between; gap: 1rem }
.headline strong { display: block; font-size: 1.75rem; letter-spacing: -.02em }
.sky small { color: #ddd8fa }
.sky :is(.button, button) { border-color: transparent; background: #fff; color: #211c52 }
.sky :is(.button, button):hover { background: #e9e6ff }
