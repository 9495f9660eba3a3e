@import "stet/look";

/* The build works out the page's colors from this one, a blazer's navy. */
@palette { color: #27457f; gray: warm }

:root {
  --radius: 6px;
  --font-heading: "Iowan Old Style", "Palatino Linotype", Palatino, Charter, Georgia, serif;
}

.brand, .crest { font-family: var(--font-heading) }
.badges { display: inline-flex; flex-wrap: wrap; gap: 0.25rem }
.field-row { display: grid; grid-auto-flow: column; grid-auto-columns: minmax(0, 1fr); gap: 0.75rem; align-items: start }

/* Signing in */
.porch { width: 100%; max-width: 26rem; margin: 12vh auto 0; padding: 1rem }
.crest { display: grid; justify-items: center; gap: 0.5rem; font-size: 1.5rem; color: var(--primary-text) }
.crest svg { width: 3rem; height: 3rem; stroke-width: 1.25 }
.signed-out { visibility: hidden }
.sign-in-again { width: 26rem; border: 0; background: none; box-shadow: none }
.sign-in-again[open] { display: grid; gap: 1rem }
.sign-in-again > .row { order: -1 }
.sign-in-again::backdrop { background: var(--background) }
