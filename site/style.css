@import "stet/look";

/* The build works out the page's colors from this one, a blazer's navy. */
@palette { color: #27457f; gray: warm }

:root {
  --radius: 6px;
  --font-heading: "Iowan Old Style", "Palatino Linotype", Palatino, Charter, Georgia, serif;
}

.brand, .crest { font-family: var(--font-heading) }
.shell > header { padding-inline: 1.5rem }
.shell nav .badge { min-width: 1.25rem; justify-content: center; border-radius: 1rem; background: var(--destructive-fill); color: var(--destructive-foreground) }
.shell nav [role=status]:empty { position: absolute }
.flow section { border-top-color: var(--border) }
.badges { display: inline-flex; flex-wrap: wrap; gap: 0.25rem }
.field-row { display: grid; grid-auto-flow: column; grid-auto-columns: minmax(0, 1fr); gap: 0.75rem; align-items: start }

/* Signing in */
.porch { width: 100%; max-width: 26rem; margin: 12vh auto 0; padding: 1rem }
.crest { display: grid; justify-items: center; gap: 0.5rem; font-size: 1.5rem; color: var(--primary-text) }
.crest svg { width: 3rem; height: 3rem; stroke-width: 1.25 }
.crest small { font: 0.875rem var(--font-sans); color: var(--muted-foreground) }
.porch h1 { font-size: 1.35rem }
.signed-out { visibility: hidden }
.sign-in-again { width: 26rem; border: 0; background: none; box-shadow: none }
.sign-in-again[open] { display: grid; gap: 1rem }
.sign-in-again > .row { order: -1 }
.sign-in-again::backdrop { background: var(--background) }

/* A place's letter */
.duty {
  display: inline-grid; place-items: center; flex: none; width: 1.5rem; height: 1.5rem;
  border: 1.5px solid var(--duty); border-radius: 5px;
  background: var(--duty); color: var(--background); font-size: 0.75rem; font-weight: 700; line-height: 1;
  print-color-adjust: exact;
}
.duty-chair { --duty: light-dark(#27457f, #9db8ee) }
.duty-interviewer { --duty: light-dark(#0e6f6a, #6fd0c7) }
.duty-observer { --duty: light-dark(#7a4a8c, #d2a8e2) }
.duty.unfilled { border: 1.5px dashed var(--input); background: none; color: var(--muted-foreground) }

/* Someone's load against their cap */
.load-bar { display: flex; gap: 2px; height: 0.45rem; overflow: hidden; print-color-adjust: exact }
.load-bar i { flex: 1; border-radius: 2px; background: var(--accent) }
.load-bar .used { background: var(--ring) }
.load-bar.at-cap .used { background: var(--warning-mark) }

dialog.move { width: 36rem }

/* A long timetable scrolls by itself, so that a refusal stays in sight. The padding is for the focus ring. */
dialog.move ul { max-height: 50dvh; overflow-y: auto; margin-inline: -0.25rem; padding-inline: 0.25rem; scroll-padding-block: 1rem }
