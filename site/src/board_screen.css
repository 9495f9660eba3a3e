.board { max-width: 88rem }
.beside { display: grid; gap: 2rem; align-items: start }
ul { list-style: none; margin: 0; padding: 0 }

@media (min-width: 52rem) {
  .beside { grid-template-columns: 21rem minmax(0, 1fr) }
}

.own ul:empty { display: none }
.own li { display: flex; gap: 0.75rem; padding-block: 0.75rem; border-top: 1px solid var(--border) }
.own li:last-child { padding-bottom: 0 }
.own small { display: block; margin-bottom: 0.5rem; color: var(--muted-foreground) }

.days { display: grid; gap: 2rem }
.panels { display: grid; grid-template-columns: repeat(auto-fill, minmax(min(19rem, 100%), 1fr)); gap: 1rem; margin-top: 0.75rem }

article { display: flex; flex-direction: column; gap: 0.25rem; padding: 1rem 1rem 0.25rem }
article.mine { border-color: var(--ring); box-shadow: 0 0 0 1px var(--ring) }
article > * { margin: 0 }
article h3 { font-family: var(--font-heading); font-size: 1.35rem }
article li { display: flex; align-items: center; gap: 0.5rem; min-height: 2.6rem; border-top: 1px solid var(--border) }
article button { background: var(--selected); color: var(--primary-text); font-weight: 600 }
article button:hover { background: var(--primary); color: var(--primary-foreground) }
.group { flex: 1; margin-block: 0.25rem 0.5rem }
.who { margin-inline-start: auto; text-align: end }
