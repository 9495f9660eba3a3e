.roster { display: grid; grid-template-columns: minmax(0, 1fr); gap: 0.75rem 1rem; align-content: start; align-items: start; padding: 1rem 1.5rem }
.roster > header { grid-column: 1 / -1; --gap: 0.5rem 1.5rem }
.totals { --gap: 0.25rem 1.25rem }
.sheet { --gap: 0.5rem }

@media screen and (min-width: 64rem) { .roster { grid-template-columns: minmax(0, 1fr) clamp(16rem, 20vw, 20rem) } }
@media (max-width: 40rem) { .roster { padding-inline: 0.75rem } }
@media print { .tools { display: none } }
