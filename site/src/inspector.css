aside { display: grid; grid-template-columns: repeat(auto-fit, minmax(15rem, 1fr)); gap: 0; padding: 0; overflow: hidden; font-size: 0.8125rem }
.part { display: grid; gap: 0.25rem; align-content: start; padding: 0.875rem 1rem; box-shadow: -1px -1px 0 var(--border) }
.part > * { margin-block: 0 }
h2 { font-family: var(--font-heading); font-size: 1.25rem }
.standing { font-weight: 500 }

/* The room that's kept here stops the parts below from jumping as the cursor moves. */
.choices { display: grid; gap: 0.375rem; align-content: start; min-height: 7.5rem; padding-top: 0.5rem }
.choices button { justify-content: space-between }

dl { display: block; margin: 0 }
dt { margin-top: 0.375rem; color: var(--muted-foreground) }
dd { margin: 0 }

@media print { aside { display: none } }
