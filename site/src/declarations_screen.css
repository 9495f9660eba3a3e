article { padding: 1rem; border-inline-start: 4px solid var(--warning-mark) }
article.short { border-inline-start-color: var(--destructive) }
article p { margin-top: 0.375rem }
article h3 { display: inline; margin-inline-end: 0.5rem }
