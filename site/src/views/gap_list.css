.gaps { display: grid; gap: 0.625rem; outline: none }
ul { display: grid; gap: 0.5rem; margin: 0; padding: 0; list-style: none }

li {
  display: flex;
  flex-wrap: wrap;
  align-items: center;
  gap: 0.5rem 0.75rem;
  padding: 0.625rem 0.75rem;
  border: 1px solid var(--border);
  border-radius: var(--radius);
  background: var(--card);
  break-inside: avoid;
}

.code { min-width: 3.25rem; color: var(--lost); font-weight: 700; white-space: nowrap }
.words { display: grid; flex: 1 1 15rem; line-height: 1.35; overflow-wrap: anywhere }
.words span { font-size: 0.875rem }
.words small { color: var(--muted-foreground) }
.buttons { display: flex; gap: 0.375rem; margin-inline-start: auto }
h2, p { margin: 0 }
