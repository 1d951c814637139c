.stack { --gap: 0.5rem }
.blocks { display: grid; gap: 0.25rem }
.blocks > :global(li) { padding: 0.25rem; gap: 0.125rem }

.block, .summary { display: flex; flex: 1; align-items: center; min-width: 0 }
.block { flex-wrap: wrap }
.summary { gap: 0.5rem }
.name { min-width: 0; line-height: 1.2; overflow-wrap: anywhere }
.name small, .kind { display: block; font-size: 0.75rem }
.name small:not(.danger), .kind { color: var(--muted-foreground) }
.kind { padding: 0.375rem 0.5rem 0.125rem; font-weight: 600 }

.pointer {
  display: grid;
  flex: none;
  place-items: center;
  width: 1.75rem;
  height: 1.75rem;
  border-radius: 4px;
  background: var(--navy);
  color: #fff;
}

.pointer.missing { background: #c8102e; font-weight: 700 }
.keep { flex: none; padding-inline: 0.3125rem; font-size: 0.75rem }
button[aria-pressed=true] { background: #1565d8; color: #fff }

.along {
  display: grid;
  flex-basis: 100%;
  grid-template-columns: auto minmax(0, 1fr);
  align-items: center;
  gap: 0.125rem 0.5rem;
  min-width: 0;
  margin-block-start: 0.125rem;
  color: var(--muted-foreground);
  font-size: 0.75rem;
  font-weight: 400;
}

.along select {
  grid-column: 2;
  height: auto;
  min-height: 1.625rem;
  padding-block: 0;
  font-size: inherit;
  text-overflow: ellipsis;
}

.along small { grid-column: 1 / -1; font-size: inherit }
.along.chosen select { border-color: #1565d8; font-weight: 600 }
