.masthead {
  display: flex;
  flex-wrap: wrap;
  align-items: center;
  gap: 0.5rem 0.75rem;
  padding: 0.625rem 1.25rem;
  background: var(--navy);
  color: #fff;
}

hgroup { flex: 1 1 12rem; min-width: 0; gap: 0 }
h1 { margin: 0; font-size: 1.125rem; line-height: 1.25; overflow-wrap: anywhere }
hgroup p { margin: 0; color: #bfe0f2; font-size: 0.8125rem }

.logo {
  display: grid;
  place-items: center;
  width: 2.25rem;
  height: 2.25rem;
  border-radius: 6px;
  background: #ffd966;
  color: var(--navy);
  font-size: 1.125rem;
}

.tally {
  margin: 0;
  padding: 0.25rem 0.75rem;
  border-radius: 1rem;
  background: #14804a;
  font-size: 0.875rem;
  font-weight: 600;
  white-space: nowrap;
}

.tally.has-gaps { background: #c8102e }

.tally.is-empty { background: #4a677d }
.tools { display: flex; gap: 0.125rem; margin-inline-start: auto; background: none }
.tools > :global(button) { color: #fff }

@media (width <= 60rem) {
  .masthead { column-gap: 0.5rem; padding-inline: 0.75rem }
  .tally { padding-inline: 0.5rem; font-size: 0.75rem }
  .tools { gap: 0 }
}

@media print {
  .masthead { display: none }
}
