.stack { --gap: 0.5rem }
.corridors { margin: 0; padding: 0; list-style: none; outline: none }

li {
  display: flex;
  align-items: center;
  gap: 0.5rem;
  margin: 0;
  padding-block: 0.25rem;
  border-block-end: 1px solid var(--border);
}

li:last-child { border: 0 }
.heading { flex: none; width: 2rem; font-weight: 700 }
.far-end { flex: 1; min-width: 0; overflow-wrap: anywhere }
.far-end button { white-space: normal; text-align: start }
.far-end small { color: var(--muted-foreground) }
form { padding: 0.75rem; border-radius: var(--radius); background: var(--map-ground) }
