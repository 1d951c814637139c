:global(dialog.look) { width: min(40rem, 100% - 2rem); max-width: none }
h2 { outline: none }
h2, h3, p, ul { margin: 0 }
li { align-items: baseline; overflow-wrap: anywhere }
li > strong { min-width: 3.25rem; white-space: nowrap }
