ul { margin: 0 }
li { break-inside: avoid }
li > strong { min-width: 3.25rem; white-space: nowrap }
li > div { overflow-wrap: anywhere }
.count { white-space: nowrap }
