.long-panels { display: grid; gap: 0.625rem; outline: none }
h2, p { margin: 0 }
