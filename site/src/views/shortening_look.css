/* Only the changes scroll, so Apply and Cancel are always in sight. */
:global(dialog.look[open]) {
  display: flex;
  flex-direction: column;
  gap: 1rem;
  width: min(40rem, 100% - 2rem);
  max-width: none;
}

section { --gap: 0.5rem; min-height: 0; overflow-y: auto }
footer { justify-content: end; margin: 0 }
h2, h3, p, ul { margin: 0 }
li { align-items: baseline; overflow-wrap: anywhere }
.unfollowed { overflow-wrap: anywhere }
li > strong { min-width: 3.25rem; white-space: nowrap }
