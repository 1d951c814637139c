.pair { display: inline-flex; gap: 0.375rem }

.verdict {
  display: inline-flex;
  align-items: center;
  gap: 0.125rem;
  width: auto;
  padding: 0.25rem 0.4375rem;
  border-radius: 1rem;
  background: color-mix(in srgb, var(--arrived) 13%, transparent);
  color: var(--arrived);
}

.verdict.lost { background: #c8102e; color: #fff }
.verdict[aria-pressed=true] { box-shadow: 0 0 0 3px var(--chosen) }
