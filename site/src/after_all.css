.after-all { display: grid; gap: .5rem; padding: .75rem .875rem; border-radius: var(--radius) }
