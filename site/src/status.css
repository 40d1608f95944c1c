.steps { display: flex; gap: .375rem; width: min(20rem, 100%); margin: 0 0 0 auto; padding: 0; list-style: none }
.steps li { flex: 1; margin: 0; padding-top: .4rem; border-top: 4px solid var(--accent); color: var(--muted-foreground); font-size: .8rem }
.steps .done { border-color: var(--success-mark) }
.steps [aria-current] { border-color: var(--primary); color: var(--foreground); font-weight: 600 }
@media (width < 40rem) { .steps { width: 100% } }
