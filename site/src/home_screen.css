.summaries { display: grid; gap: .75rem; margin: 0; padding: 0; list-style: none }
.summaries a { display: flex; flex-wrap: wrap; align-items: center; gap: .75rem 1rem; color: inherit; text-decoration: none }
.summaries a:hover { border-color: var(--ring) }
.summaries a > div { flex: 1 1 12rem; min-width: 0 }
.summaries .my-move { border-color: var(--primary) }
.summaries .badge { max-width: 100%; height: auto; padding: .25rem .75rem; font-size: .875rem; white-space: normal }
