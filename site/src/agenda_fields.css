.term-cards { display: grid; gap: 1rem; grid-template-columns: repeat(auto-fill, minmax(min(17rem, 100%), 1fr)) }
.term-card { display: flex; flex-direction: column; gap: .5rem }
.term-card > button { align-self: start }
.removable { display: flex; align-items: start; gap: .25rem }
.removable > div { flex: 1; min-width: 0 }
.removable input { width: 100% }
.term-name { margin-bottom: .25rem; padding-bottom: .75rem; border-bottom: 1px solid var(--border) }
.term-name input { font-weight: 600 }
.ideas { --gap: .5rem }
.ideas button { border-radius: 99px }
