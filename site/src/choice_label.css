b { color: var(--foreground); font-weight: 600 }
