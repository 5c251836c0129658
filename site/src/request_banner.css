.request { grid-column: 1 / -1; padding: .625rem 1rem; border: 1px solid var(--open-ink); border-radius: var(--radius); background: var(--open-tint) }
p { flex: 1 1 14rem }
