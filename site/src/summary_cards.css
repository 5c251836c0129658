.summary { display: grid; gap: 1rem; grid-template-columns: 2.2fr 1fr 1fr }
.card { min-width: 0; padding: 1rem 1.25rem }
h2, p { margin: 0 }
h2 { font-size: .8125rem; font-weight: 500; color: var(--muted-foreground) }
.figure { font-size: 1.5rem; font-weight: 650; line-height: 1.4; letter-spacing: -.02em }
.detail { font-size: .8125rem; color: var(--muted-foreground) }
.detail::first-letter { text-transform: uppercase }

.now { --muted-foreground: #cfd3ff; display: flex; gap: 1rem; align-items: center; border: 0; color: white; background: linear-gradient(115deg, #1e1b4b, #4338ca) }
.now :global(.face) { width: 3.5rem; height: 3.5rem; font-size: 1.25rem }
.who { flex: 1; min-width: 0 }
.tomorrow { max-width: 11rem; padding-inline-start: 1.25rem; border-inline-start: 1px solid #ffffff40; font-weight: 550 }
.needs-cover { margin-top: .375rem; font-weight: 650; color: #3a2c0c; background: #fbcb66 }

@media (width < 60rem) {
  .summary { gap: .75rem; grid-template-columns: 1fr 1fr }
  .now { grid-column: 1 / -1 }
  .figure { font-size: 1.25rem }
}

@media (width < 48rem) {
  .now { order: -1 }
}

@media (width < 30rem) {
  .now { flex-wrap: wrap }
  .tomorrow { width: 100%; max-width: none; padding: .75rem 0 0; border-inline-start: 0; border-top: 1px solid #ffffff40 }
}
