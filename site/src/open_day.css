.open-day { --gap: .75rem; padding: 1rem }
.urgent { border-color: var(--open-ink) }
.soon { color: var(--muted-foreground) }
.urgent .soon { color: var(--open-ink); font-weight: 650 }
h3 { font-size: 1rem }
.plea { margin-top: .25rem }
.plea b { font-weight: 550 }

.free { display: grid; gap: .5rem; margin: 0; padding: .75rem 0 0; border-top: 1px solid var(--border); list-style: none }
.free li { display: flex; gap: .5rem; align-items: center; margin: 0 }
.free div { flex: 1; min-width: 0; line-height: 1.2; overflow-wrap: anywhere }
.free small { display: block; font-size: .6875rem; color: var(--muted-foreground) }
.free li:first-child .name { font-weight: 600 }
.standing { font-size: .8125rem; white-space: nowrap }
.ask { justify-content: center; min-width: 3.25rem }
