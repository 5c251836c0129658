.editor { border-color: var(--primary) }
.place { flex: 1; flex-wrap: nowrap }
.first-turn { white-space: nowrap }
