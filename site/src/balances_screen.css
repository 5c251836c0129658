.track { position: relative; width: 100%; min-width: 5rem; height: 1.5rem; background: linear-gradient(var(--muted-foreground) 0 0) center / 1px 100% no-repeat }
.bar { position: absolute; inset-block: .3125rem; background: currentColor; opacity: .8 }
.bar.owes { right: 50%; border-radius: .25rem 0 0 .25rem }
.bar.owed { left: 50%; border-radius: 0 .25rem .25rem 0 }
.standings :global(.name) { white-space: normal }
.standings :global(th:nth-child(1)) { width: 24% }
.standings :global(th:nth-child(2)) { width: 31%; text-align: center }

@media (width < 48rem) {
  .standings :global(table) { min-width: 0 !important }
  .standings :global(th:nth-child(1)) { width: 46% }
  .standings :global(:is(th, td):nth-child(n + 4)) { display: none }
}
