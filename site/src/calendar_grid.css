.toolbar { --gap: .375rem; flex-wrap: nowrap }
.grid { display: grid; gap: .375rem; grid-template-columns: repeat(7, minmax(0, 1fr)) }
.weekday { padding-inline: .5rem; font-size: .75rem; color: var(--muted-foreground); white-space: nowrap }
b { color: var(--primary-text) }

.day { display: flex; flex-direction: column; gap: .25rem; align-items: stretch; justify-content: start; min-width: 0; min-height: 5.75rem; padding: .375rem; border: 1px solid var(--border); border-radius: var(--radius); background: var(--card); text-align: start }
.day:hover { border-color: var(--primary) }
.weekend { background: var(--muted) }
.past { filter: grayscale(1); opacity: .7 }
.day.mine:not(.past), .swatch.mine::before { border-color: var(--primary); box-shadow: inset 0 0 0 1px var(--primary) }
.day.open, .swatch.open::before { background: var(--open-tint) }
.day.open:not(.mine), .swatch.open::before { border: 1px dashed var(--open-ink) }

.date { align-self: start; padding-inline: .375rem; border-radius: 1rem; font-size: .75rem; line-height: 1.25rem; color: var(--muted-foreground) }
[aria-current] .date { background: var(--primary); color: var(--primary-foreground); font-weight: 650 }
.holder { padding: .1875rem .375rem; border-radius: .375rem; background: var(--tint); color: var(--ink); font-size: .8125rem; font-weight: 600 }
.holder, .remark span { overflow: hidden; text-overflow: ellipsis; white-space: nowrap }
.remark { display: flex; gap: .25rem; align-items: center; font-size: .6875rem; color: var(--muted-foreground) }
.remark :global(svg), .legend :global(svg) { flex: none; width: .75rem; height: .75rem }
.open .remark { color: var(--open-ink); font-weight: 600 }

.legend { gap: .25rem 1rem; font-size: .75rem; color: var(--muted-foreground) }
.legend span { display: inline-flex; gap: .375rem; align-items: center }
.swatch::before { content: ""; width: .875rem; height: .875rem; border: 1px solid; border-radius: .25rem }

@media (width < 48rem) {
  .grid { gap: .1875rem }
  .weekday { padding: 0; text-align: center }
  .day { align-items: center; gap: .125rem; min-height: 4.5rem; padding: .1875rem 0 }
  .date { align-self: center }
}
