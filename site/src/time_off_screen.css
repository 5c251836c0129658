.sides { display: grid; gap: 2rem; grid-template-columns: minmax(0, 1fr); align-items: start; margin-top: 1.5rem }
h2 { margin-bottom: .5rem }
.absence { flex-wrap: nowrap; align-items: start; overflow-wrap: anywhere }
.when { margin: 0 }
.turns { --gap: .375rem; margin-top: .375rem }
.turns:empty { display: none }

@media (width >= 52rem) {
  .sides { grid-template-columns: 23rem minmax(0, 1fr) }
}
