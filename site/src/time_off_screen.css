h2 { margin-bottom: .5rem }
.absence { flex-wrap: nowrap; gap: .75rem; align-items: start; overflow-wrap: anywhere }
.when { margin: 0 }
.turns { --gap: .375rem; margin-top: .375rem }
.turns:empty { display: none }
.dates { display: inline-block }
