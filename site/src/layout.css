.brand, .my-name { white-space: nowrap }
.my-name { max-width: 9rem; overflow: hidden; text-overflow: ellipsis }

/* On a tablet, the bar only has room for the links. */
@media (48rem <= width < 72rem) {
  .brand span, .my-name { position: absolute; width: 1px; overflow: hidden; clip-path: inset(50%) }
}

@media (48rem <= width < 56rem) {
  nav :global(svg) { display: none }
}
