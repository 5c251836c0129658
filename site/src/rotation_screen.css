.order li { align-items: center }
.zone :global(input) { width: 100% }
