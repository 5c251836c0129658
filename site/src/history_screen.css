li { align-items: center }
.sentence { overflow-wrap: anywhere }
.when { min-width: 5.5rem; text-align: end }
