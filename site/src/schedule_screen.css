.board { display: grid; gap: 1.5rem 2rem; grid-template-columns: minmax(0, 1fr); align-items: start }
.first-steps { width: 100%; max-width: 34rem; margin: 8vh auto 0 }
.first-steps li + li { margin-top: .5rem }
