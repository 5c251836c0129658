.board { display: grid; gap: 1.5rem 2rem; grid-template-columns: minmax(0, 1fr); align-items: start; margin-top: 1.75rem }
.leavers { max-width: none }
.first-steps { width: 100%; max-width: 34rem; margin: 8vh auto 0 }
.first-steps li + li { margin-top: .5rem }
.open-days { --gap: .75rem }
.open-days hgroup p { font-size: .8125rem }

@media (width >= 68rem) {
  .board { grid-template-columns: minmax(0, 1fr) 23.5rem }
}
