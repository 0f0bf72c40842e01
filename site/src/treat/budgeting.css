.budgeting { display: grid; grid-template-columns: minmax(0, 1fr) auto; align-items: center; gap: 0 14px }
.budgeting p { grid-column: 1 / -1 }
