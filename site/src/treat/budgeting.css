/* Beside the buttons, the slider would be too short to set on a phone. */
.budgeting { display: grid; grid-template-columns: minmax(0, 1fr); gap: 4px }
.buttons { display: flex; justify-content: end; gap: 8px }
