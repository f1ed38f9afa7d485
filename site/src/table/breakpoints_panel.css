.breakpoints { outline: none; }
.breakpoints :global(td .number-field) { max-width: 11rem; margin-inline-start: auto; }
.buttons { display: flex; justify-content: end; }
