.month-picker { display: flex; align-items: center }
span { min-width: 8.25rem; font-weight: 600; text-align: center }
