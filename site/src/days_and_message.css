.days-and-message { display: grid; grid-template-columns: 7rem minmax(0, 1fr); align-items: start; gap: 1rem }
