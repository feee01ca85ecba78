.terms { display: grid; grid-template-columns: 7rem minmax(0, 1fr); align-items: start; gap: 1rem }
footer { align-items: center }
output { margin-inline-end: auto; font-weight: 600 }
