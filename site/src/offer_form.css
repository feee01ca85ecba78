footer { align-items: center }
output { margin-inline-end: auto; font-weight: 600 }
