h2 + p.lead { margin-bottom: 0.75rem }
ul { outline: none }
li { align-content: space-between; display: grid; gap: 0.25rem; justify-items: center }
