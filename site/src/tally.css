.tally { display: flex; justify-content: space-between; margin: 0 }
.tally div:last-child { text-align: end }
.tally dt { color: var(--muted-foreground); font-size: 0.8rem }
.tally dd { font-size: 1.6rem; font-variant-numeric: tabular-nums; font-weight: 600; line-height: 1.2; margin: 0 }
.tally small { color: var(--muted-foreground); font-size: 0.8rem; font-weight: 400 }

.spool { border: 1.5px solid var(--stitch); border-radius: 7px; margin-top: -0.5rem; padding: 2px }

.spool div {
  background: repeating-linear-gradient(120deg, transparent 0 4px, var(--paper) 4px 5px) var(--ink);
  border-radius: 3px;
  height: 6px;
}
