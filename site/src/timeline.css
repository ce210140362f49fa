.timeline { border: 1px solid var(--border); border-radius: var(--radius); background: var(--card); overflow: hidden }
.heading { --gap: 0.25rem; padding: 0.35rem 0.5rem 0.35rem 1rem; border-bottom: 1px solid var(--border) }
.scroller { overflow-x: auto }
.grid { display: grid; grid-template-columns: max-content repeat(28, minmax(1.9rem, 1fr)); width: max-content; min-width: 100% }

/* A day's button runs down the whole chart, behind the bars. */
.day {
  grid-row: 1 / -1; display: flex; flex-direction: column; align-items: center; justify-content: start; gap: 0;
  height: auto; padding: 0.3rem 0 0; border-radius: 0; font-variant-numeric: tabular-nums; line-height: 1.25;
}
.day small { color: var(--muted-foreground); font-size: 0.7rem }
.day.weekend { background: var(--muted) }
.day:hover { background: var(--accent) }
.day[aria-pressed=true] { background: var(--selected); box-shadow: inset 0 3px var(--primary); color: var(--primary-text); font-weight: 700 }

.label { position: sticky; left: 0; z-index: 1; grid-column: 1; align-content: center; padding: 0 1rem; background: var(--card); font-weight: 500 }
.none { grid-area: 2 / 2 / auto / -1; margin: 0; padding-inline: 0.5rem; pointer-events: none }
.bar {
  margin: 0.35rem 2px; overflow: hidden; border: 1.5px solid #ea580c; border-radius: 4px; pointer-events: none;
  background: repeating-linear-gradient(-45deg, #ea580c 0 6px, #fff 6px 12px); print-color-adjust: exact;
}
.bar.held {
  border: 1.5px dashed var(--destructive); background: var(--card); color: var(--destructive);
  font-size: 0.7rem; line-height: 1rem; text-align: center; white-space: nowrap;
}
