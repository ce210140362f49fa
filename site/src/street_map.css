.map {
  --lawn: light-dark(#f0f4e8, #1b211a);
  --worn: light-dark(#a8a29e, #6b6661);
  --fresh: light-dark(#292524, #050505);
  --stranded: #f5c242;
  --sign: #1d5fc2;
  --borrowed: light-dark(#cfdff7, #1e3556);
  margin-inline: 0; overflow: hidden; border: 1px solid var(--border); border-radius: var(--radius); background: var(--lawn);
}

/* street_map.stet repeats these sizes and the border above, to work out the first zoom. */
.frame { position: relative; container-type: size; min-height: 11rem; max-height: min(34rem, 60dvh) }
@media (max-width: 640px) { .frame { max-height: 288px } }
@media print {
  .map { break-inside: avoid }
  .frame { max-height: 85vh }
  .frame :global(.zoomable-picture) { scale: none !important; translate: none !important; transition: none }
  .frame :global(.zoomable-buttons) { display: none }
}

/* Its parent grows with it, so a percentage wouldn't keep it in the frame. */
svg { display: block; width: auto; height: auto; max-width: 100cqw; max-height: 100cqh; user-select: none }
text { font-size: 12px; fill: var(--foreground) }

.joins { fill: none; stroke: var(--worn); stroke-width: 7; stroke-linecap: round; opacity: 0.55 }
.reach { fill: transparent }
.surface { fill: var(--worn); transition: fill 0.2s }
.center-line { stroke: #fff; stroke-width: 1.5; stroke-dasharray: 9 8 }
.name { font-size: 13.5px; font-weight: 600; text-anchor: middle; paint-order: stroke; stroke: var(--lawn); stroke-width: 4 }
.gate { fill: var(--success-mark) }
.gate-label { font-size: 10px; text-anchor: middle; fill: var(--muted-foreground) }
.spaces rect, .pin rect { fill: var(--sign) }
.sign, .pin text { font-weight: 700; text-anchor: middle; fill: #fff }
.pin rect { stroke: #fff; stroke-width: 1.5 }

.repaved .surface { fill: var(--fresh); stroke: var(--worn) }
.repaved .center-line { stroke: #facc15 }
.cut_off .surface { fill: var(--stranded) }
.closed .surface { fill: url(#barricade); stroke: #ea580c; stroke-width: 2 }
.closed .center-line { display: none }
.closed .spaces, .cut_off .spaces { opacity: 0.35 }
.footpaths { fill: none; stroke: var(--sign); stroke-width: 3; stroke-linecap: round; stroke-dasharray: 0 7 }
.lot .surface { fill: var(--borrowed); stroke: var(--sign) }
.bays { stroke: var(--sign); stroke-width: 14; stroke-dasharray: 1 15; opacity: 0.6 }
.terms { font-size: 10px; text-anchor: middle; fill: var(--muted-foreground) }
.not-lent :is(.surface, .bays, .spaces) { opacity: 0.35 }
.clickable .road { cursor: pointer }
.clickable .road:hover .surface { stroke: var(--primary); stroke-width: 3 }

figcaption {
  display: flex; flex-wrap: wrap; gap: 0.25rem 1.25rem; margin: 0; padding: 0.5rem 1rem;
  border-top: 1px solid var(--border); background: var(--card); color: var(--muted-foreground); font-size: 0.8rem;
}
figcaption span { display: flex; align-items: center; gap: 0.4rem }
.swatch { width: 1.5rem; height: 0.7rem; border-radius: 3px; background: var(--worn) }
.swatch.repaved { background: var(--fresh); outline: 1px solid var(--worn) }
.swatch.cut_off { background: var(--stranded) }
.swatch.closed { background: repeating-linear-gradient(-45deg, #ea580c 0 4px, #fff 4px 8px); outline: 1px solid #ea580c }
.swatch.outside { background: var(--borrowed); outline: 1px solid var(--sign) }
.swatch.parking { width: 1rem; height: 1rem; background: var(--sign); color: #fff; font: 700 0.7rem/1rem var(--font-sans); text-align: center }
