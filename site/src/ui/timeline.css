figure { margin: 0; break-inside: avoid; }
.scroller { overflow-x: auto; }
svg { display: block; width: 100%; font-size: 13px; font-variant-numeric: tabular-nums; }
text { dominant-baseline: central; fill: var(--foreground); }

@media screen {
  svg { min-width: 56rem; }
}

.band { fill: var(--muted); }
.name { font-size: 14px; font-weight: 700; }
.critical { fill: var(--destructive); font-size: 10px; }
.grid { stroke: var(--border); }
.tick { fill: var(--muted-foreground); text-anchor: middle; }
.limit { stroke: var(--destructive); stroke-width: 1.5; }
.limit-name { fill: var(--destructive); font-weight: 650; }
.call { stroke: var(--warning-mark); stroke-width: 1.5; stroke-dasharray: 5 4; }
.call-name { fill: var(--warning); font-weight: 650; }

/* These color both the chart's shapes and the legend's swatches. */
.taken { --paint: var(--ring); }
.allowed { --paint: color-mix(in srgb, var(--ring) 22%, var(--muted)); }
.overrun { --paint: var(--destructive); }
.held-up { --paint: #f5b31b; }
.handover { --paint: var(--muted-foreground); stroke: var(--paint); }
g rect { fill: var(--paint); }

circle { fill: var(--card); stroke: var(--ink, var(--ring)); stroke-width: 2.5; }

.note {
  fill: var(--ink, var(--muted-foreground));
  stroke: var(--muted);
  stroke-width: 4;
  paint-order: stroke;
  font-size: 12px;
}

[data-look=faulty] { --ink: var(--destructive); }
[data-look=unseen], [data-look=unsure] { --ink: var(--unsure); }
[data-look=unmarked], [data-look=unruled] { --ink: var(--warning); }

figcaption {
  display: flex;
  flex-wrap: wrap;
  gap: 0.25rem 1.25rem;
  margin-top: 0.5rem;
  color: var(--muted-foreground);
  font-size: 0.85rem;
}

figcaption span { display: inline-flex; align-items: center; gap: 0.4rem; }
i { width: 1.4rem; height: 0.65rem; background: var(--paint); }
i.handover { width: 1px; height: 1rem; }
