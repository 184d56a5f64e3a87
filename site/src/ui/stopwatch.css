p { margin: 0; color: #b4c9e6; white-space: nowrap; font-variant-numeric: tabular-nums; }
b { color: white; font-size: 2.4rem; line-height: 1; }
button b { text-decoration: underline dotted 2px; text-underline-offset: 0.12em; }
.gauge { position: absolute; inset: auto auto 0 0; height: 0.35rem; background: #4ade9b; }
.over b { color: #ff9d94; }
.over .gauge { background: #ff6b5e; }

.go, .halt { min-width: 7.5rem; border: 0; font-size: 1rem; font-weight: 650; }
.go { background: #4ade9b; color: #04261a; }
.halt { background: #c9342a; color: white; }

@media (width < 44rem) {
  button.plain { width: 100%; }
  .digits { display: grid; font-size: 0.75rem; line-height: 1.2; }
  b { font-size: 1.6rem; }
  .go, .halt { min-width: 0; }
}
