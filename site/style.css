@import "stet/look";

/* Each view's own styles are beside it, in src/ui/. */
@palette { color: #1c56a0; gray: cool }

:root {
  --night: #0b1c33;
  --unsure: light-dark(#6440b5, #c4b0f7);
  --unsure-soft: light-dark(#eee8fc, #2c2347);
  --radius: 0.6rem;
  --font-size: 15px;
}

/* Six long names are wider than a phone. */
[role=tablist] { overflow-x: auto; }

/* A close call's finding is longer than its column in a debrief's table. */
td.finding { white-space: normal; }

@media print {
  :root { color-scheme: light; }
  * { print-color-adjust: exact; }
  .screen-only { display: none; }
}
