@import "stet/look";

/* Each view's own styles are beside it, in src/ui/. */
@palette { color: #1c56a0; gray: cool }

:root {
  --night: #0b1c33;
  --radius: 0.6rem;
  --font-size: 15px;
}
