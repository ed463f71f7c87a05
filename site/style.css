@import "stet/look";

@palette { color: #f2b544; gray: warm }

/* It's a cave, so the page is always dark. */
:root {
  --font-size: 14px;
  --font-heading: "Iowan Old Style", "Palatino Linotype", Palatino, Georgia, serif;
  --sun: #f6c562;
}
