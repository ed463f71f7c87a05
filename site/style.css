@import "stet/look";

@palette { color: #f2b544; gray: warm }

/* It's a cave, so the page is always dark. */
:root {
  --font-size: 14px;
  --font-heading: "Iowan Old Style", "Palatino Linotype", Palatino, Georgia, serif;
  --sun: #f6c562;
}

/* A scrollbar that came and went with the page's length would move the picture. */
html { scrollbar-gutter: stable; }

.panel { display: grid; gap: 0.5rem; padding: 0.7rem 0.9rem; border-radius: 12px; background: var(--card); }
.panel > header { display: flex; align-items: center; gap: 0.25rem; }
.panel :is(p, ul) { margin: 0; }
.panel h2 { margin: 0 auto 0 0; font: 600 1.15rem var(--font-heading); letter-spacing: 0; }
