@import "stet/look";

@palette { color: #8f530a; gray: warm }

:root {
  --radius: 10px;
  --font-heading: "Iowan Old Style", "Palatino Linotype", Palatino, Georgia, "Liberation Serif", serif;
  --ink: #3b2a17;
  --faint-ink: #6f5d44;
  --cream: #f8efd8;
  --paper: #fffaee;
  --edge: #e4d3ab;
  --honey: #f5b62e;

  /* The root's background fills the window, however little of it the page takes. */
  background: var(--cream);
}

/* It's always daylight here, whatever the device prefers. */
body, .light {
  --background: var(--cream);
  --foreground: #3b2a17;
  --card: #fffaee;
  --popover: #fffaee;
  --secondary: #eddfb9;
  --muted: #f6edd4;
  --border: #e4d3ab;
}

h1, h2, h3, p {
  margin: 0;
}

main {
  display: grid;
  grid-template-columns: minmax(0, 1fr);
  gap: 12px;
  max-width: 1440px;
  margin: 0 auto;
  padding: 12px clamp(10px, 2vw, 24px) 16px;
}

h1, h2, h3 {
  font-family: var(--font-heading);
  letter-spacing: 0;
}

h1 {
  font-size: clamp(1.45rem, 2.4vw, 1.9rem);
  font-style: italic;
}

h2 {
  font-size: 1.2rem;
}

h2 small {
  color: var(--faint-ink);
  font: 0.8rem var(--font-sans);
}

.panel {
  padding: 12px 14px;
  border: 1px solid var(--edge);
  border-radius: 16px;
  background: var(--paper);
}
