header {
  display: flex;
  flex-wrap: wrap;
  align-items: center;
  justify-content: space-between;
  gap: 0 24px;
}

h1 {
  flex: auto;
}

nav {
  display: flex;
  gap: 6px;
}

p {
  color: var(--faint-ink);
}

b {
  color: var(--ink);
  font: bold 1.3rem var(--font-heading);
  font-variant-numeric: lining-nums tabular-nums;
}

@media (max-width: 1000px) {
  h1 {
    flex-basis: 100%;
  }
}

@media (max-width: 640px) {
  header {
    gap: 2px 8px;
  }

  h1 {
    flex-basis: calc(100% - 100px);
    font-size: min(5vw, 1.45rem);
  }

  p {
    order: 1;
  }
}
