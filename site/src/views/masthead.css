header {
  display: flex;
  flex-wrap: wrap;
  align-items: center;
  justify-content: space-between;
  gap: 0 24px;
}

h1 {
  flex: auto;
}

nav {
  display: flex;
  gap: 6px;
}

p {
  color: var(--faint-ink);
}

b {
  color: var(--ink);
  font: bold 1.3rem var(--font-heading);
  font-variant-numeric: lining-nums tabular-nums;
}

@media (max-width: 1000px) {
  h1 {
    flex-basis: 100%;
  }
}
