section {
  display: grid;
  flex: auto;
  grid-template: auto auto 1fr auto / minmax(0, 1fr);
  gap: 6px;
}

header {
  display: flex;
  align-items: center;
  justify-content: space-between;
}

.speech {
  min-height: 5.2em;
  font: italic 1rem / 1.3 var(--font-heading);
}

.is-brief {
  min-height: 0;
}

.notes {
  display: grid;
  grid-auto-rows: minmax(32px, 1fr);
  grid-template-columns: auto minmax(0, 1fr);
  align-items: center;
  column-gap: 8px;
  font-size: 0.75rem;
}

/* The canvas fills its row, and its own pixels have no say in how high that is. */
.lane {
  width: 100%;
  height: 0;
  min-height: 100%;
}

small {
  color: var(--faint-ink);
  font-size: 0.75rem;
  line-height: 1.3;
}
