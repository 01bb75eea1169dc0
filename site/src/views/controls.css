.controls {
  display: flex;
  flex-wrap: wrap;
  align-items: center;
  align-self: start;
  gap: 6px 8px;
}

/* There's always room for two lines, so that the buttons hold still as the words change. */
p {
  display: grid;
  flex: 1 1 14rem;
  align-items: center;
  min-height: 2.3em;
  font: italic 1.1rem / 1.15 var(--font-heading);
}

@media (max-width: 640px) {
  .controls {
    position: sticky;
    bottom: 0;
    row-gap: 0;
    padding-bottom: 6px;
    background: var(--background);
  }

  /* Its buttons are no use while nectar waits, so they don't lie over the choices. */
  .is-resting {
    position: static;
  }

  p {
    flex-basis: 100%;
    font-size: 1rem;
    text-align: center;
  }

  button {
    flex: auto;
  }
}
