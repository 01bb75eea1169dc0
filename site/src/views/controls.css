.controls {
  display: flex;
  flex-wrap: wrap;
  align-items: center;
  align-self: start;
  gap: 6px 8px;
}

/* There's always room for two lines, so that the buttons hold still as the words change. */
p {
  display: grid;
  flex: 1 1 14rem;
  align-items: center;
  min-height: 2.3em;
  font: italic 1.1rem / 1.15 var(--font-heading);
}

/* Here the buttons leave too little room beside them, so the words take one line above. In the
   second range, app.css shortens the meadow to make room, and says why it stops at 1166. */
@media (641px <= width <= 760px), (1001px <= width <= 1170px) {
  .controls {
    justify-content: end;
  }

  p {
    flex-basis: 100%;
    min-height: 0;
    font-size: 1rem;
  }
}

@media (max-width: 640px) {
  .controls {
    position: sticky;
    bottom: 0;
    z-index: 1;
    gap: 8px 6px;
    padding-block: 4px 6px;
    background: var(--background);
  }

  /* Its buttons are no use while nectar waits, so they don't lie over the choices. */
  .is-resting {
    position: static;
  }

  p {
    flex-basis: 100%;
    font-size: 1rem;
    text-align: center;
  }

  /* The four buttons share one line. */
  .controls :global(button) {
    flex: auto;
    padding-inline: 0;
    font-size: min(0.875rem, 3.9vw);
  }
}
