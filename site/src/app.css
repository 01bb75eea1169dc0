.board {
  --height: min(100dvh - 212px, 760px);
  --controls: 50px;
  display: grid;

  /* A long side column runs on below the buttons. Neither it nor their words resize the meadow. */
  grid-template-rows: max(480px, var(--height) - var(--controls)) 1fr;
  grid-template-columns: minmax(0, 1fr) clamp(350px, 31vw, 400px);
  gap: 10px 16px;
  min-height: var(--height);

  /* scrolling.stet holds the meadow still, so the browser mustn't try to as well. */
  overflow-anchor: none;
}

aside {
  display: flex;
  flex-direction: column;
  grid-area: 1 / 2 / 3 / 3;
  gap: 10px;
}

/* The words have a line of their own above the buttons, so the meadow gives up 20 pixels to it.
   controls.css keeps that line up to 1170. In the four widths between, the meadow has its full
   height and the buttons stand that much lower. Nothing depends on that, but making the two limits
   the same would change the layout there. */
@media (1001px <= width <= 1166px) {
  .board {
    --controls: 70px;
  }
}

@media (max-width: 1000px) {
  .board {
    grid-template: none / minmax(0, 1fr);
  }

  aside {
    grid-area: auto;
  }

  .is-at-jars aside {
    order: -1;
  }
}
