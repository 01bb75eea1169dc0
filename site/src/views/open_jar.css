.panel {
  container-type: inline-size;
  display: grid;
  grid-template-columns: repeat(2, minmax(0, 1fr));
  gap: 12px;
  padding: 8px 10px;

  /* Scrolling back to the jars brings the week and the purse into view too. */
  scroll-margin-top: 80px;
}

h2 {
  font-size: 1.05rem;
}

/* There's always room for six flowers and a hint of two lines, so that what's below holds still. */
.contents {
  display: grid;
  grid-template-columns: minmax(0, 76px) 6.2rem;
  align-items: center;
  column-gap: 2px;
  min-height: 6rem;
}

.glass {
  width: 100%;
  height: 96px;
}

p {
  min-height: 2.5em;
  font-size: 0.8rem;
  line-height: 1.25;
}

/* Where large text would squeeze a picture below 56 pixels, all of the words go above and below. */
@container (width < calc(2 * (6.2rem + 58px) + 12px)) {
  section {
    display: grid;
    grid-template-columns: minmax(0, 1fr);
    align-content: start;
  }

  .contents {
    display: contents;
  }

  h2 small {
    display: block;
  }

  section :global(.recipe) {
    order: 1;
  }

  .glass {
    max-width: 76px;
  }
}

/* On a small phone the names go below, and the hint wraps beside the picture if there's room. */
@media (max-width: 380px) {
  @container (width >= calc(2 * (4.5rem + 58px) + 12px)) {
    section {
      display: grid;
      grid-template-columns: minmax(0, 70px) minmax(4.5rem, 1fr);
      align-content: start;
      align-items: center;
      column-gap: 2px;
    }

    .contents {
      display: contents;
    }

    h2, section :global(.cells), section :global(.recipe) {
      grid-column: 1 / -1;
    }

    h2 small {
      display: inline;
    }

    section :global(.recipe) {
      order: 1;
    }

    .glass {
      height: auto;
      aspect-ratio: 68 / 92;
    }

    p {
      grid-area: 2 / 2;
      font-size: 0.75rem;
    }
  }
}
