.panel {
  container-type: inline-size;
  display: grid;
  grid-template-columns: repeat(2, minmax(0, 1fr));
  gap: 12px;
  padding: 8px 10px;

  /* Scrolling back to the jars brings the week and the purse into view too. */
  scroll-margin-top: 80px;
}

h2 {
  font-size: 1.05rem;
}

/* A jar has three layouts. In this one all of its words go above and below the picture, which
   suits any size of text. The other two put some beside it, if the picture is left 56 pixels. */
section {
  display: grid;
  grid-template-columns: minmax(0, 1fr);
  align-content: start;
}

h2 small {
  display: block;
}

.contents {
  display: contents;
}

section :global(.recipe) {
  order: 1;
}

.glass {
  width: 100%;
  max-width: 76px;
  height: 96px;
}

/* There's always room for a hint of two lines, so that what's below holds still. */
p {
  min-height: 2.5em;
  font-size: 0.8rem;
  line-height: 1.25;
}

/* The names go beside the picture. Each of the two jars needs room for the picture, a gap and the
   names, and the panel has its own gap between them. */
@media (width > 380px) {
  @container (width >= calc(2 * (56px + 2px + 6.2rem) + 12px)) {
    section {
      display: block;
    }

    h2 small {
      display: inline;
    }

    /* There's always room for six flowers, so that what's below holds still. */
    .contents {
      display: grid;
      grid-template-columns: minmax(0, 76px) 6.2rem;
      align-items: center;
      column-gap: 2px;
      min-height: 6rem;
    }
  }
}

/* On a small phone the names stay below, and the hint wraps beside the picture. */
@media (width <= 380px) {
  @container (width >= calc(2 * (56px + 2px + 4.5rem) + 12px)) {
    section {
      grid-template-columns: minmax(0, 70px) minmax(4.5rem, 1fr);
      align-items: center;
      column-gap: 2px;
    }

    h2, section :global(.cells), section :global(.recipe) {
      grid-column: 1 / -1;
    }

    h2 small {
      display: inline;
    }

    .glass {
      height: auto;
      aspect-ratio: 68 / 92;
    }

    p {
      grid-area: 2 / 2;
      font-size: 0.75rem;
    }
  }
}
