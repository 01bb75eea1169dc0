.panel {
  display: grid;
  grid-template-columns: repeat(2, minmax(0, 1fr));
  gap: 12px;
  padding: 8px 10px;

  /* Scrolling back to the jars brings the week and the purse into view too. */
  scroll-margin-top: 80px;
}

h2 {
  font-size: 1.05rem;
}

/* There's always room for six flowers and a hint of two lines, so that what's below holds still. */
.contents {
  display: grid;
  grid-template-columns: minmax(0, 76px) 6.2rem;
  align-items: center;
  column-gap: 2px;
  min-height: 6rem;
}

.glass {
  width: 100%;
  height: 96px;
}

p {
  min-height: 2.5em;
  font-size: 0.8rem;
  line-height: 1.25;
}
