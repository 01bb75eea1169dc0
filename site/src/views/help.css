.primer {
  display: grid;
  align-content: space-evenly;
  gap: 6px;
  margin: 0;
  padding: 8px 0 0 1.4em;
  border-top: 1px solid var(--edge);
}

.primer li {
  margin: 0;
}

.help {
  width: min(40rem, 100vw - 2rem);
  max-width: none;
}

h2 {
  outline: none;
}

p {
  margin: 10px 0;
}

.keys {
  display: block;
  columns: 2;
  column-gap: 32px;
}

@media (max-width: 640px) {
  .keys {
    display: none;
  }
}
