.summary {
  display: grid;
  grid-template-columns: auto minmax(0, 1fr);
  align-items: center;
  gap: 16px;
}

h2 {
  outline: none;
}

.glass {
  width: 96px;
  height: 130px;
}

.ledger :global(:is(td, th)) {
  height: auto;
  padding: 5px 4px;
  white-space: nowrap;
}

/* All five columns have to fit across a phone. */
@media (max-width: 400px) {
  .story {
    padding-inline: 10px;
  }

  .ledger :global(:is(td, th)) {
    padding-inline: 3px;
    font-size: 0.75rem;
  }
}
