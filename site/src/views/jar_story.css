.summary {
  display: grid;
  grid-template-columns: auto minmax(0, 1fr);
  align-items: center;
  gap: 16px;
}

.glass {
  width: 96px;
  height: 130px;
}

.ledger :global(:is(td, th)) {
  height: auto;
  padding: 5px 4px;
  white-space: nowrap;
}
