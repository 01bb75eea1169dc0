.controls {
  display: flex;
  flex-wrap: wrap;
  align-items: center;
  gap: 6px 8px;
}

p {
  flex: 1 1 14rem;
  font: italic 1.15rem var(--font-heading);
}

@media (max-width: 640px) {
  p {
    flex-basis: 100%;
    text-align: center;
  }

  button {
    flex: auto;
  }

  .primary {
    flex-basis: 100%;
  }
}
