section {
  display: grid;
  grid-template-columns: auto minmax(0, 1fr);
  gap: 12px;
  min-height: 142px;
}

.glass {
  align-self: center;
  width: 76px;
  height: 104px;
}

p {
  font-size: 0.8rem;
}
