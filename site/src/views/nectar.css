section {
  display: grid;
  gap: 6px;
  padding: 8px 10px;
  border-color: var(--honey);
}

.choices {
  display: grid;
  gap: 2px;
  margin: 0;
  padding: 0;
  list-style: none;
}

.choices li {
  display: flex;
  align-items: center;
  justify-content: space-between;
  margin: 0;
}

.segmented button {
  touch-action: manipulation;
}

.segmented [aria-pressed="true"] {
  background: var(--honey);
}

.preview, footer {
  display: grid;
  grid-template-columns: repeat(2, minmax(0, 1fr));
  gap: 12px;
}

.preview {
  padding-top: 6px;
  border-top: 1px solid var(--edge);
}

p {
  font-size: 0.8rem;
  line-height: 1.3;
}

footer {
  align-items: center;
}

footer b {
  font: bold 1.2rem var(--font-heading);
}
