.panel {
  display: grid;
  gap: 6px;
  padding: 8px 10px;
  border-color: var(--honey);
}

h2 {
  outline: none;
  font-size: 1.05rem;
}

.choices {
  display: grid;
  gap: 2px;
  margin: 0;
  padding: 0;
  list-style: none;
}

.choices li {
  display: flex;
  align-items: center;
  justify-content: space-between;
  margin: 0;
  font-size: 0.875rem;
  line-height: 1.15;
}

.choices small {
  display: block;
  margin-left: 1.1rem;
  color: var(--faint-ink);
  font-size: 0.75rem;
}

/* The faces are only needed where the dice are out of sight. */
@media (min-width: 1001px) {
  .choices small {
    display: none;
  }
}

.segmented {
  flex: none;
}

.segmented button {
  height: 30px;
  min-height: 0;
  padding: 0 10px;
  font-size: inherit;
  touch-action: manipulation;
}

.segmented [aria-pressed="true"] {
  background: var(--honey);
}

.preview, footer {
  display: grid;
  grid-template-columns: repeat(2, minmax(0, 1fr));
  gap: 12px;
}

.preview {
  padding-top: 6px;
  border-top: 1px solid var(--edge);
}

p {
  font-size: 0.8rem;
  line-height: 1.3;
}

/* Pour stays in view on a short screen. It's on the left, where "Send the bees" never is. */
footer {
  position: sticky;
  bottom: 0;
  align-items: center;
  margin-block: -4px;
  padding-block: 4px;
  background: var(--paper);
}

/* Scrolling to the choices, or tabbing to one, brings them clear of that footer. */
.choices, .choices button {
  scroll-margin-block: 4px 3.5rem;
}

footer b {
  font: bold 1.2rem var(--font-heading);
}
