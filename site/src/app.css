.board {
  display: grid;
  grid-template: minmax(0, 1fr) auto / minmax(0, 1fr) clamp(350px, 31vw, 400px);
  gap: 10px 16px;
  min-height: min(100dvh - 212px, 760px);
}

aside {
  display: flex;
  flex-direction: column;
  grid-area: 1 / 2 / 3 / 3;
  gap: 10px;
}

@media (max-width: 1000px) {
  .board {
    grid-template: none / minmax(0, 1fr);
  }

  aside {
    grid-area: auto;
  }
}
