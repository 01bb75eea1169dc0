div {
  display: flex;
  align-items: center;
  justify-content: space-between;
  gap: 12px;
  border: 2px solid var(--honey);
  scroll-margin-top: 12px;
}

button {
  flex: none;
}
