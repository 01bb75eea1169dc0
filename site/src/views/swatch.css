.flower-name {
  white-space: nowrap;
}

.swatch {
  display: inline-block;
  width: 0.7em;
  height: 0.7em;
  margin-right: 0.4em;
  border: 1px solid rgb(59 42 23 / 0.4);
  border-radius: 0 50% 50% 50%;
  rotate: 45deg;
}
