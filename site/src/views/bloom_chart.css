h2 {
  font-size: 1.5rem;
}

.legend {
  display: flex;
  flex-wrap: wrap;
  gap: 2px 18px;
  margin: 6px 0 14px;
  padding: 0;
  color: var(--faint-ink);
  font-size: 0.8rem;
}

.legend li {
  display: flex;
  align-items: center;
  gap: 6px;
  margin: 0;
}

i {
  width: 20px;
  height: 13px;
  border: 1px solid var(--faint-ink);
}

.visited {
  background: var(--honey);
}

.missed {
  background: repeating-linear-gradient(135deg, var(--faint-ink) 0 1px, transparent 0 4.5px);
}

.roll {
  width: 6px;
  height: 6px;
  border-radius: 50%;
  background: var(--ink);
}

.lane-row {
  display: grid;
  grid-template: "caption lane faces" / 130px minmax(0, 1fr) 180px;
  align-items: end;
  column-gap: 16px;
}

.caption strong {
  font: bold 1.05rem var(--font-heading);
}

.caption small {
  display: block;
  color: var(--faint-ink);
}

.lane, .months, input {
  grid-area: lane;
  width: 100%;
}

.lane {
  height: 64px;
  margin-bottom: 5px;
  border-radius: 4px;
  background: #faf1d9;
  touch-action: pan-y;
}

.faces {
  width: 180px;
  height: 34px;
}

.axis {
  font-size: 0.8rem;
}

.axis b, .faces {
  grid-area: faces;
  text-align: center;
}

.months {
  display: grid;
  grid-auto-columns: minmax(0, 1fr);
  grid-auto-flow: column;
  color: var(--faint-ink);
}

.months span {
  padding-left: 4px;
  border-left: 1px solid var(--edge);
}

@media (max-width: 760px) {
  .lane-row {
    grid-template: "caption faces" "lane lane" / minmax(0, 1fr) 180px;
    column-gap: 0;
    margin-top: 10px;
  }
}
