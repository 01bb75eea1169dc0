section {
  display: grid;
  grid-template-columns: repeat(auto-fit, minmax(min(100%, 420px), 1fr));
  align-items: center;
  gap: 12px 40px;
  padding: 18px 0 8px;
  border-top: 1px solid var(--edge);
}

h2 {
  margin-bottom: 4px;
  outline: none;
  font-size: clamp(1.6rem, 3vw, 2.4rem);
}

.row {
  margin-top: 10px;
}

dl {
  display: grid;
  grid-template-columns: auto minmax(0, 1fr);
  gap: 4px 12px;
  margin: 0;
}

dt {
  text-align: right;
}

dd {
  display: flex;
  align-items: center;
  gap: 8px;
  margin: 0;
  font-weight: bold;
  white-space: nowrap;
}

.bar {
  height: 14px;
  border-radius: 0 7px 7px 0;
  background: #cdb98c;
}

dd:first-of-type .bar {
  background: #e59a0c;
}
