.meadow {
  position: relative;
  display: grid;
  min-height: 480px;
  overflow: hidden;
  border-radius: 16px;
}

.layer {
  position: absolute;
  width: 100%;
  height: 100%;
  pointer-events: none;
}

/* The padding at the top leaves room for the sky, down to the horizon in scenery.stet. */
.patches {
  position: relative;
  display: grid;
  grid-template-columns: repeat(3, minmax(0, 1fr));
  grid-auto-rows: 1fr;
  gap: 4px 16px;
  padding: 114px 16px 10px;
}

.patch {
  position: relative;
  display: grid;
  grid-template: minmax(116px, 1fr) auto / minmax(0, 1fr);
  justify-items: center;
}

.plot {
  position: static;
  width: 100%;
  height: 100%;
  border-radius: 40px;
  background: none;
  cursor: pointer;
  touch-action: manipulation;
  -webkit-tap-highlight-color: transparent;
}

/* A click on the sign places a bee too. */
.plot::after {
  position: absolute;
  inset: 0;
  content: "";
}

.plot.is-closed {
  cursor: default;
}

.sign {
  display: flex;
  align-items: center;
  justify-content: space-between;
  width: min(100%, 212px);
  padding: 4px 5px 4px 10px;
  border-radius: 10px;
  background: var(--paper);
  box-shadow: 0 2px 0 rgb(50 70 20 / 0.3);
  line-height: 1.15;
  transition: box-shadow 0.15s;
}

@media (hover: hover) {
  .plot:not(.is-closed):hover + .sign {
    box-shadow: 0 0 0 3px var(--honey);
  }
}

.sign strong {
  font: bold 1rem / 1.15 var(--font-heading);
}

.sign small {
  display: block;
  color: var(--faint-ink);
  font-size: 0.75rem;
  white-space: nowrap;
}

.party {
  position: relative;
  display: flex;
  flex: none;
  align-items: center;
  gap: 4px;
  width: auto;
  height: 30px;
  padding: 0 7px;
  border-radius: 7px;
  background: var(--honey);
  font-weight: bold;
  touch-action: manipulation;
}

@media (max-width: 640px) {
  .patches {
    grid-template-columns: repeat(2, minmax(0, 1fr));
    gap: 2px 8px;
    padding-inline: 8px;
  }

  .patch {
    grid-template-rows: 96px auto;
  }

  .sign {
    width: 100%;
  }

  .party {
    position: absolute;
    right: 2px;
    bottom: 16px;
  }
}
