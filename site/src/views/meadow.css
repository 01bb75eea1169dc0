.meadow {
  position: relative;
  display: grid;
  min-height: 480px;
  overflow: hidden;
  border-radius: 16px;
}

.layer {
  position: absolute;
  width: 100%;
  height: 100%;
  pointer-events: none;
}

/* The padding at the top leaves room for the sky, down to the horizon in scenery.stet. */
.patches {
  position: relative;
  display: grid;
  grid-template-columns: repeat(3, minmax(0, 1fr));
  grid-auto-rows: 1fr;
  gap: 4px 16px;
  padding: 114px 16px 10px;
}

/* A taller sign takes its room from the plot, so that the patches hold still. */
.patch {
  container-type: inline-size;
  position: relative;
  display: grid;
  grid-template: minmax(0, 1fr) auto / minmax(0, 1fr);
  justify-items: center;
}

.plot {
  position: static;
  width: 100%;
  height: 100%;
  border-radius: 40px;
  background: none;
  cursor: pointer;
  touch-action: manipulation;
  -webkit-tap-highlight-color: transparent;
}

/* A click on the sign places a bee too. */
.plot::after {
  position: absolute;
  inset: 0;
  content: "";
}

.plot.is-closed {
  cursor: default;
}

/* There's always room for the count, so that nothing moves when a bee is placed. */
.sign {
  display: grid;
  grid-template: "name count" "news count" / minmax(0, 1fr) 40px;
  align-items: center;
  width: min(100%, 212px);
  padding: 4px 5px 4px 10px;
  border-radius: 10px;
  background: var(--paper);
  box-shadow: 0 2px 0 rgb(50 70 20 / 0.3);
  line-height: 1.15;
  transition: box-shadow 0.15s;
}

@media (hover: hover) {
  .plot:not(.is-closed):hover + .sign {
    box-shadow: 0 0 0 3px var(--honey);
  }
}

.sign strong {
  grid-area: name;
  font: bold 1rem / 1.15 var(--font-heading);
}

.sign small {
  grid-area: news;
  color: var(--faint-ink);
  font-size: 0.75rem;
  text-wrap: balance;
}

.party {
  position: relative;
  display: flex;
  grid-area: count;
  align-items: center;
  justify-content: center;
  gap: 4px;
  width: 100%;
  height: 30px;
  padding: 0;
  border-radius: 7px;
  background: var(--honey);
  font-weight: bold;
  touch-action: manipulation;
}

/* Large text enlarges only the number, so that the count still fits its room. */
.party :global(svg) {
  width: 14px;
  height: 14px;
}

/* On a narrow sign the name has the top line to itself, and the news takes two with no dot. */
@container (width < 212px) {
  .sign {
    grid-template-areas: "name name" "news count";
    grid-template-rows: auto minmax(30px, auto);
    padding: 2px 3px 3px 8px;
  }

  .dot {
    display: none;
  }

  .age {
    display: block;
  }
}

@media (max-width: 640px) {
  .patches {
    grid-template-columns: repeat(2, minmax(0, 1fr));
    gap: 2px 8px;
    padding-inline: 8px;
  }

  .patch {
    min-height: calc(82px + 3.375rem);
  }

  .sign {
    width: 100%;
  }
}
