/* The planks are the background, which repeats for as many rows as the jars need. */
section {
  --jar: 84px;
  --row: calc(var(--jar) + 28px);
  display: flex;
  flex-wrap: wrap;
  min-height: var(--row);
  padding: 0 8px;
  background: linear-gradient(
    transparent calc(var(--jar) - 6px),
    #cf9f63 0 calc(var(--jar) + 2px),
    #8d5c2e 0,
    #7a4c24 calc(var(--jar) + 20px),
    rgb(90 55 20 / 0.22) 0,
    transparent
  ) 0 0 / 100% var(--row);
}

.is-grand {
  --jar: clamp(84px, 8.4vw, 120px);
  justify-content: center;
}

p {
  margin: 36px auto 0;
  color: var(--faint-ink);
  font: italic 1.05rem var(--font-heading);
}

button {
  display: block;
  width: calc(var(--jar) * 0.75);
  height: var(--row);
  padding: 0;
  background: none;
  cursor: pointer;
}

button span {
  display: block;
  height: 28px;
  color: #fff3d6;
  font-size: 0.75rem;
  line-height: 22px;
  text-align: center;
}

.glass {
  display: block;
  width: 100%;
  height: var(--jar);
}

@media (prefers-reduced-motion: no-preference) {
  .glass {
    transition: translate 0.15s;
    animation: set-down 0.45s ease-out;
  }

  button:hover .glass {
    translate: 0 -5px;
  }
}

@keyframes set-down {
  from {
    opacity: 0;
    translate: 0 -28px;
  }
}
