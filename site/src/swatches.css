/* The inner line keeps a white or a black version from vanishing into the page. */
span { box-shadow: inset 0 0 0 1px light-dark(#0002, #fff3); print-color-adjust: exact }

.swatch {
  display: inline-block;
  flex: none;
  width: var(--swatch-size, 1rem);
  aspect-ratio: 1;
  border-radius: 28%;
}

.cover { display: flex; gap: 3px; align-items: end; height: var(--cover-height, 6rem) }
.cover > span { flex: 1; height: 100%; border-radius: 0.4rem }
.cover > .dropped { height: 22%; opacity: 0.45 }
