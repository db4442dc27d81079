@import "stet/look";

@palette { color: #2158c5 }

/* These are the paper and the two inks of src/print/grain.stet. Text is printed twice, to be legible. */
:root {
  --paper: rgb(250 243 228);
  --pink: rgb(255 38 113);
  --blue: rgb(33 88 197);
  --font-sans: "Iowan Old Style", "Palatino Linotype", Palatino, Georgia, serif;
  --font-heading: var(--font-sans);
  color-scheme: only light;
}

body {
  background: var(--paper);
  color: var(--blue);
}

main {
  display: grid;
  grid-template: minmax(0, 1fr) auto / minmax(0, 1fr);
  height: 100dvh;
}

.stage {
  position: relative;
  container-type: size;
}

canvas {
  display: block;
  width: 100%;
  height: 100%;
  object-fit: contain;
  touch-action: none;
}

/* This is sized in the sheet's units, so that it sits in the empty sky, with its button above you. */
.welcome {
  --unit: min(0.1cqh, 100cqw / 700);
  position: absolute;
  inset: auto 0 calc(50% + 20 * var(--unit));
  display: grid;
  gap: calc(24 * var(--unit));
  width: min(max(720 * var(--unit), 27rem), 100% - 2rem);
  margin-inline: auto;
  font-size: max(27 * var(--unit), 0.95rem);
  line-height: 1.35;
  pointer-events: none;
}

h1 {
  margin: 0;
  color: inherit;
  font-size: calc(62 * var(--unit));
  font-style: italic;
  font-weight: 700;
  line-height: 0.95;
}

h1 span {
  display: block;
  color: var(--pink);
  font-size: 2.5em;
  letter-spacing: -0.03em;
}

.welcome.back {
  justify-items: start;
}

.welcome.back button {
  border-color: var(--paper);
}

.welcome small {
  color: inherit;
  font-size: 0.8em;
}

.welcome button {
  font-size: 1em;
  pointer-events: auto;
}

button {
  height: auto;
  min-height: 2.5rem;
  padding: 0.35em 1.1em;
  border: 2px solid var(--blue);
  border-radius: 2em;
  background: var(--paper);
  box-shadow: none;
  color: var(--blue);
  font-size: 1rem;
  font-weight: 700;
  white-space: nowrap;
}

button.primary,
button.danger {
  background: var(--blue);
  color: var(--paper);
}

button:hover {
  box-shadow: 3px 3px 0 var(--pink);
}

/* Its height is fixed, so that the picture keeps its size as the words change. */
footer {
  display: flex;
  align-items: center;
  justify-content: space-between;
  gap: 0.25rem 1rem;
  height: 4rem;
  padding-inline: 1.1rem;
}

footer > p {
  margin: 0;
  font-size: clamp(1rem, 1.8vw, 1.4rem);
  font-style: italic;
  line-height: 1.2;
}

.buttons {
  display: flex;
  gap: 0.5rem;
}

.signing {
  display: flex;
  flex: 0 0 20rem;
  align-items: center;
  gap: 0.5rem;
  border-bottom: 2px solid var(--blue);
  color: inherit;
  font-size: 1rem;
  font-weight: 700;
  white-space: nowrap;
}

.signing:focus-within {
  box-shadow: 0 2px 0 var(--pink);
}

/* A phone would zoom in on smaller letters than these. */
.signing input {
  flex: 1;
  width: 0;
  height: auto;
  min-height: 0;
  padding: 0 0.4rem;
  border: 0;
  border-radius: 0;
  background: none;
  box-shadow: none;
  font: inherit;
  line-height: 1.6;
}

/* The filter turns black into the pink ink, and an emoji's colors into tints of that. */
@media (forced-colors: none) {
  .signing input {
    color: black;
    filter: url("#pink-ink");
  }
}

.signing svg {
  position: absolute;
}

footer:has(.signing) > p {
  flex: 1;
  font-size: 1.1rem;
}

dialog {
  border: 2px solid var(--blue);
  background: var(--paper);
  box-shadow: none;
  text-align: start;
}

dialog :is(h2, p) {
  color: var(--blue);
}

dialog::backdrop {
  background: rgb(250 243 228 / 0.7);
  backdrop-filter: none;
}

/* The field has to fit in the footer as it is, so here the words go above it, in smaller type. */
@media (width < 75rem) {
  footer:has(.signing) {
    flex-flow: row wrap;
    place-content: center;
    gap: 0.35rem 1rem;
    padding-block: 0;
  }

  footer:has(.signing) > p {
    flex-basis: 100%;
    font-size: 0.85rem;
    line-height: 1.1;
    text-align: center;
  }

  footer:has(.signing) button {
    min-height: 2.25rem;
    padding-block: 0;
  }

  .signing {
    flex: 1 1 11rem;
    max-width: 22rem;
  }
}

@media (width < 40rem) {
  .signing {
    flex-basis: 100%;
  }

  footer {
    flex-direction: column;
    height: 7rem;
    padding: 0.5rem 0.5rem 0.9rem;
    text-align: center;
    text-wrap: balance;
  }

  .buttons button {
    padding-inline: 0.7em;
    font-size: 0.85rem;
  }
}

/* A phone on its side has a shallow sky, so the button goes beside the words. */
@container (height < 30rem) {
  .welcome {
    grid-template-columns: auto 1fr;
    align-items: center;
    gap: 0.3rem 1rem;
    width: min(34rem, 100% - 2rem);
  }

  .welcome .row {
    grid-area: 1 / 1 / 3;
  }

  .welcome small {
    display: none;
  }

  h1 span {
    display: inline;
    font-size: 2em;
  }
}
