@import "stet/look";

@palette { color: #2158c5 }

/* These are the paper and the two inks of src/print/grain.stet. Text is printed twice, to be legible. */
:root {
  --paper: rgb(250 243 228);
  --pink: rgb(255 38 113);
  --blue: rgb(33 88 197);
  color-scheme: only light;
}

body {
  background: var(--paper);
  color: var(--blue);
}

main {
  display: grid;
  grid-template: minmax(0, 1fr) auto / minmax(0, 1fr);
  height: 100dvh;
}

.stage {
  position: relative;
  container-type: size;
}

canvas {
  display: block;
  width: 100%;
  height: 100%;
  object-fit: contain;
  touch-action: none;
}
