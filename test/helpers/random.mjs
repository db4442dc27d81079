// Random numbers that are the same on every run.

// Gives a function like Math.random. The page is sent its source, so it can use nothing outside it.
export function fractions(seed) {
  return () => (seed = (seed * 48271) % 0x7fffffff) / 0x7fffffff;
}

// Gives a function that draws a whole number below its limit.
export function draws(seed) {
  const fraction = fractions(7919 * seed);
  return (limit) => Math.floor(fraction() * limit);
}
