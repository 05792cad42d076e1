// Draws that are the same at each run with the same seed.
export function seeded(seed) {
  const below = count => (seed = seed * 48271 % 2147483647) % count;
  return { below, pick: choices => choices[below(choices.length)] };
}
