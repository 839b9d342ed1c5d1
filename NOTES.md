# Notes

## Open questions
None. The spec leaves the orders, the customers and the physics to the builder.

## What must always hold
1. Blowing only spreads the glass I already have. Nothing that I do adds any or takes any away.
2. Cold glass holds its shape, whatever I do to it.
3. Hot, thin walls swell first.
4. Nothing bursts, cracks or falls unless I've had a warning on the screen, and time to act on it.
5. A closer, sounder piece never earns less.
6. If I'm paid less than the full price, the verdict points to where I missed.
7. A piece that I've sold stays on my shelf, and I'm paid for it once.
