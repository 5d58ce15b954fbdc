# Notes

## Open questions about the spec
- The spec doesn't say how ink is measured. Here one grind makes one spoonful of pure black, and
  one stroke takes one spoonful, so ink is spent in whole spoonfuls.
- It doesn't say whether the shades have an order. Here they may be painted in any order.

## Rules that must always hold
1. All the pigment that I've ground is in the dishes, on the paper or in the waste jar.
2. A stroke is painted only from exactly its shade. A near match never counts, and an exact one
   always does.
3. Mixtures blend completely: each spoonful that I take from a dish carries an equal share of its
   pigment, and nothing is ever rounded, however long I mix.
4. No dish holds more than it has room for, and I can't grind more ink than I was given.
5. A move that's refused costs me nothing.
6. Every commission has a recipe that fits its dishes and its ink.
