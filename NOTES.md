# Notes

## Open questions about the spec
- **May worms hear of an act from another region?** A schism needs regions to share a doctrine, but
  worms must know nothing of acts that missed them. Here opinions travel and evidence doesn't: a
  region hears who holds or denies a doctrine, but only if it has met that coincidence itself, and
  it never learns another region's counts. Only the player reads the whole book.
- **Is being ignored an act?** Here it's felt as the Stillness, and can become doctrine. An act that
  misses a region is the same Stillness there.
- **Should a game be saved?** The spec doesn't ask for it, so it isn't. The same seed and the same
  commands give the same game again.

## Rules that must always hold
1. Worms believe a doctrine only if its coincidence really happened to them.
2. Every count that a worm cites is correct.
3. Worms know nothing of an act that never reached their part of the cheese.
4. Old scripture is annotated, and never rewritten or removed.
5. Worms split into schools only when a doctrine has failed in one region and holds in another.
6. Looking, reading and mistyping never change the game.
