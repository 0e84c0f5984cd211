# Notes

## Open questions about the spec
- **Is a cell uncertain if mapped ground already shades it?** Unmapped ground might block the same
  sight line, but it can't change the answer. Such a cell is forecast as dark. Every other cell that
  unmapped ground could shade is uncertain.
- **What happens when the suit runs flat?** The spec doesn't say. Going back to the last save could
  trap a player who saved in the dark with no charge, so she is rescued to the lander instead.

## Rules that must always hold
1. I'm in sunlight, or in radio contact, exactly when no ground blocks my line to the Sun, or to Earth.
2. Only sunlight charges my suit, unless I'm rescued, and ice lies only where the Sun never reaches.
3. A forecast never lies. If ground that I haven't mapped could shade a cell, it says "uncertain".
4. A transmission banks exactly the samples that I've logged, once each. One that fails banks nothing.
5. My game is saved only with Earth in view, and a sample that I've banked is never lost.
6. I can always still finish the expedition.
