# Notes

## Open questions about the spec
- **Is a cell uncertain if mapped ground already shades it?** Unmapped ground might block the same
  sight line, but it can't change the answer. Such a cell is forecast as dark. Every other cell that
  unmapped ground could shade is uncertain. Reading "whenever" to the letter would turn about two
  thirds of the known shadow at the landing into "?".
- **What happens when the suit runs flat?** The spec doesn't say. Going back to the last save could
  trap a player who saved in the dark with no charge, so she is rescued to the lander instead.
- **Should a save from the first release still load?** It has no checksum, so not all damage to it
  shows. Refusing it would lose banked samples, so it loads if its world is the one that its seed gives.
  In the sample save, 26 of the 79,488 one-bit changes load, and none of those alters a sample.
- **Should a game take over samples that are banked only in its file?** That happens if another copy
  banked them, or if the disk reported a failure after taking a save. Until she has drilled them
  herself, or restarts, her transmissions are refused. Taking them over would let her save at once,
  but a transmission would then bank more than she has logged.
- **Should a game begin if its file can't be written,** as in a folder that doesn't exist? It does, and
  each transmission fails with the reason until that's mended. Finding out at the start would take a
  write before she has transmitted.
- **What shape is the ground in the middle of four cells?** Only the slopes along rows and columns cast
  shadows. A curved (bilinear) surface between them would shade about 1% of what's now sunlit.

## Rules that must always hold
1. I'm in sunlight, or in radio contact, exactly when no ground blocks my line to the Sun, or to Earth.
2. Only sunlight charges my suit, unless I'm rescued, and ice lies only where the Sun never reaches.
3. A forecast never lies. If ground that I haven't mapped could shade a cell, it says "uncertain".
   That goes for the price of a step too.
4. A transmission banks exactly the samples that I've logged, once each. One that fails banks nothing
   in my game, though a failing disk may still have taken it.
5. My game is saved only with Earth in view, and a sample that I've banked is never lost.
6. I can always still finish the expedition.
7. The screen shows the light as it is, and the forecast for the cell and the turn that I asked about.
8. A save that fails its checksum is never played, and never written over.

## Other rules that a player would notice
- A cell is 1 km across, and no ground is higher than the lander's 2,000 m summit. A forecast assumes
  that unmapped ground could have any height up to that. Beyond the edge, nothing casts a shadow.
- A walk, a rest or a drilling takes one turn of 3 hours. A transmission, a forecast or a refused
  action takes no time and no charge.
- The sky repeats every 30 days, so the forecast reaches that far. The Sun is 1.8° to 3° high and
  circles counterclockwise. Earth is 0.7° to 2.7° high, within 8° of north.
- A turn that ends in sunlight gives 5%, and one in shadow takes 2%. A step costs 2% more, plus 1% for
  each full 50 m climbed. Drilling costs 22%.
- At 30% or less she is warned after each turn that ends in shadow, or on a site that she could drill.
- At 0% she is rescued: 10 days pass, and she is at the lander with a full suit. She keeps her map and
  her banked samples. Samples that were only logged must be drilled again. A rescue doesn't save.
- She maps all ground within 3 km, and ground within 18 km that's in sight from 400 m above her.
- The live map shows the true light on mapped ground, even where a forecast would be uncertain.
- The five ice sites and three rock sites are marked from the start. Banking them all wins.
- Quitting loses everything since the last transmission. `q` asks first, and Ctrl-C doesn't.
- A transmission fails if the save can't be written, or if the file holds another expedition, isn't a
  save, or has a sample banked that this game lacks. It also fails after waiting 3 s for another
  game's transmission to end. A file of over 1 MB isn't read.
- A seed always gives the same world, in every release. One that fails inspection is drawn again. A
  save whose world fails it is refused, as is one that counts over 2^55 turns or rescues.
- `--seed` with a file that holds another seed is refused. A new expedition needs a new file.
