# Notes

## Rules that must always hold
1. I'm in sunlight, or in radio contact, exactly when no ground blocks my line to the Sun, or to Earth.
2. Only sunlight charges my suit, unless I'm rescued, and ice lies only where the Sun never reaches.
3. A forecast never lies. If ground that I haven't mapped could shade a cell, it says "uncertain",
   unless mapped ground already shades it. That goes for the price of a step too.
4. The screen shows the light as it is, and the forecast for the cell and the turn that I asked about.
5. A plan never lies: whatever the unmapped ground holds, my real charge at each turn lies between its
   worst and best cases. Following one never ends in a rescue, and a "Safe" one is never stopped for the
   suit's sake.
6. I'm never told to drill, or shown "Safe" with no warning, where I'd be left with no sure way to
   sunlight.
7. A plan, its shortcuts, its refusals and those warnings give away nothing about ground that I haven't
   mapped.
8. Taking a turn back restores just the time and the charge that I had before it, so the turn has cost
   me neither. Taking it again leaves me just as taking it once did.
9. A transmission banks exactly the samples that I've logged, once each. One that fails banks nothing
   in my game, though a failing disk may still have taken it.
10. My game is saved only with Earth in view, and a sample that I've banked is never lost.
11. A save that fails its checksum is never played, and never written over.
12. I'm warned before my game replaces a different save that it didn't write or resume from, and before
    `q` quits when my save has gone.
13. I can always still finish the expedition.

## Other rules that a player would notice
These are the ones that neither SPEC.md nor README.md gives.

### The ground and the sky
- A cell is 1 km across, and no ground is higher than the lander's 2,000 m summit. A forecast assumes
  that unmapped ground could have any height up to that. Beyond the edge, nothing casts a shadow.
- The sky repeats every 30 days. The Sun is 1.8° to 3° high and circles counterclockwise. Earth is 0.7°
  to 2.7° high, within 8° of north.
- She maps all ground within 3 km, and ground within 18 km that's in sight from 400 m above her. The
  sites are marked from the start.
- The live map shows the true light even where a forecast would be uncertain. A plan, even an empty one,
  and a sure way go by the forecast even where she can see the true light.
- A seed's world that fails inspection is drawn again.

### Turns
- At 30% or less she is warned after each turn that ends in shadow, or on a site that she could drill.
  Above that, on such a site, she's told to drill if a plan of just `d` would end with a sure way to sunlight.
- A rescue neither saves nor takes her back to her save.
- A refused action, the forecast, the help, drafting, and a transmission that fails or banks nothing aren't
  turns. They don't discard the plan, and `u` still takes back the turn before them.
- A game that has just been opened has no turn to take back. Whenever `u` is refused, it says why.

### Plans
- An entry is refused, with the reason, if it steps off the edge or her map, drills where no sample
  would be left, transmits where Earth is forecast hidden, or is added to a full or "Flat" plan.
- A case that reaches 0 stays there. The lowest charge counts the one that she starts with.
- "Flat by turn N" and "May run flat at turn N" name the first such turn, from 1. A transmission is an
  entry, but not a turn. Neither verdict comes with the warning of no sure way.
- `s` and `r` add the fewest steps and rests that end with the Sun, or Earth, certainly in view and the
  worst case never 0. Of those they take the highest final worst case.
- `w` adds rests while the worst case is 1% to 99%, the next turn is certainly sunlit and there's room.
- After following she is told how far she got and why, and below that what the last entry's key would
  have told her. She is warned of a low suit in shadow even if that entry was a transmission.

### Saves
- A missing file is written at once. A transmission fails after waiting 3 s for another game's to end,
  and a file of over 1 MB isn't read.
- A *different save* is neither what this game last saved or resumed from, nor what it would save now.
  Any difference counts, even in the map alone, and so does a save that the disk took but reported as failed.
- After the warning of one, her next transmission, by hand or from a plan, replaces that one save. One that
  finds no signal, or that the disk fails, doesn't use the warning up. One that finds the file changed does.
- A game never takes over samples that are banked only in its file, by another copy or by a save that
  the disk reported as failed. Her transmissions are refused until she drills them too, or restarts.
- A save is refused if its world fails inspection, if it counts over 2^55 turns or rescues, or if
  `--seed` names another seed. A new expedition needs a new file.

### Quitting
- `q` doesn't ask if all that she would lose is ground that she mapped on turns that she took back. When it
  asks, the box counts the turns and logged samples since her last transmission, unless both are 0, and
  adds at most one of these:
  - The file no longer holds her save, which includes a file that can't be read. If that happens while the
    box is open, `y` says so, and a second `y` quits. A game that has never saved or resumed doesn't look.
  - Otherwise, her save has a turn that she took back. That lasts until she transmits, or takes that same
    turn again.
