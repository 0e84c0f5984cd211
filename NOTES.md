# Notes

## Open questions about the spec
None.

## Rules that must always hold
1. I'm in sunlight, or in radio contact, exactly when no ground blocks my line to the Sun, or to Earth.
2. Only sunlight charges my suit, unless I'm rescued, and ice lies only where the Sun never reaches.
   Taking a turn back only restores the charge that I had before it.
3. A forecast never lies. If ground that I haven't mapped could shade a cell, it says "uncertain",
   unless mapped ground already shades it. That goes for the price of a step too.
4. A transmission banks exactly the samples that I've logged, once each. One that fails banks nothing
   in my game, though a failing disk may still have taken it.
5. My game is saved only with Earth in view, and a sample that I've banked is never lost.
6. I can always still finish the expedition.
7. The screen shows the light as it is, and the forecast for the cell and the turn that I asked about.
8. A save that fails its checksum is never played, and never written over.
9. A plan never lies: whatever the unmapped ground holds, my real charge at each turn lies between its
   worst and best cases, and a "Safe" plan is never stopped for the suit's sake.
10. A plan, its shortcuts and its refusals give away nothing about ground that I haven't mapped.
11. Following a plan never ends in a rescue.
12. A turn that I've taken back has cost me no time and no charge.
13. Taking a turn back and then taking it again leaves me just as taking it once did.
14. I'm warned before my game replaces a different save that it didn't write or resume from, and before
    `q` quits when my save has gone.
15. I'm never told to drill, or shown "Safe" with no warning, where I'd be left with no sure way to
    sunlight.
16. Those warnings give away nothing about ground that I haven't mapped.

## Other rules that a player would notice
- A cell is 1 km across, and no ground is higher than the lander's 2,000 m summit. A forecast assumes
  that unmapped ground could have any height up to that. Beyond the edge, nothing casts a shadow.
- Only the slopes along rows and columns cast shadows, and not the ground in the middle of four cells.
- A cell that mapped ground shades is forecast as hidden, whatever unmapped ground lies on that line.
- A walk, a rest or a drilling takes one turn of 3 hours. A transmission, a forecast or a refused
  action takes no time and no charge.
- The sky repeats every 30 days, so the forecast reaches that far. The Sun is 1.8° to 3° high and
  circles counterclockwise. Earth is 0.7° to 2.7° high, within 8° of north.
- A turn that ends in sunlight gives 5%, and one in shadow takes 2%. A step costs 2% more, plus 1% for
  each full 50 m climbed. Drilling costs 22%.
- At 30% or less she is warned after each turn that ends in shadow, or on a site that she could drill.
- She has a *sure way to sunlight* if she's in certain sunlight, or `s` would find a way there, given
  unlimited room in the plan. It goes by the forecast, even where she can see the true light.
- Above 30%, on a site that she could drill, she's told to drill if a plan of just `d` would end with
  such a way, and is otherwise warned that it wouldn't. `d` drills either way.
- At 0% she is rescued, and doesn't go back to her save: 10 days pass, and she is at the lander with a
  full suit. She keeps her map and her banked samples. Samples that were only logged must be drilled
  again. A rescue doesn't save.
- She maps all ground within 3 km, and ground within 18 km that's in sight from 400 m above her.
- The live map shows the true light on mapped ground, even where a forecast would be uncertain.
- The five ice sites and three rock sites are marked from the start. Banking them all wins.
- Quitting loses everything since the last transmission. `q` asks first, and Ctrl-C doesn't. `q`
  doesn't ask if all that she would lose is ground that she mapped on turns that she took back.
- `q` also asks, and says why, if the file can't be read or no longer holds what this game last saved or
  resumed from. If that happens while the box is open, `y` says so, and a second `y` quits. A game that
  has never saved doesn't look at the file.
- The box counts the turns and logged samples since her last transmission, even if that save has gone.
  It leaves that sentence out if both are 0.
- A transmission fails if the save can't be written, or if the file holds another expedition, isn't a
  save, or has a sample banked that this game lacks. It also fails after waiting 3 s for another
  game's transmission to end. A file of over 1 MB isn't read.
- Short of those, it fails with a warning if the file holds a save that's neither what this game last
  saved or resumed from, nor what it would save now. Any difference counts, even in the map alone, and
  so does a save that the disk took but reported as failed. A missing file is written at once.
- After that warning her next transmission, by hand or from a plan, replaces that one save. One that
  finds no signal, or that the disk fails, doesn't use the warning up. One that finds the file changed does.
- A game never takes over samples that are banked only in its file, by another copy or by a save that
  the disk reported as failed. Her transmissions are refused until she drills them too, or restarts.
- A game begins even if its file can't be written. Each transmission then fails, with the reason.
- A save from the first release has no checksum. It loads if its world is the one that its seed gives.
- A seed always gives the same world, in every release. One that fails inspection is drawn again. A
  save whose world fails it is refused, as is one that counts over 2^55 turns or rescues.
- `--seed` with a file that holds another seed is refused. A new expedition needs a new file.

### Plans
- A plan holds up to 240 entries: steps, rests, drillings and transmissions. Drafting changes nothing
  in the game, and a plan isn't saved.
- In the plan, Ctrl-H is Backspace, since some terminals send it for that key.
- An entry is refused, with the reason, if it steps off the edge or her map, drills where no sample
  would be left, transmits where Earth is forecast hidden, or is added to a full or "Flat" plan.
- The worst case takes each uncertain turn as shadow, and the best as sunlight. A case that reaches 0
  stays there. The lowest charge counts the one that she starts with.
- A plan is "Flat by turn N" if its best case reaches 0, else "May run flat at turn N" if its worst
  does, else "Safe". N is the first such turn, from 1. A transmission is an entry, but not a turn.
- A "Safe" plan that ends with no sure way to sunlight says so under the verdict. No other plan does,
  and it's followed like any other.
- An empty plan ends here and now, and goes by the forecast even where she can see the true light.
- `s` and `r` add the fewest steps and rests, over mapped ground, that end with the Sun, or Earth,
  certainly in view and the worst case never 0. Of those they take the highest final worst case.
- `w` adds rests while the worst case is 1% to 99%, the next turn is certainly sunlit and there's room.
- Before each entry that she follows, what's left is worked out afresh. She stops if that's "Flat", or
  if the entry itself could leave her suit flat, and after a transmission that fails or wins. The
  entries that weren't tried stay as the plan.
- After following she is told how far she got and why, and below that what the last entry's key would
  have told her. She is warned of a low suit in shadow even if that entry was a transmission.
- A walk, a rest or a drilling by hand discards the plan. One that's refused doesn't, and nor does a
  transmission or a look at the forecast.

### Taking a turn back
- On the trek, `u` takes back her last walk, rest or drilling, whether by hand or from a plan. Her cell,
  the clock, her charge and her samples go back, what she mapped stays, and any plan is discarded.
- It goes back one turn only. A refused action, the forecast, the help, drafting, and a transmission
  that fails or banks nothing aren't turns, so `u` still takes back the turn before them.
- There's nothing to take back in a game that has just been opened, or after `u`, a rescue or a
  transmission that banks a sample, until her next turn. `u` then says why, and keeps the plan.
- `u` never changes the save. If that holds a turn that she took back, `q` asks first and says so, until
  she transmits or takes that same turn again. If the save has gone, `q` says that instead.
