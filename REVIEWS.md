# Reviews

No gap below is still open. Gaps 1, 3, 7 and 8 now have warnings, and the owner has accepted 2, 4, 5, 6
and 9 as they are.

## 2027-01-08, at 0c6f7fc: no bug found
What I tried, on the built program in a real terminal unless it says otherwise:
- Three whole expeditions (seeds 1, 7 and 424242) with about 500 turns taken back, and three random
  games with plans, rescues and restarts. After every move the clock, suit, samples and live map matched
  a separate model of the rules, as did each plan's charge, verdict and stopping point.
- Saves that were empty, cut short, doubled, linked, oddly named, from the first release, or replaced
  or deleted in play. Two games on one file. Twelve kills during a run of saves, which lost no sample.
- Screens from 1 by 1 to 400 by 120, full plans, and shortcuts on a map that's 99% known. The slowest
  was 1.4 s for 242 keys. In a test, 3,000 seeds each gave a world with eight sites.

### Gaps for the owner to decide
NOTES.md or README.md allows each of these, but each could hurt a player. The worst is first.
1. **An earlier game replaces a later save without warning.** Open two games on one new file with
   `--seed 1`. In each, type `l`, `j` 10 times, `pjjjdrt` and Enter. In the first, rest 8 times and press
   `t` (Day 4, 15:00, 69%). Press `t` in the second. The first now quits without asking, and a restart
   gives Day 3, 15:00, 29%. Only banked samples are protected, and not the rest of a save.
2. **A game may be unable to save, and she only learns that at her first `t`.** Start two games with no
   seed before the file exists, and press `t` in one. Every `t` in the other says "the file holds another
   expedition", so it can't be won until that file is moved. A file in a missing folder is much the same.
3. **`q` trusts that the save is still there.** Bank a sample, and then delete or overwrite the file.
   `q` quits without asking, even just after a `t` that said "Not sent", and the sample is gone.
4. **A turn that's taken back after a save comes back on a restart** (NOTES.md's open question). On seed
   1, `lllhtu` gives Day 1, 09:00, and a restart gives 12:00. `q` warns of it, and Ctrl-C doesn't. README.md
   says to transmit again, but here `u` has put her where Earth is hidden.
5. **`t` can make a slip permanent** (the same question). `u` is refused once a sample has been banked
   since the turn, even if that turn was only a step. The ticket doesn't list that exception.
6. **Damage to a first-release save can go unnoticed.** Change the last byte of
   src/golden/first_release.bin from 0x3e to 0x3c, and it resumes with 60% and not 62%.

## 2027-01-08, at f94e21c: no bug found
I looked where the review above didn't, on the built program in a real terminal unless it says otherwise:
- On seeds 3, 58 and 90210, about 450 forecasts and 1,350 uses of `s`, `r` and `w`, from a new map to one
  that's 98% known. The forecast's map, the strips, the day numbers, "Step", and each shortcut's length,
  worst case and refusal matched a separate model. Some forecasts were a month ahead, and some plans nearly full.
- Saves written by a build of the first release, on five seeds, which all resumed and saved again. In a
  scratch program, on 120,000 more seeds, inspection never rejected the ground that passed the old test
  of shade, so it moved no seed's world.
- Ctrl-Z, Ctrl-C, Ctrl-S, four signals, a closed terminal, a paste, modified and split arrow keys, keys
  typed into boxes, resizing in each view, `NO_COLOR`, and piped input and output.
- Bad arguments. A save that's a folder, a device, a pipe, a dangling or looping link or a hard link, has a
  255-byte name, or whose folder is renamed in play. A write that was cut short kept the earlier save.

### More gaps for the owner to decide
The notes allow each of these too. They're numbered on from the six above, which are still open.

7. **A "Safe" plan can make a rescue certain.** On seed 1, type `l`, `j` 10 times, `pjjjd` and 20 rests.
   The plan is "Safe", in green, and ends on Day 5, 09:00, with 16%. From there every way over the true
   ground runs flat before Earth is in view, so the sample is lost. "Safe" covers only the plan's own
   turns, and neither the help nor README.md tells a player so. Pressing `s` first would have shown no way out.
8. **She's told "Press d to drill" when that makes a rescue certain.** On seed 1, type `l`, `j` 13 times
   and 24 rests. At 32% there's no warning, and `d` leaves 8% with no way out. `u` cures it only if it
   comes before her next turn, and the message says "Find sunlight!" instead.
9. **Light can pass through the ground in the middle of four cells.** In my model of seed 1, with that
   ground filled in smoothly, 115 of 16,393 lines that count as clear pass under it, by up to 31 m.
   Rounding the angles changes about 4 answers in 10,000. The forecast uses the same lines, so it stays true.
