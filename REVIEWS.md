# Reviews

## 2027-01-08, at 0c6f7fc: no bug found
What I tried, on the built program in a real terminal unless it says otherwise:
- Three whole expeditions (seeds 1, 7 and 424242) with about 500 turns taken back, and three random
  games with plans, rescues and restarts. After every move the clock, suit, samples and live map matched
  a separate model of the rules, as did each plan's charge, verdict and stopping point.
- Saves that were empty, cut short, doubled, linked, oddly named, from the first release, or replaced
  or deleted in play. Two games on one file. Twelve kills during a run of saves, which lost no sample.
- Screens from 1 by 1 to 400 by 120, full plans, and shortcuts on a map that's 99% known. The slowest
  was 1.4 s for 242 keys. In a test, 3,000 seeds each gave a world with eight sites.

### Gaps for the owner to decide
NOTES.md or README.md allows each of these, but each could hurt a player. The worst is first.
1. **An earlier game replaces a later save without warning.** Open two games on one new file with
   `--seed 1`. In each, type `l`, `j` 10 times, `pjjjdrt` and Enter. In the first, rest 8 times and press
   `t` (Day 4, 15:00, 69%). Press `t` in the second. The first now quits without asking, and a restart
   gives Day 3, 15:00, 29%. Only banked samples are protected, and not the rest of a save.
2. **A game may be unable to save, and she only learns that at her first `t`.** Start two games with no
   seed before the file exists, and press `t` in one. Every `t` in the other says "the file holds another
   expedition", so it can't be won until that file is moved. A file in a missing folder is much the same.
3. **`q` trusts that the save is still there.** Bank a sample, and then delete or overwrite the file.
   `q` quits without asking, even just after a `t` that said "Not sent", and the sample is gone.
4. **A turn that's taken back after a save comes back on a restart** (NOTES.md's open question). On seed
   1, `lllhtu` gives Day 1, 09:00, and a restart gives 12:00. `q` warns of it, and Ctrl-C doesn't. README.md
   says to transmit again, but here `u` has put her where Earth is hidden.
5. **`t` can make a slip permanent** (the same question). `u` is refused once a sample has been banked
   since the turn, even if that turn was only a step. The ticket doesn't list that exception.
6. **Damage to a first-release save can go unnoticed.** Change the last byte of
   src/golden/first_release.bin from 0x3e to 0x3c, and it resumes with 60% and not 62%.
