# Reviews

## 2027-01-09, at 16fc6e7

I drove the built page in Chromium. Gaps are in milliseconds, and "the box" is "I kept time with the call".

**Tried:** the ticket's cases 1 to 6; every sample, whole, in part and repeating, from an eighth to eight times its speed; each missed tap and an extra one in each gap; some 1,600 random takes, ticked and unticked, against the samples and random keys; the box by mouse and by touch, at three widths; double clicks; odd names and numbers; files that were cut short, doubled or loaded twice; Undo; two tabs; a full device; an unreadable key; and forty taps against 300 long callers (0.9 s for the slowest tap). Nothing panicked, no drawing ran off its card, and pace never lost a caller's own notes from half to twice its speed.

### Bugs

1. **A four-note caller stays first at 100 with the box ticked, though it's four times too fast or too slow.**
   - Input: add a caller with gaps of 400, 400, 800. Tick the box, and tap 100, 100, 200.
   - Right: it's ruled out, with "It calls slower than you tapped". The ticket rules out a close match that calls less than half as fast as she tapped. This is the whole call, tap for note, and every gap is four times hers.
   - Seen: "Probably the …", at 100, with no slip or warning on its card. Tapping 1600, 1600, 3200 leaves it first at 100 too. So does a caller of 900, 600, 900, tapped as 300, 200, 300 or as 2700, 1800, 2700.
   - The measure that README.md gives allows this, but the ticket leaves only the measure open, and not the factor of two. README.md warns only of calls that speed up or slow down, and 900, 600, 900 does neither. The five- and six-note patterns that I tapped whole were all ruled out at 2.2 times.
2. **Save doesn't put back a caller that was removed while its form was open, unless the form was changed.** This one is small.
   - Input: open Edit on a guide's caller. Remove that caller in a second tab. Press Save in the first, without changing anything.
   - Right: the caller is back in the key. README.md says, "If it's removed meanwhile, Save puts it back."
   - Seen: the form closes with no message, and the caller is still gone. Once the other tab's Undo has lapsed, that form was the last copy. With any field changed, Save does put it back.

### For the owner to decide

README.md names each of these gaps, or its rules allow them. I saw each one, and each could hurt a user.

- **Pace hardly applies to a part of a call that speeds up.** With the box ticked, tap 3280, 2480, 2000, 1680, 1520. The Helmeted hornbill leads at 90, as "Notes 7 to 12 of 12", though those notes are eight times as fast. The ticket says that a part goes by the notes of that part. The whole gibbon, with every gap 2.4 times as long, also stays first at 100.
- **With five taps, one slip does eliminate a caller,** which SPEC.md says never happens. Five exact taps already use up the one slip that's forgiven. 480, 1500, 480, 1500 puts the Great argus joint first at 92. Miss the second tap (1980, 480, 1500), and it's "Nothing in the key has that rhythm". The first five notes of 14 of the 19 samples can be lost by one slip.
- **One slip also loses a very slow call, or a very quick one.** A caller of 11000, 12000 three times over drops from 100 to 55 if its fourth tap is missed. One of 60, 120, 60, 120 drops to 48 with an extra press 29 ms before its second tap. In 45 uneven taps, I only saw a slip lose a caller that had already needed one.
- **Tapping a call twice without pressing Done loses it.** The gibbon's exact rhythm, a pause of four seconds and the same again gives "Nothing in the key has that rhythm". Ten of the samples are lost that way, and the verdict doesn't suggest why.
- **Older entries can lose the true caller.** One entered as 1000 apart is ruled out at 330 with the box ticked, and nothing shows which entries were tapped before guides were asked to keep time. One of 300, 900, 300, 900, 300 that isn't marked as repeating scores 60 for a dozen exact taps.
- **One yes to a file can lose a guide's real work, with no Undo.** The question gives only names, and not which version is newer. If she has retapped the gibbon, and the file's gibbon is the sample with just its tip changed, a yes puts the made-up rhythm in place of hers.
- **Undo can do nothing, and not say so.** Remove a caller, load a file with an older version of it, and press Undo. The older version stays, and the removed one is lost.
- **The editor can miss a lookalike.** A pattern of 300, 900, 300 that repeats every 2 gets no warning beside a caller of 300, 900 ten times over.
- **Two tabs that save in the same millisecond lose one change.** That happened ten times out of ten with scripted clicks, but a person could hardly do it.
