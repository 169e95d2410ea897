# Reviews

## 2027-01-09, at 16fc6e7

I drove the built page in Chromium. Gaps are in milliseconds, and "the box" is "I kept time with the call".

**Tried:** the ticket's cases 1 to 6; every sample, whole, in part and repeating, from an eighth to eight times its speed; each missed tap and an extra one in each gap; some 1,600 random takes, ticked and unticked, against the samples and random keys; the box by mouse and by touch, at three widths; double clicks; odd names and numbers; files that were cut short, doubled or loaded twice; Undo; two tabs; a full device; an unreadable key; and forty taps against 300 long callers (0.9 s for the slowest tap). Nothing panicked, no drawing ran off its card, and pace never lost a caller's own notes from half to twice its speed.

### Bugs

1. **A four-note caller stays first at 100 with the box ticked, though it's four times too fast or too slow.**
   - Input: add a caller with gaps of 400, 400, 800. Tick the box, and tap 100, 100, 200.
   - Right: it's ruled out, with "It calls slower than you tapped". The ticket rules out a close match that calls less than half as fast as she tapped. This is the whole call, tap for note, and every gap is four times hers.
   - Seen: "Probably the …", at 100, with no slip or warning on its card. Tapping 1600, 1600, 3200 leaves it first at 100 too. So does a caller of 900, 600, 900, tapped as 300, 200, 300 or as 2700, 1800, 2700.
   - The measure that README.md gives allows this, but the ticket leaves only the measure open, and not the factor of two. README.md warns only of calls that speed up or slow down, and 900, 600, 900 does neither. The five- and six-note patterns that I tapped whole were all ruled out at 2.2 times.
2. **Save doesn't put back a caller that was removed while its form was open, unless the form was changed.** This one is small.
   - Input: open Edit on a guide's caller. Remove that caller in a second tab. Press Save in the first, without changing anything.
   - Right: the caller is back in the key. README.md says, "If it's removed meanwhile, Save puts it back."
   - Seen: the form closes with no message, and the caller is still gone. Once the other tab's Undo has lapsed, that form was the last copy. With any field changed, Save does put it back.

### For the owner to decide

README.md names each of these gaps, or its rules allow them. I saw each one, and each could hurt a user.

- **Pace hardly applies to a part of a call that speeds up.** With the box ticked, tap 3280, 2480, 2000, 1680, 1520. The Helmeted hornbill leads at 90, as "Notes 7 to 12 of 12", though those notes are eight times as fast. The ticket says that a part goes by the notes of that part. The whole gibbon, with every gap 2.4 times as long, also stays first at 100.
- **With five taps, one slip does eliminate a caller,** which SPEC.md says never happens. Five exact taps already use up the one slip that's forgiven. 480, 1500, 480, 1500 puts the Great argus joint first at 92. Miss the second tap (1980, 480, 1500), and it's "Nothing in the key has that rhythm". The first five notes of 14 of the 19 samples can be lost by one slip.
- **One slip also loses a very slow call, or a very quick one.** A caller of 11000, 12000 three times over drops from 100 to 55 if its fourth tap is missed. One of 60, 120, 60, 120 drops to 48 with an extra press 29 ms before its second tap. In 45 uneven taps, I only saw a slip lose a caller that had already needed one.
- **Tapping a call twice without pressing Done loses it.** The gibbon's exact rhythm, a pause of four seconds and the same again gives "Nothing in the key has that rhythm". Ten of the samples are lost that way, and the verdict doesn't suggest why.
- **Older entries can lose the true caller.** One entered as 1000 apart is ruled out at 330 with the box ticked, and nothing shows which entries were tapped before guides were asked to keep time. One of 300, 900, 300, 900, 300 that isn't marked as repeating scores 60 for a dozen exact taps.
- **One yes to a file can lose a guide's real work, with no Undo.** The question gives only names, and not which version is newer. If she has retapped the gibbon, and the file's gibbon is the sample with just its tip changed, a yes puts the made-up rhythm in place of hers.
- **Undo can do nothing, and not say so.** Remove a caller, load a file with an older version of it, and press Undo. The older version stays, and the removed one is lost.
- **The editor can miss a lookalike.** A pattern of 300, 900, 300 that repeats every 2 gets no warning beside a caller of 300, 900 ten times over.
- **Two tabs that save in the same millisecond lose one change.** That happened ten times out of ten with scripted clicks, but a person could hardly do it.

## 2027-01-09, at 9933fe1

A second look at the same code, where the review above didn't go. Its two bugs are still open. I drove the built page in Chromium, with real mouse, touch and key events wherever the layout mattered. Gaps are in milliseconds.

**Tried:** tapping on a scrolled page, at nine window sizes; two fingers, a long press, swipes and clicks with no pointer; 25 mystery calls, tapped back from the times at which their notes were scheduled; 1,200 sets of answers on random keys, against my own working of the ranks, reasons, contrasts and next question (all agreed); the samples with 5 to 15% of wobble (2 takes of 570 lost their caller) and backwards; random rhythms; opening when the server hangs, fails, drops the line or shows a login page; Back after the key has changed; blocked storage; hand-edited files, and a file that replaces 300 callers; a slowed phone with 300 callers; the key's search; held keys, and Escape over and over; four time zones; and dark and forced colors. Nothing panicked. I didn't listen to the sound, or use a real screen reader or phone.

### Bugs

1. **If the page is scrolled, the pad can jump in the middle of a take.** Her later taps then miss it, or press another button, and she gets the wrong callers.
   - Input: in a window of 1280 by 900, press "Show me an example" and scroll down 300 pixels. The pad stays in sight. Put the mouse on its words "Tap here to try it again", and without moving it, click the Indian cuckoo's gaps: 270, 270, 290, 1300, 270, 270, 290.
   - Right: "8 taps" and "Probably the Indian cuckoo", as the same clicks give when the page isn't scrolled. She tapped the whole call exactly, on the pad, and she moved nothing.
   - Seen: at the third click the pad drops 77 pixels, and the other five miss it. It says "3 taps", and "2 callers tie for first", the Red muntjac and the Black-crowned pitta. The cuckoo isn't likely. It's the same at 1920 by 950.
   - It can also wipe her answers. At 1280 by 800, show the example, open "All five questions", give the hour as Dawn, and scroll down 300. Click the same gaps 35 pixels above the pad's bottom edge, straight above "New call". The pad rises 78 pixels, and the fourth click presses New call. The first three taps and her answer are gone.
   - It happens by touch too. On a tablet of 820 by 1100, with the example scrolled by 200, the pad drops 200 pixels. A finger in the middle of what showed of it lost its last two taps. I saw no jump at a phone's size, or in the editor.

### For the owner to decide

README.md's rules allow each of these. I saw each one, and each could hurt a user.

- **On a phone, trying to scroll from the pad replaces the rhythm.** Each swipe counts as a tap, and the page stays still. At 390 by 664 the verdict is below the screen, and three swipes after Done turned "Probably the Indian cuckoo" into a tie of two. In Edit, four swipes became the gibbon's pattern. Save kept that with no question and no Undo, and the made-up mark went. The pad's count is the only sign.
- **Retapping a sample makes its invented clues and tip look real.** The editor says only that "the timing is invented". Retap the gibbon and give your name: the mark goes, the made-up tip is signed with that name, and "Forest edge" rules the gibbon out on a made-up clue.
- **A retapped sample also keeps its invented N, however badly that fits.** Retap the Great argus as 2000, 1500, 1100, 800, 500, 300, 200, and leave its "every 2" alone. Save gives no warning. Thirteen nearly steady taps (1000, 900 and so on) then give "The Great argus leads", at 100.
- **Four taps give the wrong callers, and the page never says that six are needed.** The first four notes lose 14 of the 19 samples. One whole "one more bot-tle" (270, 270, 290) ties the muntjac and the pitta, and the Red-crowned barbet's 700, 700, 220 is "Probably the Empress cicada". Only README.md mentions six.
- **A call that isn't in the key often finds a caller, and then can't be added from there.** Of 80 random rhythms of five taps, 70 had a likely caller, as did 50 of six taps and 26 of eight. 400, 700, 800, 900, 600 is "Probably the Maroon langur", at 70, in the same words as a score of 100.
- **"Add this call to the key" is offered for 31 to 40 taps, which can't be saved.** Save says "Tap a rhythm of 4 to 30 notes. For a shorter call, tap it twice over", and her take can't be trimmed. The editor's own pad says "Keep going" at 35, and "That's as many as the key can use" at 40.
- **A mystery call's invented rhythm can be added as a real caller.** Tap it back, and give answers that rule everyone out. "Add this call to the key" is offered, though it never is for the example, and the new entry has no made-up mark.
