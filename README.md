# What Was That Call

A rainforest guide's key that names an unseen animal in Borneo from the rhythm of its call.

- **Tap the call** on the pad, with a finger, the mouse or Space, and press Done when it ends. A dozen taps will do for a call that goes on, and six for a part of one. From the third tap on you get the likely callers, each with its rhythm drawn under yours and what to listen for next.
- **Answer the questions** about pitch, place and hour. Any answer can be skipped or changed. Tick "I kept time with the call" if you did, to rule out callers that are much faster or slower.
- **Practice** on a mystery call, which the page plays for you.
- **Under The key,** senior guides tap in their own callers, at the animal's own speed, and say which go on repeating. The key is kept in the browser, and goes to another device as a file.

The nineteen starting callers are real animals, but **their rhythms, clues and tips are made up,** and the sounds are rough imitations. Don't learn the forest from them.

It's written in Stet, whose pages are experimental, and has only been tried in Chromium. It has no server, and opens without a signal once it has been loaded.

    stet run --watch    # serves it on this machine
    stet prove          # proves the claims
    stet test --scripts # runs the tests, some of them in Chromium, and two with Python
    slow/speed.py REV   # times forty taps against 300 callers, here and at an earlier commit
    stet release        # writes the site to site/dist

## How it matches

The **shape score,** from 0 to 100, comes from *spacing* (each gap against the next) and *acceleration* (each gap against the one half a call later). The taps are read in up to three ways, and the best reading counts.

- **As the whole call.** That scores the mean of the two, less something if the numbers of notes differ.
- **As a call that goes on repeating,** if a guide has said that it repeats every N notes, and there are at least six taps and more than N. Its *phrase* is N gaps, each the mean of the pattern's gaps at that place, to the nearest millisecond. The taps are compared with that phrase over and over, starting from each of its notes.
- **As part of the call,** if there are at least six taps, and fewer than its notes. They're compared with each unbroken run of that many notes. That costs 10 points, and may take a caller below 70.

The last two go tap for note, and score the lower of spacing and acceleration. Each reading is also tried as if any one tap were extra, or one were missed, and the taps are counted once that's mended. A slip costs up to 8 points, after the 10 for a part, and stops short of taking a caller below 70. In a tie, no slip is preferred, then the whole call, then repeating, then the earliest run.

A caller is **likely** if it scores 70 or more, no answer about pitch or place contradicts it, and its pace doesn't rule it out. Likely callers are ranked by their score, less 15 at an unusual hour. The rest of the key is listed below them. The next question is the one that's expected to count against the most rivals, with front runners weighing more than long shots.

The only likely caller is "Probably the …", unless there's a doubt, and then it's "Perhaps the …" and the verdict says why. It's in doubt if it matched as part of its call, if she tapped fewer than six notes and it hasn't exactly as many, or if it's drawn off the pace. With fewer than six taps, every verdict adds "If the call went on, tap at least six notes", unless the key is empty.

"Add this call to the key" is offered when no caller is likely, or every likely one matched in part, but never for the example's invented rhythm.

### Pace

While "I kept time with the call" is ticked, a close match is ruled out if it calls more than twice as fast as she tapped, or less than half as fast. Pace changes no score, and with the box unticked it plays no part.

- **The measure** sets each of her gaps beside the caller's gap that it was matched with, so a part of a call goes by the notes of that part. The caller is *faster* if more than half of hers are over twice as long as its own, and *slower* if more than half are under half as long. Half a gap is rounded down to a whole millisecond.
- **The taps may fit in several ways,** and the best score needn't be what she heard. So a caller stays if it's neither faster nor slower in any reading that scores 70 or more, with one slip mended or none. For this alone, three taps are enough for a run or a phrase. Otherwise the best reading says which reason is given.
- **So pace is gentle with calls that speed up or slow down,** where a neighboring run of notes has much the same shape at another pace. Tapped whole, those samples stay until about two and a half times their speed, or two fifths of it. A part stays if it's close to any run that's in time, even if another run is the one that's drawn. A stricter measure would let one stray tap rule out the true caller.
- **A likely caller whose drawn match is faster or slower by the measure keeps its place,** since the taps can't show whether she slipped. Its card says "As drawn, it calls faster than you tapped", or "slower".

## Limits

### What may not match

- An entry that was tapped at some other speed than the animal's may be wrongly ruled out while the box is ticked. Guides weren't always asked to keep time, so older entries may need retapping, and nothing shows which.
- Fewer than six taps are only compared with the whole call, unless one missed tap would make six. A phrase also takes more than N, so a dozen taps won't do for a phrase of twelve notes or more.
- One slip can lose a caller on five taps of a longer call, in a call whose notes are ten seconds apart or more, or in a very quick one. "Finding a caller" gives each case.
- With the box ticked, a caller whose card says "As drawn" may be staying only by a supposed slip, and then one real slip can rule it out.
- Two tries joined by a pause may not match, since the pause is taken for one of the call's gaps. The verdict doesn't say so.
- A call goes on repeating only if its entry says so. In older keys and files, untouched samples get their N and no guide's entry gets one, not even a sample that she has changed.
- Only the first forty taps are used.

### What may match wrongly

- Pace rules out few short calls, and few parts of a call that speeds up or slows down. Those get only the note on their card.
- A call that isn't in the key often finds a caller, even as "Probably" at 70, and then can't be added from the verdict.
- Retapping a sample takes its made-up mark away, though its clues and tip are still invented. It keeps its invented N too, however badly that fits.

### Keeping the key

- "Add this call to the key" is offered for 31 to 40 taps, which can't be saved or trimmed. The editor's pad takes as many.
- A mystery call's invented rhythm can be tapped back and added as a real caller, with no mark.
- The editor can miss a lookalike of a short pattern that repeats, since it scores the pattern just as it was tapped, and doesn't carry the phrase on.
- One yes to a file can replace a guide's real work, with no Undo. The question gives only names, and not which version is newer.
- Undo does nothing, and doesn't say so, if a file has meanwhile brought in a guide's version of that caller.
- A browser has no lock on its storage, so if two tabs save within a few milliseconds, one change can be lost.

## The rules, and what's proved

### Finding a caller

These are proved for every key and all answers. A *reading* is one of the three ways to match taps with a call, and *N* is the number of notes in a repeating phrase, as in "How it matches". A *take* is one try at tapping a call.

- **Tapping the same rhythm uniformly faster or slower leaves its shape score exactly the same.** That's proved from the presses of the pad, for 3 to 40 of them that are 30 ms to twenty seconds apart at both speeds. The times are rounded to whole milliseconds, which can move a score. A caller's own rhythm scores 100 at any tempo.
- **Exact taps of a repeating caller's phrase score 100,** from any note, at any tempo and however long she goes on, once there are at least six and more than N. That's proved from the presses, for those that are 30 ms to twenty seconds apart. Working out the phrase from the pattern is only tested.
- **Exact taps of a run of six notes or more score at least 90,** and no match in part scores more. Fewer than six taps, once a slip is allowed for, are never scored as a phrase or a run, and only a caller that has an N is said to repeat.
- **The best reading counts,** with ties settled as "How it matches" says. So no caller scores less than it does as a whole call. What each reading scores for taps that aren't exact is only tested, against a slow model.
- **With the box unticked, pace rules nobody out,** and each caller is ranked by its shape and her answers alone.
- **With the box ticked, pace rules out a close match unless some way of matching it is in time.** Judging what's in time is only tested, against a slow model, as is which reason is given. So it isn't proved that a caller that's over twice as fast, or under half as fast, is ruled out. Some aren't: a four-note call can stay at four times her speed, and a part of a call at eight times.
- **With the box ticked, a lone caller whose drawn match is judged off the pace is never "Probably".** The judging is only tested, against the same model, as is the note on its card.
- **Pace never rules out a likely caller whose own notes she tapped exactly,** whole, in part or repeating, at anything from half to twice the speed of its entry. That's proved for as few as three taps. That it still holds after the pad has rounded each press to a millisecond is only tested.
- **One missed or extra tap never eliminates a candidate by itself.** That's proved for a caller that's likely with no slip allowed for, in its shape or its pace, and for calls of 4 to 39 taps with gaps from 30 ms to under ten seconds. Any one press can be left out or added, even before the call or after it, and the caller is still listed as likely. It scores at most 8 less than it did with no slip allowed for. A slip can still lose a caller in these cases:
  - The caller already needed a slip, since only one is forgiven. That's usually so for five exact taps of a longer call, which are matched as six with one missed. So tap at least six.
  - Its notes are ten seconds apart or more, so that a missed tap may end the take early.
  - There were only three taps, and the two that are left make no rhythm.
  - There are forty taps or more, and the caller was barely likely. A slip changes which notes are among the first forty. That the samples' exact phrases then lose at most 8 points is only tested.
  - The call is very quick, and an extra press comes less than 30 ms *before* a tap. The two count as one tap, which is then a little early.
- **However long she goes on tapping,** presses that are 30 ms to twenty seconds apart make one take, which keeps the first forty.
- **Done ends the take, and keeps its rhythm and her answers,** so the next press begins a new one. That the button does just that, and leaves the list as it was, is only tested.
- **Changing the tick box ends the take too,** and keeps its rhythm and her answers. No answer changes the box. That the box does just that, and what clears it, is only tested.
- **Tied candidates are all listed,** at the same rank, and marked as joint. That includes a tie between 100 at an unusual hour and 85 at a usual one. Callers that don't tie never share a rank. The list is best first, and everyone who shares first place is a leader.
- **An unusual hour only lowers a match's rank.** The same callers are likely whatever hour is given. Giving it, changing it or taking it back never lifts a caller for which it becomes unusual. The order of the answers changes no rank, and one answer never disturbs another.
- **Every caller in the key is likely, ruled out or of a different rhythm,** just as "How it matches" says, and is listed once.
- **The verdict is "Probably" just when one caller is likely and there's no doubt of it,** and any other lone caller is "Perhaps". It asks for six notes just when there are fewer and the key isn't empty. The reasons that it gives, and that the page passes it the number of taps and shows it, are only tested.
- **A question is asked for as long as an open one could tell two likely callers apart,** and it's never one that they would all answer alike. It's the one that the page rates highest. That the ratings follow "How it matches", and pick sensibly, is only tested.
- **The lists, the ranks and the question all come from one rhythm, one set of answers and a whole key.** From a take's third tap on, the pad's rhythm is that take's. That the page always uses the latest of each is only tested.

### A guide's entries

- **Loading a file removes no caller, and replaces only those that a guide said yes to,** in the version that the page had when it asked. Every other caller in the file is added, unless the key has its own version.
- **Save loses no entry but the one version that it's told to replace.** That this is the version the guide opened, or a newer one that she said yes to, is only tested. So is that an unchanged form replaces none, and puts back a caller that's gone.
- **Remove takes one entry, and Remove the samples takes only samples.** Undo and Bring back the samples overwrite no guide's entry, so Undo does nothing if a file has meanwhile brought in a guide's version of that caller. No two callers have the same id.
- **No file or Undo puts an untouched sample in place of a guide's own entry,** and no such sample keeps Undo from bringing hers back. A sample that anyone has changed counts as a guide's entry, even if its rhythm is still made up, so after a yes it can replace hers.
- **A caller that still has its sample's invented rhythm is marked as made up,** whatever else was changed, and a guide's entry with any other rhythm never is. The mark is worked out from the entry, so older keys and files get it too. That the page shows it, that a caller she adds herself has none, and that the editor keeps a rhythm that wasn't retapped are only tested.
- **Reading an older key or file changes nothing but the N of samples,** so no guide's entry gets one. That each untouched sample gets the right N, and raises no question, is only tested.
- **Save keeps the N that was typed, or refuses.** An entry's N is at least 1 and less than its number of notes, which is checked whenever one is made or read. That every N in that range is accepted is only tested.
- **The "Discard it" button deletes an unreadable key only after a yes.** That the next save sets that key aside and doesn't write over it is only tested, as are the warning and saving it as a file.

The first four rules are proved of the changes to the key itself, and the compiler checks that only six small functions write to storage. That the buttons make just those changes and store them is only tested, as are the wording of each question and that a failed Save leaves the key as it was. The claims about a yes rest on Stet's experimental model of a page.

### Only tested

- That different rhythms get low scores. The scoring was tuned on simulated tapping, and not on people's.
- Turning a touch or a key into a press, telling a swipe from a tap, putting fingers that overlap in the order that they landed, and the timer and the controls that end a take.
- That the pad stays put during a take, on each screen at five window sizes. test/scrollbar.py tries it with real scrollbars.
- All that's drawn and written on the page, including the verdict's other words, how a caller matched, what to listen for next, and when a call can be added to the key.
- Speed, which is timed by hand with slow/speed.py. With 300 callers, a third of them repeating, the slowest of forty taps takes a third to three fifths of the time that it did before calls could repeat. Ticking the box adds up to a half to that, if all 300 are close and off the pace.
- The editor and its questions before work is lost, mystery calls, saving, and the format of files.
- Opening without a signal. test/offline.py opens the built site in Chromium, stops the server, restarts the browser and uses the page again.
- Which notes an imitation has and when they light up. Nobody has listened to it.

The size of a rhythm and the ids in a key are checked at run time as a key is read. Most proofs are about calls that return, but a press of the pad and the scoring are proved never to panic.

## Choices that the brief left open

- A pause of more than twenty seconds ends a take, whatever came before it. That leaves room for a missed tap in any call whose notes are under ten seconds apart.
- **A finger that gets more than 15 pixels from where it landed is swiping,** and changes no rhythm or take. Between takes a swipe up or down scrolls, and during one it does nothing. Any other touch is a tap, which is timed from when the finger lands and shows when it lifts. A touch that the browser takes over is no tap, so on a phone that starts to scroll sooner, a take's first tap can't slide as far. A pen is like a finger, and the mouse taps as it's pressed.
- From a take's first tap to its last, the pad stays where it is on the screen, unless she scrolls or resizes the window. The page keeps any empty room that this takes until half a second after the take ends, and may then shift. The warning about an unreadable key also waits for the take to end.
- Done ends a take at once, as does answering, changing the tick box, playing a call, changing screens, pressing "Discard it" or filling in the editor. Tap again clears it for a new one. A screen reader speaks the verdict once the take has ended.
- Clicking the tick box puts the focus on the pad, so that Space taps. Changing it from the keyboard leaves the focus on the box.
- Two tries with no long pause and nothing pressed between them are one take.
- A take of fewer than three taps is dropped, and leaves the last rhythm alone. Tapping again keeps the answers and the tick box. New call clears them, as does starting a mystery call or the example.
- A pattern has 4 to 30 notes, so that it can still be tapped with a slip. A shorter call is entered twice over.
- A mean that's halfway between two milliseconds is rounded up. If a phrase fits as well from two of its notes, the earlier is drawn.
- A drawing of more than twelve taps on a phone, or 24 on a wider screen, is carried over several lines. A call that repeats is still played just as it was entered, and each note lights one at its place in the phrase.
- A page from before calls could repeat still opens a newer key or file, but drops each N if it saves it. The samples get theirs back, and a guide's entries don't.
- If a guide ticks no answer to a question, every answer suits that caller.
- A sample that's been changed is the guide's own, and Remove the samples leaves it. Until another rhythm is saved for it, it's marked "Made-up rhythm" among the likely callers, under The key and in the editor. An untouched one is marked "Made-up sample". The editor shows the mark that Save would give. Callers that are ruled out or of a different rhythm, mystery calls and the four on the first screen show no marks.
- Loading a file adds its callers, asks before replacing any, and removes none. One yes takes all of its replacements, with no Undo. It also brings back any samples that it has, but its sample of a caller that a guide has made her own is passed over. Anyone with the device can change the key.
- If a caller is changed elsewhere while its form is open, Save asks before replacing the newer version. If it's removed meanwhile, Save puts it back. An unchanged form puts it back just as it was, so a sample is still a sample, and otherwise just closes. It replaces no version, not even a sample that's been brought back. So if another tab removes her version of a sample and then brings the samples back, her removed entry is lost.
- Unsaved work doesn't outlast the tab. The browser asks before it leaves a changed form, but a phone may discard a tab without asking. A trainee's taps and answers never outlast a reload.
- If the saved key can't be read, the page uses the samples and keeps the old text. A warning stays, with a button that saves the text as a file, until a guide discards it.

## The code

It's all in site/src. The rules have no vars or views: recording turns presses into a rhythm, call gives the ways to read that against a caller, fit, slip and shape score it, pace says whether it's in time, ranking and asking use the scores, outlook gathers what the page lists, and made_up says which callers are marked. The longer proofs are in the files that end in _proofs, and the claims about the whole page are in app.stet. The state is in session, library and speaker, and the views start at app.stet. The pad tells taps from swipes, and footing measures what has to stay put round it.

The page uses Stet's look, icons, tabs, dialog, toasts, uploads and data_table. It leaves widgets/shortcuts, since its only key is a tap on the pad, which needs the press's own time and has no use for a palette.
