# What Was That Call

A rainforest guide's key that names an unseen animal in Borneo from the rhythm of its call.

- **Tap the call** on the pad, with a finger, the mouse or Space. From the third tap on you get the likely callers, each with its rhythm drawn under yours and what to listen for next.
- **Answer the questions** about pitch, place and hour. Any answer can be skipped or changed.
- **Practice** on a mystery call, which the page plays for you.
- **Under The key,** senior guides tap in their own callers. The key is kept in the browser, and goes to another device as a file.

The nineteen starting callers are real animals, but **their rhythms, clues and tips are made up,** and the sounds are rough imitations. Don't learn the forest from them.

It's written in Stet, whose pages are experimental, and has only been tried in Chromium. It has no server, and opens without a signal once it has been loaded.

    stet run --watch    # serves it on this machine
    stet prove          # proves the claims
    stet test           # runs the tests, some of them in Chromium
    stet release        # writes the site to site/dist

## How it matches

The **shape score,** from 0 to 100, is the mean of *spacing* (each gap against the next) and *acceleration* (each gap against the one half a call later), less something if the numbers of notes differ. The taps are also read as if any one were extra, or one were missed, which costs up to 8 points. The best reading counts.

A caller is **likely** if it scores 70 or more and no answer about pitch or place contradicts it. Likely callers are ranked by their score, less 15 at an unusual hour. The rest of the key is listed below them. The next question is the one that's expected to count against the most rivals, with front runners weighing more than long shots.

## The rules, and what's proved

These are proved for every rhythm of 3 to 40 taps and every key, in site/src/shape_proofs.stet, ranking_proofs.stet, ranking.stet and asking.stet.

- **Tapping the same rhythm uniformly faster or slower leaves its shape score exactly the same.** A caller's own rhythm scores 100 at any tempo.
- **One missed or extra tap never eliminates a candidate by itself.** If a caller is likely with no slip allowed for, it's still likely with any one tap left out or added anywhere, and scores at most 8 less than it did with no slip allowed for. A caller that already needed one slip forgiven can drop below 70 with a second, and then moves down to the rest of the key.
- **Tied candidates are all listed,** at the same rank. The list holds every likely caller, best first, and everyone who shares first place is a leader.
- **An unusual hour only lowers a match's rank.** The same callers are likely whatever hour is given, and giving it never lifts one for which it's unusual.
- **The question that's asked is the best of those still open,** by the measure above, and is never one that all the likely callers would answer alike. That the measure picks sensibly is only tested.
- **Every caller is likely, ruled out or of a different rhythm,** and only one of those.

The rest is only tested: that different rhythms get low scores, which answers suit a caller, turning presses into a rhythm, all that's drawn and written on the page, the editor, saving, and files. Tests check which notes an imitation has and when they light up, but nobody has listened to it. Opening without a signal was tried once by hand. The scoring was tuned on simulated tapping, and not on people's.

## Choices that the brief left open

- A pause of ten seconds ends a take, or up to fifteen once a call has shown itself to be slow. That leaves room for a missed tap between two gaps of under five seconds, so a slower call should be tapped faster than life. Tap again starts a new take at once. Presses within 30 ms of each other count as one, and times are rounded to the millisecond.
- A take of fewer than three taps is dropped, and leaves the last rhythm alone. Tapping again keeps the answers, and New call clears them.
- A pattern has 4 to 30 notes, so that it can still be tapped with a slip. A shorter call is entered twice over.
- If a guide ticks no answer to a question, every answer suits that caller.
- A sample that's been changed is the guide's own, and Remove the samples leaves it.
- Loading a file adds its callers, asks before replacing any, and removes none. Anyone with the device can change the key.

## The code

It's all in site/src. The rules have no vars or views: rhythm, fit, slip and shape score a rhythm, and ranking and asking use the scores. The state is in session, library and speaker, and the views start at app.stet.

The page uses Stet's look, icons, tabs, dialog, toasts, uploads and data_table. It leaves widgets/shortcuts, since its only key is a tap on the pad, which needs the press's own time and has no use for a palette.
