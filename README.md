# What Was That Call

This page helps a trainee guide in Borneo to name an animal that she can hear but can't see. She taps the rhythm of its call, and answers a few questions about pitch, place and hour. The page then lists the likely callers, draws their rhythms beside hers, and says what to listen for next.

The callers come from a *key* that senior guides enter. It starts with nineteen *samples*. Those are real animals, but **their rhythms, clues and tips are made up,** so don't learn the forest from them.

The page has no server, and opens without a signal once it has been loaded. It's written in Stet, whose pages are experimental.

## Start it, and name a call

You need Stet and node 22.15 or later. Run this in the project's folder:

    stet run --watch

1. Open http://127.0.0.1:8080.
2. Press **Show me an example**, which enters ten taps for you. The page says "The Bornean gibbon leads", and asks "Did the pitch rise or fall?"
3. Press **It rose**. The verdict is now "Probably the Bornean gibbon".

To name a call of your own, press **New call**, tap each note on the pad with a finger, the mouse or Space, and press **Done**. A dozen taps will do for a call that goes on, and six for a part of one. You can skip or change any answer. To practice, press **Play me a mystery call**.

Guides add their own callers under **The key**, tapping at the animal's own speed. The key is kept in the browser, and goes to another device as a file.

## What's proved, and what's only tested

The rest of this file uses a few words of its own.

- A *take* is one try at tapping a call, and a *gap* is the time between two taps.
- A *slip* is one missed tap or one extra tap.
- The *shape score*, from 0 to 100, says how much the taps are like a caller's rhythm.
- A *reading* is a way to match the taps with a call: as the whole call, as a *run* of its notes, or as a *phrase* that goes on repeating. A guide says how many notes a phrase has, which is its *length*.
- *Pace* is how fast a caller is beside the taps. It counts only while *the box*, "I kept time with the call", is ticked.
- A caller is *likely* if it scores 70 or more, no answer about pitch or place contradicts it, and its pace doesn't rule it out.

### Proved about naming a call

These hold for every key and all answers.

- **Tapping uniformly faster or slower leaves the shape score the same,** for 3 to 40 taps that are 30 ms to twenty seconds apart at both speeds. Rounding the taps to whole milliseconds can still move a score.
- **One slip never eliminates a caller by itself,** and costs it at most 8 points. That's proved for calls of 4 to 39 taps, with gaps from 30 ms to under ten seconds, if the caller was likely with no slip supposed in its shape or its pace. "Limits" has the other cases.
- **Tied callers are all listed,** at the same rank, and marked as joint. The list is best first, and only ties share a rank.
- **An unusual hour only lowers a caller's rank.** The order of the answers changes no rank, and one answer never disturbs another.
- **Every caller is listed once,** as likely, ruled out or of a different rhythm.
- **Exact taps score well at any speed.** A whole call scores 100, and so does a phrase that has enough taps. A run of six notes or more scores at least 90. The best reading counts, and too few taps never pass for a run or a phrase.
- **With the box unticked, pace changes nothing.** With it ticked, pace never rules out a caller whose own notes she tapped exactly, at half to twice its speed. A caller that scores 70 or more is ruled out by pace just when no reading that scores that much is judged to be near enough to her speed.
- **The verdict is "Probably" just when one caller is likely and there's no doubt of it.** Any other lone caller is "Perhaps". When it asks for six notes, and when the call can be added to the key, are proved too.
- **A question is asked for as long as an open one could tell two likely callers apart.** It's the one that the page rates highest, and never one that they would all answer alike.
- **The lists, the ranks, the question and the verdict all come from one rhythm, one set of answers and the whole key.**
- **Taps that are 30 ms to twenty seconds apart make one take,** which keeps the first forty. Ending it, or changing the box, keeps its rhythm and her answers.

### Proved about the key

- **Save loses no entry but the one that it's told to replace.** It keeps the phrase length that was typed, or refuses.
- **Loading a file removes no caller,** and replaces only the versions that a guide said yes to. It adds every caller that the key lacks.
- **Remove takes one entry, and Remove the samples takes only samples.** Undo and Bring back the samples overwrite no guide's entry.
- **No file or Undo puts an untouched sample in place of a guide's entry,** and no such sample keeps Undo from bringing hers back.
- **A caller that still has its sample's rhythm is marked as made up,** and a guide's entry with any other rhythm never is.
- **Reading an older key or file changes nothing but the phrase length of samples.**
- **"Discard it" deletes an unreadable key only after a yes.**

The compiler also checks that only six small functions write to storage. The sizes of rhythms and phrases, and that no two callers share an id, are checked whenever a key is read. The claims about a yes rest on Stet's experimental model of a page. Most proofs are about calls that return, but a press of the pad and the scoring are proved never to panic.

### Only tested

- The scores of taps that aren't exact, and the judging of pace, are tested against slow models. So it isn't proved that a caller that's far off her pace is ruled out. The scoring was tuned on simulated tapping, and not on people's.
- Working out a phrase, rating the questions, recognizing the example's rhythm, and pace after the taps have been rounded are only tested.
- The proofs stop short of the screen. Tests check that each control makes just its own change, that the rules get the latest taps, answers and key, and all that's drawn and written, including the verdict's reasons.
- The pad's taps, swipes and timer are only tested. That it stays still is tried at five window sizes, and with real scrollbars.
- The editor, which version Save is told to replace, a Save that fails or changes nothing, the format of files, setting an unreadable key aside, mystery calls and opening without a signal are only tested.

Speed is timed by hand. With 300 callers, in Chromium on a four-core machine, the slowest of forty taps showed in about 150 ms if the calls were short, and in 400 to 800 ms if they all had thirty notes. Ticking the box made no clear difference to those, but took a key of mixed sizes from about 200 ms to 500 ms.

The page has only been tried in Chromium, and never with a real phone, pen or screen reader. Nobody has listened to its rough imitations of the calls.

## The rules in full

### The shape score

The score comes from *spacing*, which weighs each gap against the next, and *acceleration*, which weighs it against the gap half a call later.

- **The whole call** scores the mean of the two, less something if the numbers of notes differ.
- **A phrase** takes at least six taps, and more than its length. Each of its gaps is the mean of the entry's gaps at that place, to the nearest millisecond, with a half rounded up. It's tried from each of its notes.
- **A run** takes at least six taps, and fewer than the call has. It costs 10 points, which may take a caller below 70.

A phrase or a run goes tap for note, and scores the lower of the two measures. Each reading is also tried with every possible slip, and the taps are counted once that's mended. A slip's cost comes last, and stops short of taking a caller below 70. In a tie, no slip is preferred, then the whole call, then a phrase, and then the earliest starting note.

### Pace

Each of her gaps is set beside the caller's gap that it was matched with. The caller is *faster* if more than half of hers are over twice as long as its own, and *slower* if more than half are under half as long, with that half rounded down. Otherwise it's *in time*. Pace changes no score.

The best score needn't be what she heard, so a caller stays if it's in time in any reading that scores 70 or more, with or without a slip. For this alone, three taps are enough for a run or a phrase. If it stays though its best reading is off the pace, its card says "As drawn, it calls faster than you tapped", or "slower". If it's ruled out, the best reading gives the reason.

### The list and the verdict

Callers are listed from the third tap on. Likely ones are ranked by their score, less 15 at an unusual hour. The next question is the one that's expected to count against the most rivals, with front runners weighing most. If a guide ticked no answer to a question, every answer suits that caller.

A lone likely caller is in doubt if it matched as a run, if its card says "As drawn", or if she tapped fewer than six notes and it hasn't exactly as many. With fewer than six taps, the verdict asks for six, unless the key is empty. "Add this call to the key" is offered for four taps or more, unless a likely caller matched as a whole or a phrase, or the rhythm is the example's.

A drawing wraps after twelve taps on a phone, or 24 on a wider screen. A call that repeats is played just as it was entered, and each note lights one at its place in the phrase.

### The pad

- A take ends with Done or a pause of more than twenty seconds. Answering, changing the box, playing a call, asking who a mystery was, changing screens, pressing "Discard it" and filling in the editor also end it. A screen reader then speaks the verdict.
- Presses that are less than 30 ms apart are one tap. A take of fewer than three taps leaves the last rhythm alone. Tap again clears only the taps. New call, a mystery call and the example also clear the answers and the box.
- A finger or pen that gets more than 15 pixels from where it landed is swiping. A swipe scrolls between takes, and does nothing during one. Any other touch is a tap, which is timed from its landing and shows when it lifts. The mouse taps as it's pressed.
- The pad stays where it is through a take, unless she scrolls or resizes the window. The page may shift half a second after the take ends, or at once after Tap again or New call.
- Clicking the box moves the focus to the pad, so that Space taps. Changing it from the keyboard doesn't.

### The key

- An entry has 4 to 30 notes, so a shorter call is entered twice over. A phrase is shorter than its entry.
- A sample that anyone has changed is a guide's entry. Its mark changes from "Made-up sample" to "Made-up rhythm", and goes once it's retapped. Marks are shown on likely callers, under The key and in the editor, which shows the mark that Save would give.
- If a caller is changed elsewhere while its form is open, Save asks before replacing the newer version. If it's removed, Save puts it back. An unchanged form replaces no version, and puts back the very entry that was opened.
- If the saved key can't be read, the page uses the samples and keeps the old text. A warning, which waits for any take to end, offers that text as a file until a guide discards it.

## Limits

### The true caller may be missed

- Only one slip is forgiven. Five exact taps of a longer call already use it up, since they're matched as six with one missed, and four lose most of the samples. A phrase of twelve notes or more needs more than a dozen taps.
- With the box ticked, a caller whose card says "As drawn" may be staying only by a supposed slip, and then one real slip can rule it out. Gaps of 399, 409, 1617, 408 and 417 ms put the File-eared tree frog first, but without the second tap it's ruled out.
- One slip can also lose a caller if there were only three taps, if the notes are ten seconds apart or more, or if a very quick call gets an extra press less than 30 ms before a tap. With forty taps or more, it can lose one that was barely likely.
- Two tries with nothing pressed between them, and no long pause, are one take. That may match nobody, and the verdict doesn't say why.
- An entry that wasn't tapped at the animal's own speed may be wrongly ruled out by pace. Guides weren't always asked to keep time, and nothing shows which entries are older.
- A call goes on repeating only if its entry says so, and no guide's entry in an older key does. A page from before calls could repeat drops her phrase lengths if it saves a newer key.
- A phone that starts to scroll before 15 pixels lets a take's first tap slide less far.

### A wrong caller may be given

- Pace is gentle, since a stricter measure would let one stray tap rule out the true caller. A whole sample that speeds up or slows down stays until about two and a half times its speed, or two fifths of it. A four-note call can stay at four times, and a run at eight.
- A call that isn't in the key often finds a caller, even as "Probably" at 70, and then can't be added from the verdict.
- A retapped sample has no mark, but keeps its invented clues, tip and phrase length, however badly they fit. The tip is signed with the guide's name.
- A mystery call's invented rhythm can be tapped back and added as a real caller, with no mark.
- The editor warns of callers that an entry could be taken for, but can miss one for a short entry that repeats.

### Work may be lost

- One yes to a file takes all of its replacements, with no Undo. The question doesn't say which version is newer, and a sample with only its tip changed can replace a guide's real rhythm.
- Undo does nothing, and doesn't say so, if a file has meanwhile brought in a guide's version of that caller.
- If another tab removes a guide's version of a sample and then brings the samples back, an unchanged Save leaves that sample, and her removed entry is lost.
- If two tabs save within a few milliseconds, one change can be lost.
- A take of 31 to 40 taps is offered to the key, and the editor's pad takes as many, but it can't be saved or trimmed.
- The browser asks before it leaves a changed form, but a phone may discard a tab without asking. A trainee's taps and answers never outlast a reload.
- Anyone with the device can change the key.

## The code

    stet prove           # proves the claims
    stet test --scripts  # runs the tests, which need Chromium and Python
    slow/speed.py REV    # times the page against an earlier commit
    stet release         # writes the site to site/dist

The program is in site/src.

- **The rules** have no vars or views. `recording` turns presses into a rhythm, and `call` gives the readings. `fit`, `slip` and `shape` score them, and `pace` judges what's in time. `ranking`, `asking` and `verdict` use the scores, `outlook` gathers what they find, and `wording` puts it into sentences. `key`, `draft` and `made_up` have the rules for a guide's entries.
- **The claims** are beside the rules, with the longer proofs in the files that end in `_proofs`. Those about the whole page are in `app`.
- **The state** is in `session`, `library` and `speaker`.
- **The views** start at `app`. `pad` takes the taps, with `swipe` and `ripples`, and `footing` keeps it still on both screens.
- **The tests** end in `.tests`. They share rhythms and callers from `helpers`, act on the page through `fingers`, and read it back through `eyes`. `model.tests` has the slow models, which are kept apart from the code that they check. The scripts in test/ and slow/ drive the built site through test/chromium.py.

The page uses Stet's look, icons, tabs, dialog, toasts, uploads and data_table. It leaves widgets/shortcuts, since its only key is a tap on the pad, which needs the press's own time and has no use for a palette.
