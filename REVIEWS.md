# Reviews
Each review is as it was written. Bugs 1 to 4 have since been fixed, and so have the Undo that lost a lesson and the count's hidden column. Bug 5 is still open.

## 2027-01-08, at bc9ccec
Two bugs, both in a word's card. Each was seen in a test's tab, and again in the built site in Chromium. Touch was emulated, and nothing was tried on a real phone or GPU.

### Bugs, worst first
**1. On a phone held sideways, one tap on a word can cut its strand or swap the word.**
- Input: a touch screen 844 wide and 390 high, "One rare word" freshly opened, paused or running, with the Swap tool. Tap B's word 8 once, at (340, 272). In a test, that's `finger_down(css("canvas"), 340.0, 272.0)` and `finger_up()`.
- Right answer: the word's card opens, and the cell is unchanged. README.md says "Tap a word to see where its carriers are, and pick a synonym", and the ticket wants the card to work by touch and on a phone.
- What it did: B was cut into pieces of 7 and 23 words, with no card left open, no message and no Undo.
- At 844 by 340, one tap on A's star, at (480, 165), swapped AGG for CGU, and so cleared the lesson's jam unasked. So did a tap at (400, 190) at 667 by 375. At 844 by 390, five taps on different words of A each left no card open, so those words couldn't be swapped or mutated by tapping them. No tap went wrong this way in an upright window.

**2. Clicking a card's "Next word" again and again swaps words that nobody chose.**
- Input: 1280 by 720, "Rush hour", paused. Click C's tag, which opens word 14. Click "Next word" three times without moving the mouse.
- Right answer: the card shows word 17, and C is unchanged. README.md says that the card "has to stay open while it steps from word to word", and stepping isn't an edit.
- What it did: at word 16 the arrow moved up by 25 pixels, and the third click landed on a synonym. The card closed, and words 4, 10 and 16 all went from AUU to AUC, with no message and no Undo. That removes one of the bottlenecks that the student is meant to find.
- It's the same at 800 by 560, 1366 by 650 and 1920 by 950, and by touch at 1024 by 768. Clicking faster, up to about six times a second, only puts it off by a click or two.
- In "Rivals", two clicks from B's word 22 close the card, and from B's word 20 it stops at word 22.
- Mutate moves too. On the card of A's word 22 in "One rare word", a second press in the same place, 0.7 seconds later, doesn't bring the synonyms back. It mutates the word to CUA. A quick double click does no harm.

### For the owner to decide
These look deliberate or aren't ruled out, but could hurt a user. Each was seen.
- **A teacher's lesson can be lost without warning.** Start "First", mutate a word, then write and start "Second". The Undo that's offered brings back "First", and "Second" is gone from the tab and the address, with no Undo of its own. A lesson that hasn't been edited also goes for good when another is started, or on a reload while a built-in tab is showing. Opening a link throws away a form that's half filled in.
- **A single edit has no Undo.** A stray cut, swap or mutation has to be reversed by hand or by starting over, which makes both bugs cost more.
- **A tag can lie under the top bar, where it can't be tapped.** At 390 by 760, with strands of 3, 3, 3, 3, 3, 3, 30 and 48 words, H's does.
- **A tag takes the taps on the words beneath it,** as README.md says. It opens its own strand's card even when Cut is chosen. With eight strands at 390 by 760, several tags lie on words.
- **At 390 by 760, a mutation's message covers Swap, Cut and Loop** until it goes.
- README.md's own question, on a growing chain whose bead changes with no carrier, is still open.

### Tried, and found sound
- 200 random lessons, in both cells, with 1 to 30 readers and 1 to 36 carriers a word. Each got 25 random mutations, swaps, cuts, loops, drags and joins. The bodies agreed with the rules, each new curl checked matched a strand, every loop was closed 20 seconds after the last edit, and no reader's radius fell to 0.5.
- About 700 random clicks, drags and keys in the built site, fast forwarded, with 96 words, 30 readers and 648 carriers. Nothing panicked, and each word still had its 36 carriers. That lesson starts in about a second.
- Six mutations of one word, two Undos on offer at once, Undo or a link with a card or the form open, Back, Forward, reloading, and links with text added at the end.
- Shortcut keys inside the form, Unicode spaces and stray marks in messages and numbers, and markup, emoji and Arabic in a title.

## 2027-01-08, again, at 0046f02
This looked where the review above didn't, and found three more bugs. The code hasn't changed, so that review's two still stand. Each was seen in the built site in Chromium. Touch and turning a phone were emulated, and nothing was tried on a real phone or GPU.

### Bugs, worst first
**3. A double click on a form's "Remove" deletes two strands.**
- Input: 1920 by 950, "Rush hour". Choose Make a lesson, and double-click "Remove A", with a tenth of a second between the clicks.
- Right answer: A goes, and the messages of B and C stay. Nobody asked to remove B.
- What it did: A and B both went, and only C's message was left. There's no message, and Ctrl+Z doesn't bring a strand back, so one that was typed in the form has to be typed again.
- With four strands of three words, a double click on "Remove A", B or C took the next one too. So did a double tap at 820 by 1100. Just one strand went at 1280 by 720, 1440 by 800 and 390 by 760.

**4. With Cut or Loop chosen, a double click in a word's card edits another strand.**
- Input: 1280 by 720, "One rare word" freshly opened, paused or running. Choose Cut, click A's tag, and double-click "Cut before it".
- Right answer: A is cut into 21 and 9 words, and B is untouched. Both clicks were aimed at A's card.
- What it did: the second click reached B, which had been hidden behind the card, and cut that too. That left four strands, with no message and no Undo.
- Paused, a double click on the card's AGG, which should change nothing, cut B into 22 and 8 words. With Loop chosen, either double click made B a loop.

**5. Turning a phone while zoomed in leaves the screen empty.**
- Input: a touch screen of 390 by 760, "One rare word". Pinch to about 2.5 times, centered on (270, 540), which is near A's star. Then turn it to 760 by 390.
- Right answer: some of the cell is still in view. No pan or zoom can otherwise leave it.
- What it did: there was only dark background between the bars, with no strand, tag or explanation. It stayed that way until the view was dragged. Nothing is lost.
- It's the same with a mouse: at 1280 by 720, scroll right in at (1000, 500), and narrow the window to 640.

**Bug 1 also happens on a small phone held upright,** which the review above didn't see. At 360 by 560, in "One rare word" freshly opened, one tap on B at (129, 300) makes B a loop, with no card and no message. So does a tap at (108, 292) at 320 by 568. Eight taps down the middle of B all opened their cards at 375 by 553, 360 by 640 and 390 by 664.

### For the owner to decide
These look deliberate or aren't ruled out, but could hurt a user. Each was seen.
- **On a phone, the count of carriers hides its "In all" column,** though it says that "the last column never changes". At 390 wide the last one in sight is "Empty", which counts something that does change. A sideways swipe shows the rest, but nothing suggests that.
- **The cell doesn't turn with the phone.** Opened upright and turned to 844 by 340, it's about 130 pixels wide, and its words are too small to read.
- **Cutting a loop can do something else than the card says, with no message.** "Cut before it" on a loop's word 3 opens it before word 1. Looping A in "One rare word" and cutting before word 23 drops its whole queue. README.md gives both rules.
- **Strands drift to one side of a cell that's left running.** After an hour in the wide cell, which is 15 minutes of fast forward, they're bunched toward the top left, and Roundabout makes 83 chains in five minutes where it made 99. Looping its A at 30 minutes still kept the most readers, but made no more chains than the others: 30, against 31 and 31.
- **Escape stops closing a card** after a click on the card's own heading, or on Pause.
- **A title can be invisible.** A link whose title is one zero-width space is accepted, and gives a fifth tab with no name.

### Tried, and found sound
- An hour of each built-in lesson in both cells, and 20 minutes each of 24 random lessons, with 1, 2, 5 or 30 readers and 1, 3 or 36 carriers a word. Checked every second, the bodies agreed with the rules, no loop came open, no reader's radius fell below 1.3, and the traffic never stopped.
- The swaps that "One rare word" and "Rivals" suggest still work after half an hour. Roundabout's loop kept more than its share of readers, whichever strand was looped, at 13 times from 0 to 50 minutes, in both cells.
- Links with a good checksum and a bad lesson: numbers that are zero, too large or not whole, 17 counts, no strands, and 50,000 nested brackets. Each was refused, as were broken percent signs. Good links open after a query or index.html, and with their = encoded. A refused copy says so, and shows the link.
- Two Undos with the same wording, Undo among five newer messages, and Undo with the help open.
- Drags that end on a bar, on a tag or outside the window, double clicks on every built-in tag, a tag's card while its word is zoomed out of sight, and shortcuts with Ctrl or Alt, or in the help and the count.
