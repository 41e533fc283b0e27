# Reviews

## 2027-01-08, at bc9ccec
Two bugs, both in a word's card. Each was seen in a test's tab, and again in the built site in Chromium. Touch was emulated, and nothing was tried on a real phone or GPU.

### Bugs, worst first
**1. On a phone held sideways, one tap on a word can cut its strand or swap the word.**
- Input: a touch screen 844 wide and 390 high, "One rare word" freshly opened, paused or running, with the Swap tool. Tap B's word 8 once, at (340, 272). In a test, that's `finger_down(css("canvas"), 340.0, 272.0)` and `finger_up()`.
- Right answer: the word's card opens, and the cell is unchanged. README.md says "Tap a word to see where its carriers are, and pick a synonym", and the ticket wants the card to work by touch and on a phone.
- What it did: B was cut into pieces of 7 and 23 words, with no card left open, no message and no Undo.
- At 844 by 340, one tap on A's star, at (480, 165), swapped AGG for CGU, and so cleared the lesson's jam unasked. So did a tap at (400, 190) at 667 by 375. At 844 by 390, five taps on different words of A each left no card open, so those words couldn't be swapped or mutated by tapping them. No tap went wrong this way in an upright window.

**2. Clicking a card's "Next word" again and again swaps words that nobody chose.**
- Input: 1280 by 720, "Rush hour", paused. Click C's tag, which opens word 14. Click "Next word" three times without moving the mouse.
- Right answer: the card shows word 17, and C is unchanged. README.md says that the card "has to stay open while it steps from word to word", and stepping isn't an edit.
- What it did: at word 16 the arrow moved up by 25 pixels, and the third click landed on a synonym. The card closed, and words 4, 10 and 16 all went from AUU to AUC, with no message and no Undo. That removes one of the bottlenecks that the student is meant to find.
- It's the same at 800 by 560, 1366 by 650 and 1920 by 950, and by touch at 1024 by 768. Clicking faster, up to about six times a second, only puts it off by a click or two.
- In "Rivals", two clicks from B's word 22 close the card, and from B's word 20 it stops at word 22.
- Mutate moves too. On the card of A's word 22 in "One rare word", a second press in the same place, 0.7 seconds later, doesn't bring the synonyms back. It mutates the word to CUA. A quick double click does no harm.

### For the owner to decide
These look deliberate or aren't ruled out, but could hurt a user. Each was seen.
- **A teacher's lesson can be lost without warning.** Start "First", mutate a word, then write and start "Second". The Undo that's offered brings back "First", and "Second" is gone from the tab and the address, with no Undo of its own. A lesson that hasn't been edited also goes for good when another is started, or on a reload while a built-in tab is showing. Opening a link throws away a form that's half filled in.
- **A single edit has no Undo.** A stray cut, swap or mutation has to be reversed by hand or by starting over, which makes both bugs cost more.
- **A tag can lie under the top bar, where it can't be tapped.** At 390 by 760, with strands of 3, 3, 3, 3, 3, 3, 30 and 48 words, H's does.
- **A tag takes the taps on the words beneath it,** as README.md says. It opens its own strand's card even when Cut is chosen. With eight strands at 390 by 760, several tags lie on words.
- **At 390 by 760, a mutation's message covers Swap, Cut and Loop** until it goes.
- README.md's own question, on a growing chain whose bead changes with no carrier, is still open.

### Tried, and found sound
- 200 random lessons, in both cells, with 1 to 30 readers and 1 to 36 carriers a word. Each got 25 random mutations, swaps, cuts, loops, drags and joins. The bodies agreed with the rules, each new curl checked matched a strand, every loop was closed 20 seconds after the last edit, and no reader's radius fell to 0.5.
- About 700 random clicks, drags and keys in the built site, fast forwarded, with 96 words, 30 readers and 648 carriers. Nothing panicked, and each word still had its 36 carriers. That lesson starts in about a second.
- Six mutations of one word, two Undos on offer at once, Undo or a link with a card or the form open, Back, Forward, reloading, and links with text added at the end.
- Shortcut keys inside the form, Unicode spaces and stray marks in messages and numbers, and markup, emoji and Arabic in a title.
