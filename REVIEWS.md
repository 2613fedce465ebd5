# Reviews

## 2027-01-08, at ee40a6c (after nudging)

I found one small bug, in the page's layout, and none in the rules, the saves or the music.

### What I tried

All of it was on the built page in Chromium, with real mouse, key and emulated touch events.

- 960 random nudges on 60 random napkins, with up to 13 punches and seven folds, diagonals too. The holes, both shades, each refusal and the save matched a separate model, and so did Undo, Redo and a reload.
- The ticket's cases 1 and 4 to 6, and case 7 by touch. Nudging during a special, nudging a borrowed napkin and undoing that, Back and Forward, and torn or odd links.
- Two tabs: moving and removing a course under the other's open arrows, and waking a tab that was frozen or in the Back cache. Full storage.
- Eight courses of 250 punches (a 108 KB link) open in 1.6 s, and a nudge takes 0.2 s. With 500 earlier napkins, the page loads in 0.7 s.
- Windows from 320 by 568 to 1920 by 1080. I didn't try a real phone or another browser.

### Bugs

**1. Pressing an arrow twice can change the tempo instead of nudging twice.**

- Input: in a window of 1280 by 720, visit `/#major_240_p0.0.0_p1.0.1_n8_n12_e8_w-14_p13.15.2_p11.13.3`, and close the notice. Click the chip Basil ×8. Click Nudge right, and a second later click again without moving the mouse.
- Right answer: Basil moves two cells, and the tempo stays at 240. The ticket says that "nudging the same punch once more takes one press".
- What it did: the first click makes Basil ×16, its chip drops to the next row, and the arrows jump about 200 pixels left. The second click lands on the Tempo slider, so the tempo becomes 370 and is saved. Basil has moved only once. Undo puts the tempo back.
- It takes a chip at the very end of a row, whose count gains or loses a digit. I also saw it at 1440 by 900 (tempo 340), at 1150 by 800 (tempo 380) and at 1536 by 730, where the click lands on Tuning. When the count shrinks, the arrows jump the other way and the second click misses them.

### For the owner to decide

README.md allows the first five, and I saw each one happen.

- **Another tab's change ends Undo, with no notice.** Mend a punch, and then fold the napkin in a second tab. The mended punch can't be had back in either.
- **Undoing Add to dinner can lose a napkin.** Add an entry, remove it from Earlier napkins since it's now in the dinner, and press Undo. Only Redo still has it, so a reload loses it. Undoing the *choice* of an entry lists it again.
- **Folds without holes aren't kept.** Fold two courses, press Fresh dinner, and reload. They're gone, and weren't listed.
- **When storage is full,** work after Fresh napkin is lost at a reload. The page does warn of it.
- **A punch can't be nudged through another.** On `/#major_240_p0.0.0_p1.0.1`, Cherry can't go right, and has to go round Blueberry. The page says why.
- **A phone on its side gets the laptop's arrows.** At 844 by 390, the top four strings are out of view while you nudge, and opening the arrows doesn't bring them back. README.md's sentence on phones holds only for an upright one.
- **A notice covers chips.** At 1280 by 800, "Someone has passed you a napkin" lies over the third and fourth chips for five seconds, and they can't be clicked meanwhile.

## 2027-01-08, at 2c98046 (a second look)

I found three bugs, and the first loses work. In each, the page moves between two presses on the same spot. I found none in the rules, the saves or the music. The bug above is still there.

### What I tried

All of it was on the built page in Chromium, and not on a real phone or tablet.

- Pressing twice on Redo, the plate, specials, entries and the dialogs' buttons, and on a phone on Mend and Remove course. The top bar at widths from 760 to 1195.
- About 3,000 random steps in two tabs: drags, punches, nudges, courses, specials, entries, links, Back, Undo and reloads. The drawn holes matched a separate model of the copied link. No entry was lost, and nothing panicked.
- Punching the corners of both napkins at 11 window sizes, by mouse or touch, and ending a drag off the plate.
- Eight courses at mixed tempos for 100 s on the real clock: all 486 notes were sent in order and on time. Also sound cards at 16 and 96 kHz, no Web Audio, the first pluck on a new page, and dragging Tempo during play.
- Shortcuts while a list, slider, menu or dialog has the focus. Storage that's blocked, or full at a punch. A refused clipboard, and links with a query, `%2F` or a trailing full stop.

### Bugs

**1. Pressing Redo twice can press Fresh dinner, and the steps still to be redone are lost for good.**

- Input: on a new page in a window of 900 by 800, press Add course and Fold left over right, and punch beat 10, B3 and beat 13, F♯4. Press Ctrl+Z three times. Click the middle of Redo, and a second later click again without moving the mouse.
- Right answer: the fold and the first punch come back, and one more Redo gives the second. README.md says that "Undoing any number of steps and then redoing them changes nothing".
- What it did: the first click changes "Undo new course" to "Undo fold", and the buttons after it slide 49 pixels left. The second click lands on Fresh dinner, which clears the table and saves that. Undo brings back the fold, but neither Redo nor Earlier napkins has the punches.
- I also saw it by touch at 1024 by 768 and 820 by 1180, which are common tablets. Redo slides at widths of about 770 to 940 with a mouse, and 770 to 1055 by touch. It stays put at 1280, and on an upright phone.

**2. A double click on an earlier napkin, or on its Add to dinner, punches a stray hole in it.**

- Input: on a new page at 1280 by 800, list five different napkins, each by one punch on the open cloth and Fresh napkin. Punch once more, scroll to the foot of the page, and double-click the first entry.
- Right answer: that napkin comes back as it was. README.md says that "Choosing an entry is one Undo step", and a test expects that of a double click, though only in a window 1200 high.
- What it did: the first click scrolls the plate under the pointer, and the second punches it. The entry `major_240_p4.0.0` came back as `major_240_p4.0.0_p4.3.1`, with a Blueberry hole on beat 5, C4, and was saved that way. A double click on Add to dinner likewise put a hole in the new course.
- It takes a second row of entries, so it didn't happen with four. The entry itself is unharmed, and Undo removes the hole.

**3. At some widths, a step makes the whole page jump, so a double click punches two different cells.**

- Input: on a new page at 930 by 800, double-click beat 4, E4 on the plate.
- Right answer: one hole, as at 1280 by 800, since the second click is on a spot that's already punched.
- What it did: when "Undo" becomes "Undo punch", the top bar drops to a second row and both napkins move down 40 pixels. The second click punches beat 4, G4 as well. Undo removes it.
- Some steps make the page jump at widths of about 920 to 995 with a mouse, which includes half of a 1920 screen, and 1035 to 1115 by touch.

### For the owner to decide

I have nothing to add to the list above.
