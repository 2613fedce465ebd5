# Reviews

## 2027-01-08, at ee40a6c (after nudging)

I found one small bug, in the page's layout, and none in the rules, the saves or the music.

### What I tried

All of it was on the built page in Chromium, with real mouse, key and emulated touch events.

- 960 random nudges on 60 random napkins, with up to 13 punches and seven folds, diagonals too. The holes, both shades, each refusal and the save matched a separate model, and so did Undo, Redo and a reload.
- The ticket's cases 1 and 4 to 6, and case 7 by touch. Nudging during a special, nudging a borrowed napkin and undoing that, Back and Forward, and torn or odd links.
- Two tabs: moving and removing a course under the other's open arrows, and waking a tab that was frozen or in the Back cache. Full storage.
- Eight courses of 250 punches (a 108 KB link) open in 1.6 s, and a nudge takes 0.2 s. With 500 earlier napkins, the page loads in 0.7 s.
- Windows from 320 by 568 to 1920 by 1080. I didn't try a real phone or another browser.

### Bugs

**1. Pressing an arrow twice can change the tempo instead of nudging twice.**

- Input: in a window of 1280 by 720, visit `/#major_240_p0.0.0_p1.0.1_n8_n12_e8_w-14_p13.15.2_p11.13.3`, and close the notice. Click the chip Basil ×8. Click Nudge right, and a second later click again without moving the mouse.
- Right answer: Basil moves two cells, and the tempo stays at 240. The ticket says that "nudging the same punch once more takes one press".
- What it did: the first click makes Basil ×16, its chip drops to the next row, and the arrows jump about 200 pixels left. The second click lands on the Tempo slider, so the tempo becomes 370 and is saved. Basil has moved only once. Undo puts the tempo back.
- It takes a chip at the very end of a row, whose count gains or loses a digit. I also saw it at 1440 by 900 (tempo 340), at 1150 by 800 (tempo 380) and at 1536 by 730, where the click lands on Tuning. When the count shrinks, the arrows jump the other way and the second click misses them.

### For the owner to decide

README.md allows the first five, and I saw each one happen.

- **Another tab's change ends Undo, with no notice.** Mend a punch, and then fold the napkin in a second tab. The mended punch can't be had back in either.
- **Undoing Add to dinner can lose a napkin.** Add an entry, remove it from Earlier napkins since it's now in the dinner, and press Undo. Only Redo still has it, so a reload loses it. Undoing the *choice* of an entry lists it again.
- **Folds without holes aren't kept.** Fold two courses, press Fresh dinner, and reload. They're gone, and weren't listed.
- **When storage is full,** work after Fresh napkin is lost at a reload. The page does warn of it.
- **A punch can't be nudged through another.** On `/#major_240_p0.0.0_p1.0.1`, Cherry can't go right, and has to go round Blueberry. The page says why.
- **A phone on its side gets the laptop's arrows.** At 844 by 390, the top four strings are out of view while you nudge, and opening the arrows doesn't bring them back. README.md's sentence on phones holds only for an upright one.
- **A notice covers chips.** At 1280 by 800, "Someone has passed you a napkin" lies over the third and fourth chips for five seconds, and they can't be clicked meanwhile.
