# Fold and Punch Napkins

Fold a napkin, punch a few holes, and hear it played on a small harp. The napkin is 16 beats across and 16 strings high, so each crease mirrors your notes in time or in pitch, or trades one for the other.

- **Fold** by dragging an edge or a corner of the napkin on the plate, or with the buttons under it.
- **Punch** by clicking the cloth. The opened napkin beside it shows where the copies will fall, and plays in a loop from your first punch.
- **Shaded spots would clash.** Red stripes clash with a note that's already there, and yellow dots with another of the same punch's copies. You may punch them anyway.
- **Nudge** a punch by one cell: press its family's chip, and then the arrows that appear, or the arrow keys.
- **A dinner** has up to eight courses, each a napkin that's played one to four times. Choose one in the row to put it on the plate, and hear the **Whole dinner** or just **This course**.
- **Undo** takes back a step, and the × on a family's chip mends that punch alone.
- **Earlier napkins**, at the foot of the page, keeps each napkin of yours that another has replaced. Choose one to have it back, or press its **Add to dinner**.
- **Specials** are four napkins that the page folds while you watch, and **Copy link** passes yours to a friend. Press `?` for the keys.

It's written in Stet, whose pages are experimental, and it has only been tried in Chromium.

    stet run --watch                  # serves the page, and needs Node 22.15 or later
    stet prove --thorough
    stet test --thorough --scripts    # needs Chromium and Python 3
    stet build && slow/real_time.py site/tmp/site    # times the beat on the real clock
    stet release                      # writes site/dist, to be served at the top of a site

## The rules that it keeps

The proofs are about the rules, and not about the page around them. So for every row below, it's only tested that each button, key and gesture uses the right rule on the right punch and course, and that the page draws and saves the answer.

| Rule | Proved | Only tested |
|-|-|-|
| A punch makes exactly one hole in every layer beneath it. | A family has one hole in each cell of cloth that its folds put under the punch, and no others. A punch is refused just when there's no cloth there, every layer has a hole already, or a diagonal crease has halved one of the cells. | That a series of folds moves cells as real cloth would, since the proofs take that from the code. Random foldings are compared with a pin pushed through the drawing. |
| Unfolding puts each hole on a whole grid cell. | A crease mirrors a cell onto a cell with no rounding, and every hole is on the napkin. Unfolding opens only the latest crease. Folding and unfolding change no hole. | That each hole is drawn on its cell, on both napkins. |
| Clash warnings consider all the copies. | A spot that can be punched is red just when one of its copies would clash with a hole. It's yellow just when its copies would clash only with each other. That holds past the open napkin's edge too. The preview has every copy and every clashing pair, and no false one. A napkin counts as all shaded just when every spot that can be punched would clash. | The sentence under the plate: that it names a clash, counts each pair once, and says when all is shaded. That each tuning has the right pitches. |
| Undoing a punch leaves earlier holes intact. | Undo gives back the napkin as it was before a punch, even if one later step was made and undone first. Undoing any number of steps and then redoing them changes nothing. Mending a punch keeps all the holes of the others, even shared ones. | Undoing back to before a punch that has two or more steps after it. Random runs are compared with a plain list, and one run goes back 1,000 steps. |
| A nudge moves one punch, and can be nudged back. | The family keeps its color, its folds and its place among the chips, and has a hole in each layer beneath its new spot. No other family changes, and nor do the plate's folds. A nudge is refused just when there's no cloth there, a diagonal crease has halved a cell there, or it would leave this punch or a later one with only the holes of earlier punches. Then nothing changes. After any nudge its opposite is allowed, and gives back the napkin as it was. | That each nudge is one step, and which reason a refusal gives. That the music follows and the harp keeps its place, in other tabs too. Random nudges are compared with making the napkin again by hand. |
| The opened cloth plays continuously. | The score has each hole once, even a shared one. If a beat is strummed, it's with every hole of its column, each on its row's string, and with nothing else. | That each beat with holes is strummed at all, and that the music keeps going. The sound itself. |
| Each beat of each course sounds in its turn, once a round and on time. | Except at a jump, beats are planned in order: the rest of the round, then the course's other rounds, and then beat 1 of the next course that has holes. A course with no holes gets no beat. Each beat is given as long as its course's tempo says, or longer if the page was held up, so the plan never hurries to catch up. Taking back the beats planned after some moment keeps all those before it. | That the plan is given each course's present holes, tuning, tempo and times. That the sound follows the plan through busy spells of 0.7 s, stalls, pauses and rearranging. That Pause, a punch and Undo are heard within a quarter of a second. When the music jumps, and where to: at a removal, a switch or another dinner. What lights up. |
| Work on one course, or undoing it, never changes another. | A dinner has one to eight courses. Changing one leaves every other as it was, even its copy. Adding, moving and removing keep the others in their order. New courses all go in if they fit, and otherwise none does. Undo right after a step gives back the whole dinner as it was, except in a run of tempo changes or specials, which counts as one step. | Undoing such a run, and longer runs of Undo and Redo. Which course comes to the plate, in this tab and in others. |
| A family shares a color. | A punch keeps the color that it's given, the next color is one that's used least, and a hole has the colors of just its own families. | That a new punch is given that next color. |
| A link, a save or an entry gives the same dinner back. | Each holds a list of folds and punches. If every move in the list is allowed, making them again gives the same napkin. | That every move is allowed. That the list, the tuning, the tempo, the times and the order of courses are written and read back correctly, up to the longest link. That tabs share changes. |
| Listening to another napkin doesn't lose yours. | After a link or a special, your own dinner is still the one to be saved, unless it was a single course with no folds or holes. That lasts until you fold, punch, nudge or mend, or add, copy, move or remove a course, or go Back or choose an entry. After one of those, or any change to your own dinner, the one on show is the one to be saved. | Runs with Undo, Redo and reloads in them. That a save which can't be read is reported, and copied before it's overwritten. |
| A dinner of yours that's replaced, or a course that's removed, can be had back. | Your dinner is passed on for Earlier napkins just when a step or a Redo replaces it, or when you undo choosing it from there. Working on it isn't replacing it. Undo right after Add to dinner passes on the whole entry. A new entry goes on top, is listed once, and keeps the rest in order. Removing an entry keeps the rest, and never happens before you've confirmed. Changes that had to wait for room list what they put away, and add or lose no other entry, apart from those that they remove. | That a dinner which is passed on really is listed if it has holes, in every tab, and that choosing it brings it back. That a removed course is listed, and so is an added entry when Undo comes back to it after other steps. That the entry which is removed is the one that you confirmed. That those changes are made to the newest list, once there's room, and that a removal among them is carried out. The rest of what happens when the list can't be stored or read. |
| The napkin takes seven folds. | No napkin has more. With fewer, a fold is allowed just when there's a cell on each side that its crease doesn't cut. | Which crease a drag or a button makes. |

The proofs say nothing of numbers large enough to overflow. A link that has such a number is refused, which is tested. The proofs about strumming and confirming rest on Stet's experimental model of a page. Three things are checked as the page runs, and not proved: that a tempo is in range, that the punch or course being changed exists, and that the only course isn't removed.

Gestures, double presses, keys, Back and Forward, that the top bar and the arrows stay put, the phone's layout, the advice under the plate and the specials are only tested. test/listen.py records the built page in Chromium, and measures its pitches, timing and loudness. test/hold_still.py checks the layout with real scroll bars. test/keep_time.py holds the page up on a simulated clock, so a slow machine can't fail it, and slow/real_time.py plays the thickest napkins on the real one. No test can say whether it sounds like a harp.

## What the brief left open

- Two notes **clash** if they share a beat and are a second, a tritone or a seventh apart, in any octaves. A note that's still ringing from an earlier beat doesn't count.
- A **diagonal crease** cuts through cells. Those can't be punched while they're folded, since two layers would each get half a hole. A spot that can't be punched isn't shaded.
- A punch may go through **an older hole**. That hole then has both colors, sounds once, and stays until both punches are undone. A clash that it already has is warned of again, and counted once.
- The napkin takes **seven folds** at a time. There are **ten colors**, and an eleventh family reuses one.
- The browser keeps **one napkin**, which all its tabs share. A special or a napkin from a link is only **borrowed**: you can play, open, retune or clear it, and a reload brings back your own, unless that was blank. Once you fold, punch, nudge or mend it, it replaces yours, and the page says so. The browser's **Back** to your own address shows what a reload would, as a step that can be undone.
- Your own napkin goes to the top of **Earlier napkins** when another replaces it, if it has holes. That's at Fresh napkin, at a fold, punch, nudge or mend of a borrowed one, at choosing an entry, and at Redo of any of those. One that's alike in its folds, families, colors, tuning, tempo and times is listed once. Choosing an entry is one Undo step, and leaves the entry as it is. Only its own button removes an entry, after asking. Undo lists nothing, except a napkin that you chose or added, and whose entry you then removed. The list has no limit, outlasts reloads, and is shared by tabs.
- If the browser **can't store the list**, the page says so and goes on working, but saves nothing more until it can. A reload then brings back the napkin that was replaced. Each step tries again, and makes this tab's changes on top of whatever other tabs have done to the list. A removal that had to wait is dropped if another tab has moved that entry up since. An entry that can't be read stays until it's removed.
- After **Pause**, Play goes on with the first beat that hasn't sounded. It starts from beat 1 if another napkin has come to the plate meanwhile, even by Undo, Redo or Back, or from another tab if it shares no family with this one. While the harp plays, a link or an entry of one course keeps its place in the loop.
- The harp plays on through **a stall** of up to about a second. After a longer one it falls silent, and then goes on with the next beat.
- **The top bar** keeps its height and its buttons' places through every step, Undo and Redo, at any width. So Undo always has room for its longest name, and the page for a scroll bar. A page that a step shortens keeps its place until it's next scrolled.
- **A double click or tap** on an earlier napkin, on its Add to dinner, or on an answer about removing it, does just what a single one does. Nor does the cloth take the second half of one that began anywhere else, as on a special or in a dialog. A second half is a press within half a second, and within 12 pixels, or 40 for a finger.
- **A phone** means one held upright, here and below. On its side, it gets the layout and the arrows of a larger screen.
- On **a phone**, the buttons and the number of the plate's course stand beside the two napkins, and the row of courses is below them. At 390 by 700, a cell on the plate is 18 pixels wide on an open napkin, and 25 on one in quarters.
- **Undo** keeps the latest 1,000 steps, until the page is reloaded or another tab changes the napkin. Several changes of tempo in a row are one step, and so are several specials. A change of tempo or tuning during a special splits it in two.

## Dinners

What's said above of the napkin that's saved, borrowed or listed goes for the whole dinner.

- A **course** has its own folds, families, colors, tuning, tempo and times. **Add course** puts a blank one after the plate's, in its tuning and tempo, and **Copy course** an exact copy. A course moves one place at a time, and any but the only one can be removed. Each of those is an Undo step that makes a borrowed dinner yours. A change of times is a step that doesn't, and choosing a course is no step. Changes of tempo are one step only if they're to one course.
- **Undo and Redo** show the course that they changed. If that's gone, the plate stays as it is, unless its own course went. Then Undo shows the course before, and Redo, like Remove, the next or else the previous.
- **Whole dinner** plays each course that has holes its times, round and round, each beat as long as its own course's tempo says. **This course** loops the plate's, and is silent if that's blank. Switching starts on beat 1, and so does any other course that comes to the plate under This course. The opened napkin lights up only for its own course, though the harp's strings quiver for all.
- **The sounding course** keeps its place through rearranging and Pause. If it's removed or loses its last hole, beat 1 of the next follows. Removing it while paused gives up its place, even if that's undone, but mending it does so only if it's still blank at Play. If its times drop below the present round, it finishes that round.
- **A link, a special, a chosen entry or Fresh dinner** replaces the whole dinner, and begins at course 1 on Whole dinner. So do Back, a reload, and Undo or Redo of any of those. While the harp plays, a dinner of one course keeps the place in the loop, and one of several starts on beat 1. Fresh dinner keeps the plate's tuning and tempo. A special stops if you add a course.
- **Earlier napkins** lists a replaced dinner if any course has holes, and a removed course with holes by itself, with its times, on Redo too. **Add to dinner** copies all of an entry's courses in after the plate's, as one step, or says why they don't fit. Undoing it puts the entry back on top, whole, if it's no longer listed, and the page says so. Otherwise the list stays as it is.
- **Each tab** has its own chosen course and switch, and stays with its course while another tab rearranges them. It goes to course 1 if the other tab brings a dinner that shares no family with this one.
- In **a link**, `/` parts the courses, and one that's played twice ends in `x2`. A single course that's played once is written as it always was. A save may also end with the courses' ids, by which another tab follows them.
- When every spot that can be punched is shaded, **the sentence under the plate** says so, and suggests another fold or tuning.

## Nudges

- A nudge moves a punch one cell left, right, up or down, **on the napkin as it was folded for that punch**. The family keeps its color and its place, the other families don't change, and the plate stays folded as it is. Each nudge is an Undo step that makes a borrowed dinner yours. The harp keeps its place, and a nudge never starts it. A special stops at a nudge.
- **A nudge is refused** just when the napkin couldn't have been punched that way, in the chips' order. That's when there's no cloth there, a diagonal crease halves a cell there, earlier punches have been through every layer there, or a later punch would be left with no hole of its own. So every napkin still has a link, and a nudge can always be nudged back. A refusal is no step, and its reason is given beside the arrows. Clashes are allowed, as they are for a punch.
- **The arrows** stay open until Escape, a press or a Tab elsewhere, or until another course or color takes the chip's place. No nudge moves or covers them, since a chip has room for the most holes that its folds could give. The other holes aren't faded while you use them. On a phone they're at the foot of the screen, and opening them brings the opened napkin into view.
- **Another tab** sees only the result. It takes a dinner that differs only in where its punches are for the same one, nudged, and keeps its course and its place in the music.

## Limits

- A tab that couldn't save its dinner stops following other tabs, and its next step that can be saved replaces their work on that dinner.
- Presses more than half a second apart are two presses.
- Only the double presses that this page names are guarded. Besides those above, a double click on a chip's × mends one punch, and one on Remove course removes one course.

## The code

The page is in site/src, with each file's tests and styles beside it. The scripts that drive the built page are in test/ and slow/.

| Part | Files |
|-|-|
| The rules | grid, crease, folding, napkin, dinner, tuning, warnings, chord, turns, schedule, journal, recipe, drawer |
| Other plain functions | geometry, facets, pose, camera, pulling, svg, advice, synth |
| State | guest (the dinner), earlier (the list), hand (gestures), double_press, motion (animation), player, speaker |
| Views | app, plate, score, linen, shading, harp, families, nudge_pad, specials, course_row, earlier_list, miniature, help, foothold and the four bars |

It uses Stet's look, icons, menus, tabs, dialog, toasts, tooltips, shortcuts and extra/undo. It leaves out extra/sortable, since a course moves just one place at a time and the row is already a set of tabs. It also leaves out the `sound` module, which needs https for its audio thread. Each string is synthesized once into a buffer instead, and beats are sent a second ahead and recalled when the music changes.
