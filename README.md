# Fold and Punch Napkins

This is a web page for making small tunes. You fold a napkin, punch a few holes through its layers, and hear the opened cloth played on a harp. The napkin is 16 beats across and 16 strings high, so each crease mirrors your notes in time or in pitch, or trades one for the other. You can string several napkins into a dinner, and pass it to a friend as a link.

## Running it

The page is written in Stet, whose pages are experimental, and it has only been tried in Chromium. With Node 22.15 or later, run this and open http://127.0.0.1:8080.

    stet run --watch

These commands check it and ship it.

    stet prove --thorough
    stet test --thorough --scripts    # needs Chromium and Python 3
    stet build && slow/real_time.py site/tmp/site    # times the beat on the real clock
    stet release                      # writes site/dist, to be served at the top of a site

## A first tune

A new page has the napkin on a plate, and the same napkin opened out beside it.

1. Press the first two buttons after "Fold in half", which are **Fold left over right** and **Fold top over bottom**. The napkin now has four layers.
2. On the opened napkin, click where beat 10 meets the string B3. On a touch screen, tap there twice. Four red holes appear, on B3 and F♯5 at beats 7 and 10, and the harp starts to play them in a loop.
3. Click where beat 13 meets D4. Four blue holes appear, on D4 and D5 at beats 4 and 13.
4. Press **Open it**, and the napkin on the plate unfolds to show all eight holes.
5. Press **Copy link**. Your clipboard now has this link, which lists the tuning, the tempo, two folds, two punches and two unfolds.

       http://127.0.0.1:8080/#major_240_e8_s-8_p9.2.0_p12.4.1_u_u

You can also fold by dragging an edge or a corner on the plate, and punch by clicking the cloth there. **Specials** has four napkins that the page folds while you watch. Press `?` for the keys.

## What is proved, and what is only tested

The proofs are about the rules, and not about the page around them. It's only tested that each button, key and gesture uses the right rule on the right punch and course, and that the page draws and saves the answer.

### Proved

- **Folding.** No napkin has more than seven folds. With fewer, a fold is allowed just as the rules below say. A crease mirrors a cell onto a cell with no rounding, and every hole is on the napkin. Unfolding opens only the latest crease, and neither folding nor unfolding changes a hole.
- **Punching.** A punch makes one hole in each cell that its folds put under it, and no others. It's refused just as the rules below say. It keeps the color that it's given, the next color is one that's used least, and a hole has the colors of just its own families. Mending a punch keeps all the holes of the others, even shared ones.
- **Clashes.** A spot is red or yellow just as the rules below say, even past the open napkin's edge. The preview has every copy and every clashing pair, and no false one. A napkin counts as all shaded just when every spot that can be punched would clash.
- **Nudges.** A nudged family has a hole in each layer beneath its new spot, and nothing else changes. A nudge is refused just as the rules below say. After any nudge its opposite is allowed, and gives back the napkin as it was.
- **Courses.** A dinner has one to eight courses, and changing one leaves every other as it was, even its copy. Adding, moving and removing keep the others in their order. New courses all go in if they fit, and otherwise none does.
- **Undo.** Undo right after a step gives back the whole dinner as it was, except within a run of tempo changes or specials. It gives back the napkin as it was before a punch, even if one later step was made and undone first. Undoing any number of steps and then redoing them changes nothing.
- **Chords.** The score has each hole once, even a shared one. If a beat is strummed, it's with every hole of its column, each on its row's string, and with nothing else.
- **Timing.** Except at a jump, such as to another dinner or past a removed course, beats are planned in order: the rest of the round, the course's other rounds, and then beat 1 of the next course that has holes. Each lasts as long as its course's tempo says, or longer if the page was held up, so the plan never hurries to catch up. Taking back the beats after some moment keeps all those before it.
- **Links and saves.** If every fold and punch that a link, a save or an entry lists is allowed, making them again gives the same napkin.
- **Borrowing.** After a link or a special, your own dinner is still the one to be saved, unless it was blank. That lasts until you make the borrowed one yours, go Back or choose an entry. After one of those, or any change to your own dinner, the one on show is the one to be saved.
- **What goes to Earlier napkins.** Your dinner is passed on for the list just when a step or a Redo replaces it, or when Undo takes back the choice of an entry, or the Back, that made it yours. Undo right after Add to dinner passes on the whole entry.
- **The list itself.** A new entry goes on top, is listed once, and keeps the rest in order. Removing an entry keeps the rest, and never happens before you've confirmed. Changes that had to wait for room list what they put away, and add or lose no other entry, apart from those that they remove.

The proofs say nothing of numbers large enough to overflow. Those about strumming and confirming rest on Stet's experimental model of a page. The page checks as it runs, and doesn't prove, that a tempo is in range, that the punch or course being changed exists, and that the only course isn't removed.

### Only tested

Every other rule is only tested. These could most easily be mistaken for proved:

- The proofs take it from the code that a series of folds moves cells as real cloth would. Random foldings are compared with a pin pushed through the drawing, and random nudges with making the napkin again by hand.
- Tests check that a new punch is given the next color, and which reason a refused nudge gives.
- Longer runs of Undo and Redo are compared with a plain list, and one goes back 1,000 steps.
- Tests check each tuning's pitches, that the plan of beats is given the present dinner, when it jumps, and that each beat with holes is strummed at all, even on a busy page. No test can say whether it sounds like a harp.
- Tests check that links and saves list only allowed moves, and are written and read back correctly up to the longest. A link with a number that could overflow is refused.
- Tests check that a dinner which is passed on for Earlier napkins really is listed, and that the entry which is removed is the one that you confirmed.
- Borrowing through Undo, Redo and reloads is only tested. So are other tabs, and the rest of what happens when storage is full or damaged.

## The rules

### Folds and punches

- A napkin takes seven folds at a time. A fold needs a cell on each side that its crease doesn't cut.
- A punch makes a **family** of holes, one in every layer beneath it. A family has one of ten colors, and an eleventh reuses one. Each has a **chip**, whose × mends that punch alone.
- A punch is refused if there's no cloth there, if every layer has a hole already, or if a diagonal crease has halved one of the cells. Two layers would then each get half a hole.
- A punch may go through an older hole. That hole then has both colors, sounds once, and stays until both punches are gone.

### Clashes

- Two notes **clash** if they share a beat and are a second, a tritone or a seventh apart, in any octaves. A note that's still ringing from an earlier beat doesn't count.
- A spot has red stripes if one of its copies would clash with a hole, and yellow dots if its copies would clash only with each other. You may punch it anyway. A spot that can't be punched isn't shaded.
- Before a punch, the opened napkin shows where the copies will fall. If one goes through an older hole, a clash which that hole already has is warned of again, and counted once.
- When every spot that can be punched is shaded, the sentence under the plate says so, and suggests another fold or tuning.

### Nudges

- Pressing a chip opens four arrows. They, or the arrow keys, **nudge** its punch by one cell, on the napkin as it was folded for that punch. The family keeps its color and its place among the chips.
- A nudge is refused just when the napkin couldn't have been punched that way, in the chips' order. That's when the punch itself would be refused there, or a later one would be left with no hole of its own. A refusal is no step, and its reason is given beside the arrows. Clashes are allowed.
- The arrows stay open until Escape, a press or a Tab elsewhere, or until another course or color takes the chip's place. The other holes aren't faded while you use them.

### Dinners

- A **dinner** has one to eight **courses**, and a single napkin is a dinner of one. Each course has its own folds, families, colors, tuning and tempo, and is played one to four times. Choosing one in the row puts it on the plate.
- **Add course** puts a blank one after the plate's, in its tuning and tempo, and **Copy course** puts an exact copy there. A course moves one place at a time. Any but the only one can be removed, and then the next or else the previous comes to the plate.
- A link, a special, a chosen entry or **Fresh** (Fresh napkin, or Fresh dinner) replaces the whole dinner, and begins at course 1 on Whole dinner. So do Back, a reload, and Undo or Redo of any of those. Fresh keeps the plate's tuning and tempo.
- A **special** is folded and punched a move at a time, and stops when you step in, as by nudging or adding a course.

### Undo

- Each change to the dinner is one **step**, and choosing a course isn't one. Several changes of one course's tempo in a row are one step, and so are several specials. A change of tempo or tuning during a special splits it in two.
- Undo keeps the latest 1,000 steps, until the page is reloaded or another tab changes the dinner.
- Undo and Redo show the course that they changed. If that's gone, the plate stays as it is, unless its own course went. Then Undo shows the course before, and Redo the next or else the previous.

### The harp

- The harp plays from your first punch, and a nudge never starts it. Pause, a punch and Undo are heard within a quarter of a second.
- **Whole dinner** plays each course that has holes its times, round and round, each at its own tempo. **This course** loops the plate's, and is silent if that's blank. Switching starts on beat 1, and so does any other course that comes to the plate under This course.
- The opened napkin lights up only for its own course, though the harp's strings quiver for all.
- The sounding course keeps its place through nudges and rearranging. If it's removed or loses its last hole, beat 1 of the next follows. If its times drop below the present round, it finishes that round.
- After **Pause**, Play goes on with the first beat that hasn't sounded. Removing the sounding course while paused gives up its place, even if that's undone, but mending it does so only if it's still blank at Play.
- A dinner that replaces another starts on beat 1, even after Pause. The exception is a dinner of one course that comes while the harp plays, which keeps the place in the loop.
- The harp plays on through a stall of up to about a second. After a longer one it falls silent, and then goes on with the next beat.

### Saving, links and borrowing

- The browser keeps one dinner, which is **yours**. A save that can't be read is reported, and copied before it's overwritten.
- A special or a dinner from a link is only **borrowed**. You can play, open, retune or clear it, or change its tempo or times, and a reload still brings back your own. That's unless yours was blank, which means a single course with no folds or holes.
- A borrowed dinner replaces yours once you fold, punch, nudge or mend it, or add, copy, move or remove a course, and the page says so. An entry that you choose is yours at once.
- The browser's **Back** to your own address shows what a reload would, as a step that can be undone.
- If **Copy link** can't use the clipboard, it puts the link in the address bar, until the next step.
- In a link, `/` parts the courses, and one that's played twice ends in `x2`. A save may also end with the courses' ids, by which another tab follows them.

### Earlier napkins

- **Earlier napkins**, at the foot of the page, is a list of **entries**. It has no limit, outlasts reloads, and is shared by tabs.
- Your dinner goes on top when another replaces it, if any course has holes. That's at Fresh, when a borrowed dinner becomes yours, and when you choose an entry. A removed course with holes is listed by itself, with its times. Redo of any of those lists it too.
- Dinners that are alike in their folds, families, colors, tunings, tempos and times are listed once.
- Choosing an entry brings it back. **Add to dinner** copies all of its courses in after the plate's, or says why they don't fit. Each is one step, and leaves the entry as it is.
- Only its own button removes an entry, after asking. That goes for one that can't be read too.
- Undo lists nothing, except an entry that you chose or added and that's no longer listed. It puts that back on top, whole, and the page says so. It does the same for a dinner that Back made yours.
- If the browser can't store the list, the page says so and goes on working, but saves nothing more until it can. A reload then brings back the dinner that was replaced. Each step tries again, and makes this tab's changes on top of whatever other tabs have done to the list. A removal that had to wait is dropped if another tab has moved that entry up since.

### Other tabs

- All tabs share your dinner. Each has its own chosen course and its own choice of Whole dinner or This course, and stays with its course while another tab rearranges them.
- A tab sees only the result of another's step. If that shares no family with its own dinner, the harp takes it for a replacement, and if both have holes, the tab goes to course 1. But a dinner that differs only in where its punches are counts as the same one, nudged.

### Double presses

- A second press within half a second, and within 12 pixels or 40 for a finger, is the second half of a **double press**.
- A double press on an entry, on its Add to dinner, or on an answer about removing it does just what a single one does.
- The cloth doesn't take the second half of one that began anywhere else, as on a special or in a dialog.
- A double click on a chip's × mends one punch, and one on Remove course removes one course. Those two go by the browser's own count of clicks.

### Layout

- The top bar keeps its height and its buttons' places through every step, Undo and Redo, at any width. So Undo always has room for its longest name, and the page for a scroll bar. A page that a step shortens keeps its place until it's next scrolled.
- No nudge moves or covers the arrows, since a chip has room for the most holes that its folds could give.
- On a phone that's held upright, the buttons and the number of the plate's course stand beside the two napkins, and the row of courses is below them. The arrows are at the foot of the screen, and opening them brings the opened napkin into view. At 390 by 700, a cell on the plate is 18 pixels wide on an open napkin, and 25 on one in quarters.
- A phone on its side gets the layout and the arrows of a larger screen.

## Limits

- A tab that couldn't save its dinner stops following other tabs, and its next step that can be saved replaces their work on that dinner.
- Presses more than half a second apart are two presses.
- Only the double presses that are named above are guarded.

## The code

The page is in site/src. To follow a step from a button to the save, start at `take_step` in guest.stet. Before you add a kind of step, read deed.stet, and before you add a button, read the top of double_press.stet.

| Part | Files |
|-|-|
| The rules | grid, crease, folding, napkin, dinner, tuning, warnings, chord, turns, schedule, deed, journal, recipe, drawer |
| Other plain functions | geometry, facets, pose, camera, pulling, svg, advice, synth |
| State | guest (the dinner and its steps), saving, address, other_tabs, earlier (the list), hand (gestures), double_press, motion (animation), player, speaker |
| Views | app, plate, score, linen, shading, harp, families (the chips), nudge_pad, specials, course_row, earlier_list, miniature, help, foothold, top_bar, course_bar, fold_bar, play_bar |

Each file's tests and styles are beside it. Three files of tests stand alone: helpers.tests has the steps that the page's tests share, whims.tests generates folds and punches, and playing_courses.tests plays dinners of several courses.

The scripts in test/ drive the built page in Chromium, through test/chromium.py. They record its sound (listen.py), hold it up on a simulated clock (keep_time.py), give it real scroll bars (hold_still.py), fill its storage (fill_storage.py) and refuse its clipboard (refuse_clipboard.py). slow/real_time.py plays the thickest napkins on the real clock, so a slow machine can fail it.

The page uses Stet's look, icons, menus, tabs, dialog, toasts, tooltips, shortcuts and extra/undo. It leaves out extra/sortable, since a course moves just one place at a time and the row is already a set of tabs. It also leaves out the `sound` module, which needs https for its audio thread. Each string is synthesized once into a buffer instead, and beats are sent a second ahead and recalled when the music changes.
