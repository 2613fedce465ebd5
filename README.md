# Fold and Punch Napkins

Fold a napkin, punch a few holes, and hear it played on a small harp. The napkin is 16 beats across and 16 strings high, so each crease mirrors your notes in time or in pitch, or trades one for the other.

- **Fold** by dragging an edge or a corner of the napkin on the plate, or with the buttons under it.
- **Punch** by clicking the cloth. The opened napkin beside it shows where the copies will fall, and plays in a loop from your first punch.
- **Shaded spots would clash.** Red stripes clash with a note that's already there, and yellow dots with another of the same punch's copies. You may punch them anyway.
- **Undo** takes back a step, and the × on a family's chip mends that punch alone.
- **Specials** are four napkins that the page folds while you watch, and **Copy link** passes yours to a friend. Press `?` for the keys.

It's written in Stet, whose pages are experimental, and it has only been tried in Chromium.

    stet run --watch                  # serves the page, and needs Node 22.15 or later
    stet prove --thorough
    stet test --thorough --scripts    # needs Chromium
    stet release                      # writes site/dist, to be served at the top of a site

## The rules that it keeps

| Rule | Proved | Only tested |
|-|-|-|
| A punch makes exactly one hole in every layer beneath it. | A punch's holes are the cells of cloth that the folds carry to that spot, each once, and no others. It's refused only if there's no cloth there, every layer has a hole already, or a diagonal crease has halved one of the cells. | That folds carry cells as real cloth would. Random foldings are compared with a pin pushed through the polygons that are drawn. |
| Unfolding puts each hole on a whole grid cell. | A crease mirrors a cell onto a cell with no rounding, and every hole is on the napkin. Folding and unfolding change no hole. | That each hole is drawn on its cell, and played on its beat and string. |
| Clash warnings consider all the copies. | A spot is listed as clashing when, and only when, one of its layers would clash with a hole that's there. | Which intervals clash, the shading of the listed spots, clashes among a punch's own copies, and the sentence that names a clash. |
| Undoing a punch leaves earlier holes intact. | Undo straight after a punch gives back the napkin as it was. Mending any punch keeps all the holes of the others, even shared ones. | Longer runs of Undo and Redo, and that the buttons act on the right punch. |

The proofs cover calls that return, so they say nothing of numbers large enough to overflow. A link that has such a number is refused, which is tested.

Gestures, keys, saving, links and the specials are only tested. So are the synthesized waves, and the notes that are sent to the speaker. No test hears what comes out of Web Audio.

## What the brief left open

- Two notes **clash** if they share a beat and are a second, a tritone or a seventh apart, in any octaves. A note that's still ringing from an earlier beat doesn't count.
- A **diagonal crease** cuts through cells. Those can't be punched while they're folded, since two layers would each get half a hole. A spot that can't be punched isn't shaded.
- A punch may go through **an older hole**. That hole then has both colors, sounds once, and stays until both punches are undone.
- The napkin takes **seven folds** at a time. There are **ten colors**, and an eleventh family reuses one.
- The browser keeps **one napkin**, which all its tabs share. A special or a fresh napkin replaces it, and Undo brings it back until the page is reloaded. A napkin from a link replaces it only once you change that one.

## The code

It's all in site/src, with each file's tests and styles beside it.

| Part | Files |
|-|-|
| The rules | grid, crease, folding, napkin, tuning, warnings, journal |
| Other plain functions | geometry, facets, pose, camera, pulling, svg, advice, recipe, synth |
| State | guest (the tune), hand (gestures), motion (animation), player, speaker |
| Views | app, plate, score, linen, shading, harp, families, specials, help and the three bars |

It uses Stet's look, icons, menus, dialog, toasts, tooltips, shortcuts and extra/undo. It leaves out the `sound` module, which needs https for its audio thread. Each string is synthesized once into a buffer instead.
