# Notes Like Magnets

A web page where sustained tones roll across a landscape of their own roughness. Two tones sound
rough when their overtones lie close without matching, so the smooth intervals are valleys, and a
voice with other overtones has other harmonies. The page synthesizes all of its sound.

It's written in Stet, whose pages are experimental. It has only been tried in Chromium.

    stet run --watch                  # serves it at http://127.0.0.1:8080
    stet prove --thorough
    stet test --thorough --scripts
    stet release                      # writes the site to site/dist

## How to play

- **Drag a bead.** It clings to its valley and lags on a climb. Let go, and it rolls downhill.
  From the keyboard, hold Shift and press the arrows.
- **Press an empty spot** to drop another, up to six. Each finger can hold one. A double click
  there drops just one, and leaves it loose.
- **Pin a bead** with its pin button or a double click. While you hold it on a hill, press Space, or
  touch its pin button with another finger.
- **Space pins the bead that's held,** whatever has the focus, unless a dialog is open. If several are held,
  that's the last taken. A bead takes the focus as it's grabbed, so its other keys reach it too, unless you
  then move the focus off the stage.
- **Piano tuning** puts the loose beads on their nearest piano keys for two seconds, so that you can hear
  them beat.
- **Reshape the voice.** Choose a preset, turn overtones down or off, stretch them all, or bend one.
  **Yours** brings back the reshaped voice that this tab had last, whether it was made by hand or came
  from a link. It's disabled until there has been one.
- **Capture the valleys,** and play them on the top row of letters, from Q to ]. Each press is a new
  note, down to 100 ms apart. If that note is still sounding, it's damped first, which takes about 25 ms.
  A held key is one note, and so is Enter held on its button. The lightest tap lasts 160 ms.
- **Keep** puts the chosen scale on a shelf, where one press chooses it again. **Copy scale link** sends
  it, and **Export** downloads it as a Scala tuning for a synthesizer.
- **Copy link** shares the beads and the voice. **Help** lists the keys for playing without a mouse.

## Piano tuning

- **A press puts every loose bead on its nearest piano key,** all at once. The keys are the multiples of
  100 cents, and a bead that's halfway goes up, as its note name does. So none moves by more than 50 cents.
- **A pinned bead stays where it is,** even between two keys. The ticket says "every bead", but SPEC.md says
  that pinned beads never move, and that comes first. Unpin a bead to have it tuned.
- **A bead that's in the hand stays there,** at the same pitch, and can still be dragged.
- **The beads then wait for two seconds,** humming, and after that roll as usual, starting slowly. Another
  press starts the two seconds again, even if it moves nothing.
- **Taking hold of a bead, moving one with the arrows, dropping one or a reload ends the wait.** Nothing else
  does. That includes trying a pinned bead, a drop on a full line, an arrow that has nowhere to go, and
  dragging or letting go of a bead that was already held.
- **A press adds and removes no bead,** and changes neither the voice nor Yours, nor any scale, nor which is
  chosen. The button is there on a full line, and is disabled on an empty one.

## Keeping, sending and exporting scales

- **A kept scale's notes, root and voice never change,** and it stays on the shelf until you remove it,
  whatever other tabs do. Only a capture changes Latest capture. Nothing in this section changes the
  tab's beads, pins, voice or Yours.
- **Keep** copies the chosen scale to the end of the shelf, and leaves the choice alone. The copy gets its
  voice's name, or its link's. If that's taken, the lowest free number from 2 follows, and the name is cut
  short to fit. If the same notes, root and voice are there already, the page says under which name.
- **Tabs share the shelf.** A change that's two seconds old outlasts a crash, and the page says if one
  can't be saved. If two tabs take one name at the same moment, the later scale on the shelf is shown with
  a number. A scale that one tab renames just as another removes it may stay.
- **The choice is the tab's own,** and lasts through reloads, links to beads, Back and Forward. The keys,
  their marks and Play it through follow it, and a held key moves to its new note or falls silent. A tab is
  on Latest capture when it's new, after it captures, and when the scale that it was playing goes.
- **A name** is one line of 1 to 40 characters, once outer spaces are trimmed, and differs from the shelf's
  others, ignoring case. A letter with its accents, or an emoji, is one character. A tab or any other
  control character is refused. Removing a scale asks first.
- **A scale's link** gives back exactly its name, notes, root and voice. Latest capture goes by its voice's
  name. Opening the link lists the scale first, in that tab alone, and chooses it. The address then goes
  back to where the tab left its beads, which is how a reload is told from opening the link again.
- **A link's scale stays** until the tab opens another link of any kind: to a scale, to beads, or damaged.
  Going Back or Forward doesn't count as opening one.
- **A damaged link offers no scale,** and the page says so. That covers a link that's cut short, a bad name,
  and notes that break a scale's limits on count, range, order or spacing. **Whether a link's notes were
  really valleys can't be known,** since anyone can edit a link, and it doesn't carry the beads.
- **Export** writes NAME.scl, with each note above From, up to and including To. Those start as the root and
  the note one stretch of the scale's own voice above it, if both have keys, and otherwise as the lowest
  and highest keys. To has to be above From, so a scale of one note can't be exported.

## The rules, and how they're kept

### Proved

The proofs cover the rules, and the page's own code that moves beads or asks for a scale to be saved.
Those about the page rest on Stet's model of one, which is experimental. **That anything really gets saved,
and comes back afterward, is only tested.** That goes for the beads, Yours, a capture and the shelf.

- **Pinned beads never move.** Settling, grabbing, dragging, letting go, hopping, dropping and piano tuning
  leave every pinned bead pinned at the same pitch, and so must any method that's added to `Board`.
  Pinning, unpinning or removing a bead changes no other bead. Toggling a pin always toggles it, and
  leaves the pitch alone.
- **Code that replaces all the beads at once keeps every pin,** whichever event runs it. It has to call
  `pinboard.set`, and `stet prove` refuses a call that might move a pin. test/moved_pins.py tries six
  such edits.
- **Restoring saved beads** gives each the color, pitch and pin that it was saved with.
- **A bead's controls act on that bead alone** when they pin it or remove it. Of the keys that it
  hears, only Enter and Space pin it, only Delete and Backspace remove it, and only arrows make it hop.
- **While a bead is held, no other bead is given a key.** That the held one is the last taken, that its
  keys do reach it, and that Space presses no button meanwhile, is only tested.
- **Grabbing a bead or letting it go moves nothing.** A drop changes no other bead, and is refused only
  if the line is full.
- **A dragged bead follows the hand.** It stays held, never passes the hand, and lags by 80 cents at most.
  It lags only on a climb, and a hand within 40 cents can't start it up a steep one.
- **Piano tuning puts each loose bead on its nearest key,** upward from halfway, and changes no pinned or
  held one. It moves none by more than 50 cents, adds and removes none, and starts the wait. Taking hold of a
  bead, hopping one with an arrow or dropping one ends the wait, unless the attempt does nothing. That the
  beads stay still during the wait, and for how long, is only tested.
- **A settling step never increases the total computed roughness,** in the current voice. A step that
  moves anything lowers it. It moves only loose beads, by a cent at most. If it moves nothing, no
  loose bead could get smoother by moving a cent.
- **The total is the sum over each pair of beads,** counted once, of the roughness of their interval.
- **The landscape agrees with the total.** Its height is the sum over the other beads, on the line
  and for 100 cents past each end. When one bead moves, the total changes by just the difference in
  the height of that bead's landscape.
- **A captured scale lists distinct valleys in rising order.** It has 1 to 12 of them, each at least
  25 cents above the last. A valley is left out only for others that are at least as deep: one that's
  nearer than 25 cents, or twelve that take all the keys. A capture is refused exactly when there's
  no valley.
- **A capture is made from the current landscape and voice.** Its root is the lowest bead that shapes
  that landscape.
- **A preset can't wipe your voice.** While a reshaped voice is in use, it's the one that Yours holds,
  and choosing a preset leaves Yours as it was. That the button brings it back is only tested.
- **Each note has one key,** with its own letter and its own place on the keyboard. The keys that are down
  play just their own notes, and a press that plays a note never runs a shortcut. Which keys are down,
  which scale they play and the sound itself are only tested.
- **Keeping and renaming change no kept scale's notes, root, voice or place.** Keep can add only the scale
  that it's given, and never over another. That it goes last on the shelf is only tested, and so is what
  happens when two tabs act at once.
- **The shelf lists each saved scale once, with its notes, root and voice,** and no two of its names are
  alike, ignoring case. That each shows the right name, in the right order, is only tested.
- **A scale is removed only after a yes.** That it's the one that the question named is only tested.
- **The page gives up a chosen scale by itself only** once it has removed that scale, or the library has said
  that it's gone. That the library is right, and that Back and Forward bring the choice along, is only tested.
- **A scale's link reads back as exactly its name, notes, root and voice.** That's proved of the text
  after the `?`, whenever writing and reading it end without a panic. Whatever any link offers has 1 to
  12 notes on the line, each at least 25 cents above the last. That the button copies the chosen scale,
  and that the tab then plays it, is only tested.
- **An export starts from the root and its voice's octave** if both have keys, and otherwise from the
  lowest and highest. It's refused exactly when From and To aren't two keys in rising order. Its steps
  are the notes above From, up to To, in cents above From. Writing them as lines is only tested.
- **On a phone, the valleys' labels are at least 80 cents apart,** and 40 from the line's ends. That this
  is room enough on a screen is only tested, from 320 pixels wide.
- **The spots that the arcs' labels are given don't overlap** each other, or anything that they're told to
  avoid. Measuring the caption and the labels is only tested, and so is that a label gets a spot if there's room.

### Checked by the compiler

These hold for the whole page, including code that's added later, except in the files that are named
under "Where those stop".

- **Only a capture replaces Latest capture.** Only the capture button and its shortcut can capture, and no
  other code can write where that scale is stored.
- **Only state/library.stet can write where the kept scales are stored.** Other code can't open the shelf's
  records, write the browser's files or reach its database. It can only ask the library to keep, rename or
  remove a scale, and can't call a function that's added there. test/lost_scales.py tries five edits that
  would have Export remove a scale without asking.
- **Only the Voice panel can ask for another voice** while the page is open.
- **Only a bead's own controls can ask the board to unpin it or remove it,** and only a drag or a
  bead's own keys can ask it to pull or place one. Only the Piano tuning button can ask it to tune them.
- **Piano tuning can't ask for another voice, save a scale or choose one.** Only a grab, an arrow, a
  drop or the two seconds' end can ask for its wait to end.

### Where those stop

- The file that holds a thing can still change it unchecked, so read any change to these files in state/:
  pinboard.stet for the beads, piano.stet for the wait, timbre.stet for the voice and Yours, choice.stet for
  the choice of scale, and latest.stet for Latest capture. A function that's added to timbre.stet could wipe
  Yours, and Piano tuning could call it.
- The same goes for the shelf, in state/library.stet. A task that's added there, or a change to its `write`
  or `remove`, isn't checked.
- The check on pins starts once the page has opened. It doesn't say which beads the page opens
  with, so code that saved the wrong beads before a reload, or sent the tab to another address, would
  get past it.
- No claim says which event on a bead or a button runs its handler, that C is the capture's shortcut,
  or what a view draws.
- The claims take the roughness of an interval, the depth of a valley and what makes a name as the
  code works them out.

### Only tested

- The roughness formula, which is compared with figures that were worked out separately, and a
  valley's depth, which is compared with a model that floods it.
- That each control changes just the pins that it should, and that a capture gives the keys the
  valleys that are labeled. sessions.tests plays sessions against a model of both.
- That the meter shows the total, that released beads go on rolling until they rest, that those which
  are locked together slide as one, and that the arrows hop to the next valley.
- That tuned beads hum and stay still for two seconds from the latest press, and then start slowly. That a
  reload or Shift and an arrow ends the wait, and that the keyboard and a second finger can press the button.
- That the hand goes just as far as the pointer, wherever the bead was caught, that Shift and the
  arrows drag as a pointer does, that a slow double click still pins, and that one on an empty spot
  drops one loose bead.
- That each press of a note gives one attack, without a click. attacks.tests plays the keys through the
  synthesizer, and slow/repeats.py listens to the built page.
- That each capture that isn't saved says so, once. unsaved.tests compares the notice with what's in storage.
- That there's always a strip to swipe. test/swipes.py swipes three screens, and works it out for 132 sizes,
  from 320 by 300, at every scroll.
- That Back and Forward keep the choice of scale. test/choice_against_model.py plays Chromium's history against a model.
- That a second finger pins a held bead where it is, and that no press of a pin button counts twice.
- That each held bead has one pointer on it, and that a pointer only holds a key that exists. Both
  are checked after every event in the page tests.
- That keeping, choosing, renaming, removing, sending, exporting and opening a scale's link do what the
  rules say in each tab, and leave the beads and Yours alone. shelves.tests plays two tabs against a model.
- That changes to the shelf outlast a crash, in test/crash.py, and that two tabs can make them at the same
  moment, in test/two_tabs.py. test/sending.py downloads a tuning, which no synthesizer has been given.
- Which names are refused and how they're numbered, that a link that's cut short is damaged, and that
  typing a name plays nothing.
- That the keys show the chosen scale, and that none stays down once it's let go.
- That a reload changes no bead and no voice, after any step, and that links and other tabs are kept
  apart from that. test/back_keeps_work.py tries Back in Chromium.
- Which key runs which shortcut. test/layouts.py tries the letter rows of five keyboards in Chromium.
- That Tab reaches each overtone's bend, and each tip.
- That all twelve keys are drawn and go down when they're pressed, and that the scale is read back
  after a reload and in another tab. test/crash.py kills Chromium, and finds the scale afterward.
- The sound. Tests analyze the synthesizer's samples, and test/real_sound.py checks the spectrum of
  the built page in Chromium. Nobody has listened to it.
- The drawings, the figures, the gestures and the links, which page tests try and read back.

## What the brief left open

- **Roughness** is Sethares's fit to Plomp and Levelt's data, with each pair of partials weighted by
  the quieter one. Each interval is measured upward from middle C, wherever it's played. Otherwise
  higher would always be smoother, and loose beads would creep up the line.
- **The landscape** is the one felt by the loose bead that was touched last. If that has been pinned
  or removed, it's the one that a new bead would feel. A capture takes the valleys that are labeled.
- **A pin fixes a bead's pitch.** On the screen it still rides up and down as the ground changes.
- **Broad, shallow dips count as valleys,** since a bead can rest in one.
- **A valley may be at an end of the line.** What's a valley, and how deep it is, is judged as though
  the ground went on for 100 cents past each end. Only pitches on the line count, so a slope that runs
  off it is no valley. Labels and hops follow this, and a label is always wholly on the stage.
- **On a screen that's under 500 pixels high,** the page leaves a strip to the right of the stage, where a swipe
  scrolls. On a taller one, there's always room for that above or below the stage.
- **Labels can always be read.** A key's beam stops above them, and on a phone close ones move apart.
- **An arc's label** sits at its top, or else slides down it until it's clear of the other labels, the heading,
  the hint, the meter and the beads. If none of the arc is clear, it takes the nearest spot that is. It's left
  out only if the stage, above the valleys' labels, has no free spot left that would hold "0000¢".
- **A scale keeps the voice that it was captured in,** unless you ask the keys to use the current one.
  Latest capture is shared by the browser's tabs.
- **A reload brings back that tab's beads, pins and voice,** and Yours. They're saved at every change,
  for that tab alone, and the page says if they can't be. A bead that was held comes back loose, and
  the landscape is that of the last loose bead in the tray. A new tab starts with the opening scene.
- **Opening a link to beads shows its beads and voice,** in place of the tab's. Once they've changed, the
  address ends in `#changed`, which is how a reload is told from opening the same link again.
- **A capture outlasts a crash** once it's two seconds old, and is back a moment after the page opens.
  A scale that an earlier version saved is used until the next capture.
- **A scale that can't be saved** can still be played until the next reload. Each such capture says so,
  in a notice that stays until it's dismissed or there's another capture. A change to the shelf that couldn't be saved is tried again with the next one.
- **The keys go by their place** on the keyboard, and are labeled as on a US one. A note key always
  plays its note. Outside that row, each of the four shortcuts works by its letter, and also by its
  place on a US keyboard. If those mean different shortcuts, the letter wins.
- **Sound** starts at the first touch, stops while the tab is hidden, and needs https or localhost.

## Known limits

- Rounding can make a valley on a flat hilltop, such as 588 in `?beads=p0_p1179&voice=flute`.
- Export can save no file, and say nothing, for a name of very many bytes, such as 32 flags.
- If the browser hasn't kept the earlier page, Back from a link to beads doesn't bring back the earlier work.
- A damaged link to beads falls back on the opening beads or voice, and says nothing.

## The code

| In site/src | |
|-|-|
| rules/ | Pitches, voices, roughness, beads, valleys, scales and the shelf, as plain functions with their claims |
| sound/ | The synthesizer, which runs on the audio thread, and the port that reaches it |
| state/ | The page's vars, and the tasks that move them on in time |
| views/ | What's drawn, with its handlers, styles and page tests |

The scripts in test/ try what a page test can't, such as a crash or another keyboard. The one in
slow/ keeps real time, so run it by itself, as its first lines say. The page measures its stage, so all
page tests need Chromium.

The page uses Stet's look, icons, dialog, toasts, tooltips and shortcuts. The scale's keys don't go
through the shortcuts, which don't report a key's release. It leaves out extra/gestures, which merges
all fingers into one pan or zoom where here each holds its own bead, and extra/undo, since an undo
would move pinned beads. The shelf is a row of buttons in a fixed order, with no columns, so it isn't
an extra/data_table. From and To are plain selects, since widgets/range_slider steps through numbers and
not named keys, and those options need none of the markup that widgets/menus is for. The arcs' labels
don't use widgets/floating, which keeps one popup in the window, where these have to avoid each other.
