# Notes Like Magnets

This web page lets you hear and feel why some notes go together. Two tones sound rough when their
overtones lie close without matching. The page draws that roughness as a landscape, and each tone as a
humming bead that rolls into its smooth valleys. A voice with other overtones has other valleys, which
you can capture as a scale and play. The page synthesizes all of its sound.

## Run it

It's written in Stet, whose pages are experimental, and it has only been tried in Chromium, which its
tests need too.

    stet run --watch                  # serves it at http://127.0.0.1:8080
    stet prove --thorough             # proves the claims
    stet test --thorough --scripts    # runs the tests
    stet release                      # writes the site to site/dist

## An example

Pitches are counted in **cents** above middle C. A cent is a hundredth of a piano's semitone, so an
octave is 1200. The **root** is the lowest bead that shapes the landscape. Valleys and keys are named by
their distance from it, as a ratio such as 3:2 or else in cents.

1. Open the page. Its stage shows two beads on the landscape. Pearl is pinned at 0, and is the root.
   Amber rolls to 702, which is the valley 3:2.
2. Drag Amber left until it's above E4 on the ruler, and let go. It rolls to 386, which is the valley
   5:4, and the tray of beads calls it "E4 −14".
3. Press **Capture the valleys**. The page says "12 notes from Strings", and plays them through.
4. Hold Q, R and U. They play 0, 386 and 702, which is a pure major chord.

**Help** lists the other controls, and the keys for playing without a mouse.

## The rules, and how each is checked

*Proved* marks what `stet prove` shows for every input. *Enforced* marks what the compiler checks of the
whole page, including code that's added later, apart from the files under "Where the proofs stop".
**Whatever has neither mark is only tested,** mostly by tests that play the page and read it back. That
includes all of the drawing, the sound and the saving.

### Beads

- **Pinned beads never move.** A pin fixes the pitch, so the bead still rides up and down with the
  ground.
  - *Proved:* Settling, grabbing, dragging, letting go, hopping, dropping and piano tuning keep every
    pin. So must any new method of `Board`, and any code that replaces all the beads. test/moved_pins.py
    tries six edits that wouldn't.
- **A bead's pin button, a double click, Enter or Space toggles its pin.** No press counts twice, and
  the double click may be a slow one. A second finger on the button pins a held bead where it is.
  sessions.tests checks each control against a model.
  - *Proved:* A toggle always toggles, and keeps the pitch. Pinning or removing a bead changes no other,
    and its controls act on it alone. Of its keys, only Enter and Space pin it, only Delete and
    Backspace remove it, and only arrows make it hop.
  - *Enforced:* Only a bead's own controls can unpin or remove it.
- **Pressing an empty spot drops a bead,** up to six. A double click there drops one, and leaves it
  loose.
  - *Proved:* A drop changes no other bead, and is refused only if the line is full.
- **A dragged bead follows the hand,** which goes just as far as the pointer. Each finger can hold a
  bead, and each held bead has one holder. Shift and the arrows drag too, and the arrows alone hop to
  the next valley.
  - *Proved:* Grabbing and letting go move nothing. The bead stays held, never passes the hand, and lags
    only on a climb, by 80 cents at most. A hand within 40 cents can't start it up a steep one.
  - *Enforced:* Only a drag or a bead's own keys can pull or place it.
- **Space pins the last taken of the held beads,** and presses no button, whatever has the focus, unless
  a dialog is open. A grabbed bead takes the focus, and gets its other keys until that leaves the stage.
  - *Proved:* While a bead is held, no other is given a key.
- **A settling step never increases the total computed roughness.** Loose beads roll until they rest,
  those that are locked together slide as one, and the meter shows the total.
  - *Proved:* The total counts each pair of beads once, in the current voice. A step moves only loose
    beads, by a cent at most, and lowers the total if it moves any. If it moves none, none could get
    smoother by moving a cent.
- **Piano tuning puts each loose bead on its nearest piano key,** all at once. The keys are the
  multiples of 100 cents, and halfway goes up. A pinned bead stays even between two keys, and a held one
  stays in the hand. The button changes no voice, scale or choice. It's there on a full line, and
  disabled on an empty one.
  - *Proved:* It does just that to the beads, so it moves none by more than 50 cents, and adds and
    removes none.
  - *Enforced:* Only its button can tune them, and that can't ask for a voice, save a scale or choose
    one.
- **The tuned beads wait for two seconds,** humming, and then roll, slowly at first. Every press starts
  the wait again. Taking hold of a bead, moving one with the arrows, dropping one or a reload ends it.
  Nothing else does, such as an attempt that does nothing, or dragging or letting go of a bead that was
  already held.
  - *Proved:* A press starts the wait, and a grab, a hop or a drop ends it unless it does nothing.
  - *Enforced:* Only a grab, an arrow, a drop or the two seconds' end can ask to end it.

### The landscape and the voice

- **Roughness** is Sethares's fit to Plomp and Levelt's data, with each pair of partials weighted by the
  quieter one. Each interval is measured upward from middle C, or else loose beads would creep up the
  line. Tests compare it with figures that were worked out separately.
- **The landscape is the one felt by the loose bead that was touched last.** If that has been pinned or
  removed, it's the one that a new bead would feel.
  - *Proved:* Its height is the sum over the other beads, on the line and for 100 cents past each end.
    When one bead moves, the total changes by just as much as that bead's height.
- **Broad, shallow dips count as valleys,** since a bead can rest in one, and a valley may be at an end
  of the line. The ground is taken to go on for 100 cents past each end, but a slope that runs off the
  line is no valley. Labels and hops follow this. Tests compare the depths with a model that floods
  them.
- **A voice is a preset whose overtones can be turned down or off, stretched or bent.** **Yours** brings
  back the tab's last reshaped voice, made by hand or from a link, and is disabled until there has been
  one.
  - *Proved:* While a reshaped voice is in use Yours holds it, and a preset leaves Yours as it was.
  - *Enforced:* Only the Voice panel can ask for another voice while the page is open.

### Capturing and playing

- **A captured scale lists distinct valleys in rising order,** and they're the ones that are labeled.
  - *Proved:* It's made from the current landscape, root and voice. It has 1 to 12 notes, each at least
    25 cents above the last. A valley gives way only to others that are at least as deep: one that's
    nearer than 25 cents, or twelve that take all the keys. A capture is refused exactly when there's no
    valley.
- **Only a capture replaces Latest capture,** which the browser's tabs share. A scale that an earlier
  version saved is used until then.
  - *Enforced:* Only the button and its shortcut can capture, and no other code can write where it's
    stored.
- **The row from Q to ] plays the chosen scale,** in that scale's voice unless you ask for the current
  one. The keys go by their place, and are labeled as on a US keyboard. Outside that row, each of the
  four shortcuts works by its letter and by its US place, and the letter wins. test/layouts.py tries
  five keyboards.
  - *Proved:* Each note has one key, with its own letter and place. Keys that are down play just their
    own notes, and a press that plays a note never runs a shortcut.
- **Each press is one new note,** down to 100 ms apart. A note that's still sounding is damped first, in
  about 25 ms, without a click. A held key is one note, as is Enter held on its button, and none stays
  down once it's let go. The lightest tap lasts 160 ms. attacks.tests and slow/repeats.py count the
  attacks.
- **Sound** starts at the first touch, stops while the tab is hidden, and needs https or localhost.
  test/real_sound.py checks its spectrum, but nobody has listened to it.

### Keeping, sending and exporting scales

Nothing here changes the tab's beads, pins, voice or Yours. shelves.tests plays two tabs against a
model.

- **Keep copies the chosen scale to the end of the shelf,** and leaves the choice alone. The copy gets
  its voice's name, or its link's. If that's taken, the lowest free number from 2 follows, and the name
  is cut to fit. If the same notes, root and voice are there already, the page says under which name.
  - *Proved:* Keep can add only the scale that it's given, and never over another.
- **A kept scale's notes, root and voice never change,** and it stays until you remove it, whatever
  other tabs do. Removing asks first.
  - *Proved:* Keeping and renaming change no kept scale's notes, root, voice or place. The shelf lists
    each saved scale once, with its notes, root and voice. A scale is removed only after a yes.
  - *Enforced:* Only state/library.stet can write where the shelf is stored, and other code can only ask
    it to keep, rename or remove. test/lost_scales.py tries five edits that would get around that.
- **A name is one line of 1 to 40 characters,** once outer spaces are trimmed, with no tab or other
  control character. A letter with its accents, or an emoji, counts as one. It has to differ from the
  shelf's others, ignoring case. Typing a name plays nothing.
  - *Proved:* No two names on the shelf are alike, ignoring case.
- **Tabs share the shelf.** If two take one name at the same moment, the later scale is shown with a
  number. A scale that one renames just as another removes it may stay. test/two_tabs.py has two act at
  once.
- **The choice of scale is the tab's own,** and lasts through reloads, links to beads, Back and Forward.
  The keys, their marks and Play it through follow it, and a held key moves to its new note or falls
  silent. A tab is on Latest capture when it's new, after it captures, and when its scale goes.
  test/choice_against_model.py wanders through a real history.
  - *Proved:* The page gives up its choice of a kept scale by itself only once it has removed that
    scale, or the library has said that it's gone.
- **Copy scale link sends the chosen scale,** and Latest capture goes by its voice's name. Opening the
  link lists the scale first, in that tab alone, and chooses it. It stays until the tab opens another
  link of any kind, even a damaged one. Back and Forward don't count as opening one.
  - *Proved:* The text after the `?` reads back as exactly the name, notes, root and voice, whenever
    writing and reading it end without a panic.
- **A damaged scale link offers no scale,** and the page says so. That covers one that's cut short, a
  bad name, and notes that break a scale's limits. Whether its notes were ever valleys can't be known.
  - *Proved:* Whatever a link offers has 1 to 12 notes on the line, each at least 25 cents above the
    last.
- **Export downloads NAME.scl,** a Scala tuning of the notes above From, up to and including To. Those
  start as the root and its octave, as the scale's own voice stretches that, if both have keys.
  Otherwise they start as the lowest and highest keys. test/sending.py downloads one, but no synthesizer
  has been given it.
  - *Proved:* From and To start that way, and the steps are those notes, in cents above From. An export
    is refused exactly when From and To aren't two keys in rising order, so a scale of one note can't be
    exported.

### Reloads, links to beads and saving

- **A reload brings back the tab's own beads, pins, voice and Yours.** They're saved at every change,
  and the page says if they can't be. A held bead comes back loose, and the landscape is that of the
  last loose bead in the tray. A new tab starts with the opening scene. test/back_keeps_work.py tries
  Back too.
  - *Proved:* Restoring gives each bead the color, pitch and pin that it was saved with.
- **Copy link shares the beads and the voice,** and opening that link shows them in place of the tab's.
- **The address tells a reload from opening a link again.** It ends in `#changed` once a link's beads or
  voice have changed. After a scale's link, it goes back to where the tab left its beads.
- **A capture or a change to the shelf outlasts a crash** once it's two seconds old, and is back a
  moment after the page opens. test/crash.py kills Chromium to see that.
- **A scale that can't be saved can be played until the next reload.** Each such capture says so once,
  in a notice that stays until it's dismissed or there's another capture. The page also says if a change
  to the shelf can't be saved, and tries it again with the next.

### The screen

- **A valley's label can always be read,** from 320 pixels wide. It's wholly on the stage, a key's beam
  stops above it, and on a phone close ones move apart.
  - *Proved:* On a phone, they're placed at least 80 cents apart, and 40 from the line's ends.
- **An arc's label sits at its top,** or slides down it until it's clear of the other labels, the
  heading, the hint, the meter and the beads. If none of the arc is clear, it takes the nearest spot
  that is. It's left out only if the stage, above the valleys' labels, has no free spot that would hold
  "0000¢".
  - *Proved:* The spots that are given overlap neither each other nor anything that they're told to
    avoid.
- **There's always a strip where a swipe scrolls.** It's to the right of the stage on a screen under 500
  pixels high, and otherwise above or below it. test/swipes.py works that out for 132 sizes, from 320 by
  300.
- **Tab reaches each overtone's bend, each tip and Piano tuning,** which a second finger can press too.

## Where the proofs stop

- Those about the page rest on Stet's model of one, which is experimental.
- The file that holds a thing can still change it unchecked. So read any change to these files in
  state/: pinboard.stet for the beads, piano.stet for the wait, timbre.stet for the voice and Yours,
  choice.stet for the choice, latest.stet for Latest capture, and library.stet for the shelf. A function
  that's added to timbre.stet could wipe Yours, and Piano tuning could call it.
- The check on pins starts once the page has opened, so code that saved the wrong beads before a reload,
  or sent the tab to another address, would get past it.
- No claim says which event runs a handler, that C is the capture's shortcut, or what a view draws.
- The claims take the roughness of an interval, the depth of a valley and what makes a name as the code
  works them out.

## Known limits

- Rounding can make a valley on a flat hilltop, such as 588 in `?beads=p0_p1179&voice=flute`.
- Export can save no file, and say nothing, for a name of very many bytes, such as 32 flags.
- If the browser hasn't kept the earlier page, Back from a link to beads doesn't bring back the earlier
  work.
- A damaged link to beads falls back on the opening beads or voice, and says nothing.

## The code

| Folder | What it holds |
|-|-|
| site/src/rules | Pitches, voices, roughness, beads, valleys, scales and the shelf, as plain functions with their claims |
| site/src/sound | The synthesizer, which runs on the audio thread, and the port that reaches it |
| site/src/state | The page's vars, and the tasks that move them on in time |
| site/src/views | What's drawn, with its handlers, styles and page tests |
| test | Scripts that try what a page test can't, such as a crash or another keyboard |
| slow | A script that keeps real time, and so is run by itself, as its first lines say |

The page uses Stet's look, icons, dialog, toasts, tooltips and shortcuts, and leaves out these parts.

- The scale's keys don't use the shortcuts, which don't report a key's release.
- extra/gestures merges all fingers into one pan or zoom, where here each holds its own bead.
- extra/undo would move pinned beads.
- extra/data_table has columns, and the shelf is a row of buttons in a fixed order.
- widgets/range_slider steps through numbers and widgets/menus is for markup, so From and To are plain
  selects.
- widgets/floating keeps one popup in the window, where the arcs' labels have to avoid each other.
