# Notes Like Magnets

A web page where sustained tones roll across a landscape of their own roughness. Two tones sound
rough when their overtones lie close without matching, so the smooth intervals are valleys, and a
voice with other overtones has other harmonies. The page synthesizes all of its sound.

It's written in Stet, whose pages are experimental. It has only been tried in Chromium.

    stet run --watch                  # serves it at http://127.0.0.1:8080
    stet prove --thorough
    stet test --thorough --scripts
    stet release                      # writes the site to site/dist

## How to play

- **Drag a bead.** It clings to its valley and lags on a climb. Let go, and it rolls downhill.
- **Press an empty spot** to drop another, up to six. Each finger can hold one.
- **Pin a bead** with its pin button or a double click, or with Space while you hold it on a hill.
- **Reshape the voice.** Choose a preset, turn overtones down or off, stretch them all, or bend one.
- **Capture the valleys,** and play them on the top row of letters, from Q to ].
- **Copy link** shares the beads and the voice. **Help** lists the keys for playing without a mouse.

## The rules, and how they're kept

### Proved

- **Pinned beads never move.** Settling, dragging, hopping and dropping leave every pinned bead
  pinned at the same pitch. Pinning or removing a bead changes no other bead's pitch, and pinning
  doesn't change its own. One that's pinned can still be unpinned or removed.
- **A settling step never increases the total computed roughness.** A step that moves anything
  lowers it. It moves only loose beads, by a cent at most. If it moves nothing, no loose bead could
  get smoother by moving a cent.
- **The landscape agrees with the total.** When one bead moves, the total changes by just the
  difference in the height of that bead's landscape.
- **A captured scale lists distinct valleys in rising order.** It has 1 to 12 of them, each at least
  25 cents above the last. A valley is left out only if the keys have run out, or if one that's
  nearer than 25 cents was taken. A capture is refused exactly when there's no valley.
- **A dragged bead** ends each pull between where it was and the hand, and within 80 cents of the
  hand.

### Checked by the compiler

- **The scale stays unchanged until another is captured.** It lives in the browser's storage, and
  no code but the capture can write there.

### Only tested

- The roughness formula, which is compared with figures that were worked out separately, and that
  the total counts each pair of beads once.
- That the deepest valleys get the keys, and that beads which are locked together slide as one.
- That each key plays its own valley, and that the scale outlasts other changes and a reload.
- The sound. Tests analyze the synthesizer's samples, and test/real_sound.py checks the spectrum of
  the built page in Chromium. Nobody has listened to it.
- The drawings, the figures, the gestures and the links, which page tests try and read back.

## What the brief left open

- **Roughness** is Sethares's fit to Plomp and Levelt's data, with each pair of partials weighted by
  the quieter one. Each interval is measured upward from middle C, wherever it's played. Otherwise
  higher would always be smoother, and loose beads would creep up the line.
- **The landscape** is the one felt by the loose bead that was touched last. If that has been pinned
  or removed, it's the one that a new bead would feel. A capture takes the valleys that are labeled.
- **A pin fixes a bead's pitch.** On the screen it still rides up and down as the ground changes.
- **Broad, shallow dips count as valleys,** since a bead can rest in one. The ends of the line don't.
- **A scale keeps the voice that it was captured in,** unless you ask the keys to use the current one.
  It's shared by the browser's tabs. The beads and the voice start afresh at a reload, or from the
  link if the address is one.
- **The keys go by their place** on the keyboard, and are labeled as on a US one.
- **Sound** starts at the first touch, stops while the tab is hidden, and needs https or localhost.

## The code

| In site/src | |
|-|-|
| rules/ | Pitches, voices, roughness, beads, valleys and scales, as plain functions with their claims |
| sound/ | The synthesizer, which runs on the audio thread, and the port that reaches it |
| state/ | The page's vars, and the tasks that move them on in time |
| views/ | What's drawn, with its handlers, styles and page tests |

The page uses Stet's look, icons, dialog, toasts, tooltips and shortcuts. The scale's keys don't go
through the shortcuts, which don't report a key's release. It leaves out extra/gestures, which merges
all fingers into one pan or zoom where here each holds its own bead, and extra/undo, since an undo
would move pinned beads.
