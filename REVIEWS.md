# Reviews

## 2027-01-09, at 302004f

I read the code, and tried the built page in Chromium, by mouse, keyboard and simulated touch.

- **Piano tuning:** the ticket's pitches and meter readings, a second press, a grab, a reload and other
  controls during the wait, and a bead held by a finger or by Shift. I found no bug in it.
- **Doing things twice:** double clicks on Remove and Drop a bead, held Delete and Enter, and a dialog
  that opens while a note or a bead is held. In 900 random steps, no pin moved and nothing panicked.
- **Saved work:** reloads, Back and Forward, a second tab, full storage, damaged links, odd names, and the
  site served from a folder.
- **The proofs:** nine harmful edits to a copy. `stet prove` refused both that delete the shelf's database,
  and a Remove button that takes the wrong bead. It passed the six that are under question 5.

I didn't listen to the sound, try a real phone or another browser, or run the gate.

### Bugs, worst first

1. **Back drops the choice of a scale that was just kept.**
   - **Input:** in a new browser, open `/`. In the same tab, open
     `?scale=Fifth&notes=0_702&root=0&timbre=gong&v=1`. Press Keep, choose the kept Fifth, wait three
     seconds, and press the browser's Back.
   - **Right answer:** the kept Fifth is still chosen, and the keys play 0 and 702. README.md says that a tab
     goes to Latest capture only when it's new, after it captures, or when its scale goes.
   - **What it did:** Fifth is still on the shelf, but nothing is chosen, the keys are empty, and Q plays
     nothing. A reload doesn't bring the choice back. That happened three times out of three. If there's a
     Latest capture, the keys play that instead, and the page says nothing.
   - **Also with links to beads:** open `?beads=p0&voice=strings`, capture and keep. Open
     `?beads=p0&voice=gong`, capture, keep, choose Gong, and go Back. Latest capture is chosen, and then a
     reload changes the choice to Gong.
   - The choice does last if the scale was kept before the first page was left, or if the browser loads
     that page anew.

2. **Export gives no file for some names that the page accepts.** This is minor, since few names are so long.
   - **Input:** rename a kept scale to 32 flags (🇮🇩), which is 32 characters and 256 bytes. Choose it, and
     press Export and Download. A link's scale that's named स्त्री 20 times over does the same.
   - **Right answer:** a Scala file, or else a word on why not. README.md allows 40 characters, counts an
     emoji as one, and refuses an export only for its notes.
   - **What it did:** the dialog closed as usual, no file was saved, and the page said nothing. With 30 flags
     it works. This was headless Chromium on Linux.

### For the owner to decide

1. **Should Piano tuning say when it leaves pinned beads alone?** At `?beads=p0_p386_p702`, a press changes
   nothing and says nothing, so a pinned chord seems to sound just the same on a piano. At `?beads=p350_736`
   it gives 350 and 700, which no piano can play. The ticket says "every bead", and SPEC.md says that pinned
   beads never move. README.md and Help both give the exception.
2. **Should Back undo a link to beads?** Open `/`, pin Amber, press Bell, open `?beads=p100`, and go Back. If
   the browser kept the first page, the work is there. If not, as with Chromium's back-forward cache turned
   off, the opening scene shows, and the pins are gone for good.
3. **Should a damaged link to beads say so,** as a scale's link does? `?beads=p0_p9999&voice=bell` replaces
   the tab's beads with the opening ones, and a link that's cut short in a reshaped voice opens in Strings.
   Neither says anything.
4. **Do the arcs' labels need to be readable?** At `?beads=p0_386_702_1200_1586_200`, the hint covers one at
   1280 by 720, and two at 1024 by 600. With six beads on a phone, they can also cover each other.
5. **Should the proofs refuse these edits?** Each passes `stet prove`. The page does none of them today.
   - Piano tuning calls a new function in state/timbre.stet, which resets the voice and wipes Yours.
   - Piano tuning calls a new function in state/choice.stet, which chooses Latest capture.
   - A capture saves no scale, and so erases Latest capture.
   - Keep saves nothing once the shelf has two scales, but says that it did.
   - Keep puts the scale first on the shelf.
   - The shelf lists each scale under a name that was never given to it.

## 2027-01-09, at 1954fc0

I read the code, and tried the built page in Chromium where the review above didn't. The code hasn't
changed since then, so its bugs and questions still stand.

- **The sound,** measured at the page's output: each preset's overtones, repeated notes, a held key whose
  scale changes, Mute, a hidden tab, Back, and the browser's rule against autoplay.
- **The proved rules,** against a separate model with no rounding, in 80 random scenes with extreme voices.
  No pin moved, and the meter was right and never rose. One capture was wrong, as in bug 4.
- **Other ways in:** a finger with a keyboard, a pen, Tab alone, a drag that leaves the window, and the
  valleys' labels in 45 scenes on ten sizes of screen.
- **Saved work:** storage that's blocked, or cleared while the page is open, a crash after two tabs capture,
  Back after another tab changes the shelf, Copy link, exports, and a shelf of 484 scales.

Touch was simulated. I didn't listen to the sound, try a real phone or another browser, or run the gate.

### Bugs, worst first

1. **While a finger holds a bead, Space doesn't pin it, and can undo another pin or replace Latest capture.**
   This needs a touch screen and a keyboard, as on many laptops and tablets.
   - **Input:** open `?beads=p0_p450_702&voice=strings`, and tap Amber once. Drag Sky a little to the left
     with a finger, and press Space while holding it.
   - **Right answer:** Sky is pinned on the hill, and Amber stays pinned at 450. README.md and Help both say
     to hold a bead there and press Space. That works with a mouse or a pen.
   - **What it did:** Amber lost its pin and rolled to 435. Sky wasn't pinned, and rolled back to 702.
   - **Also:** open `?beads=p0_386_702&voice=strings`, and tap Capture the valleys. Drag Amber a little with
     a finger, and press Space. Latest capture was replaced by another scale, so one that wasn't kept is
     lost. If nothing has been tapped yet, Space pins nothing.

2. **Quick repeats of one note aren't played.**
   - **Input:** capture any scale, and turn off Beads hum. Tap Q ten times, 150 ms apart, holding it for
     50 ms each time. That's sixteenth notes at 100 beats a minute.
   - **Right answer:** ten notes. SPEC.md says that the scale is played from the keyboard, and README.md says
     that no key stays down once it's let go.
   - **What it did:** it played one long note, whose level fell smoothly with no dip or new attack at the
     later taps. Taps that are 200 ms apart each sound. Clicking a key on the screen does the same, at 140 ms.

3. **Once the notice of a failed save is dismissed, later captures are lost with no warning.**
   - **Input:** in a new browser, block the site's data, or fill its storage. Capture, and dismiss "Your
     changes couldn't be saved on this device." Press Bell, capture again, and reload.
   - **Right answer:** another notice at the second capture. README.md says of a scale that can't be saved
     that "the page says that it wasn't saved".
   - **What it did:** it showed "12 notes from Bell" and no notice. After the reload there was no scale.

4. **A capture can take the top of a hill as a valley.** This is minor, since it's rare.
   - **Input:** open `?beads=p0_p1179&voice=flute`, and capture.
   - **Right answer:** 0, 477, 702 and 1179. SPEC.md says that a scale lists valleys. By README.md's formula,
     the ground rises all the way from 477 to 589, and falls from 590 to 702.
   - **What it did:** it also labeled 588¢, on that summit, and gave it the key E. A loose bead rests there
     too. With Amber at 1180, there's no such note.

### For the owner to decide

1. **Should a phone on its side be able to scroll past the stage?** At 800 by 304, 844 by 340 or 667 by 331,
   one swipe on the title leaves the stage filling the screen. Swipes then drop beads, even 5 pixels from the
   screen's edge. Only one at the very edge scrolled on to the tray, the voice and the keys.
2. **Should tabbing past a bead change what's captured?** At `?beads=p0_386_702&voice=strings`, click Amber,
   and Tab to Capture the valleys. By then the landscape is Sky's, with other valleys. Pressing C avoids it.
3. **Should the button say Mute before there's any sound?** If the first touch on a phone is a scroll, the
   browser keeps the page silent, but Turn sound on changes to Mute. A first drag is silent too, until the
   finger lifts.
