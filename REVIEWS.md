# Reviews

## 2027-01-09, at 302004f

I read the code, and tried the built page in Chromium, by mouse, keyboard and simulated touch.

- **Piano tuning:** the ticket's pitches and meter readings, a second press, a grab, a reload and other
  controls during the wait, and a bead held by a finger or by Shift. I found no bug in it.
- **Doing things twice:** double clicks on Remove and Drop a bead, held Delete and Enter, and a dialog
  that opens while a note or a bead is held. In 900 random steps, no pin moved and nothing panicked.
- **Saved work:** reloads, Back and Forward, a second tab, full storage, damaged links, odd names, and the
  site served from a folder.
- **The proofs:** nine harmful edits to a copy. `stet prove` refused both that delete the shelf's database,
  and a Remove button that takes the wrong bead. It passed the six that are under question 5.

I didn't listen to the sound, try a real phone or another browser, or run the gate.

### Bugs, worst first

1. **Back drops the choice of a scale that was just kept.**
   - **Input:** in a new browser, open `/`. In the same tab, open
     `?scale=Fifth&notes=0_702&root=0&timbre=gong&v=1`. Press Keep, choose the kept Fifth, wait three
     seconds, and press the browser's Back.
   - **Right answer:** the kept Fifth is still chosen, and the keys play 0 and 702. README.md says that a tab
     goes to Latest capture only when it's new, after it captures, or when its scale goes.
   - **What it did:** Fifth is still on the shelf, but nothing is chosen, the keys are empty, and Q plays
     nothing. A reload doesn't bring the choice back. That happened three times out of three. If there's a
     Latest capture, the keys play that instead, and the page says nothing.
   - **Also with links to beads:** open `?beads=p0&voice=strings`, capture and keep. Open
     `?beads=p0&voice=gong`, capture, keep, choose Gong, and go Back. Latest capture is chosen, and then a
     reload changes the choice to Gong.
   - The choice does last if the scale was kept before the first page was left, or if the browser loads
     that page anew.

2. **Export gives no file for some names that the page accepts.** This is minor, since few names are so long.
   - **Input:** rename a kept scale to 32 flags (🇮🇩), which is 32 characters and 256 bytes. Choose it, and
     press Export and Download. A link's scale that's named स्त्री 20 times over does the same.
   - **Right answer:** a Scala file, or else a word on why not. README.md allows 40 characters, counts an
     emoji as one, and refuses an export only for its notes.
   - **What it did:** the dialog closed as usual, no file was saved, and the page said nothing. With 30 flags
     it works. This was headless Chromium on Linux.

### For the owner to decide

1. **Should Piano tuning say when it leaves pinned beads alone?** At `?beads=p0_p386_p702`, a press changes
   nothing and says nothing, so a pinned chord seems to sound just the same on a piano. At `?beads=p350_736`
   it gives 350 and 700, which no piano can play. The ticket says "every bead", and SPEC.md says that pinned
   beads never move. README.md and Help both give the exception.
2. **Should Back undo a link to beads?** Open `/`, pin Amber, press Bell, open `?beads=p100`, and go Back. If
   the browser kept the first page, the work is there. If not, as with Chromium's back-forward cache turned
   off, the opening scene shows, and the pins are gone for good.
3. **Should a damaged link to beads say so,** as a scale's link does? `?beads=p0_p9999&voice=bell` replaces
   the tab's beads with the opening ones, and a link that's cut short in a reshaped voice opens in Strings.
   Neither says anything.
4. **Do the arcs' labels need to be readable?** At `?beads=p0_386_702_1200_1586_200`, the hint covers one at
   1280 by 720, and two at 1024 by 600. With six beads on a phone, they can also cover each other.
5. **Should the proofs refuse these edits?** Each passes `stet prove`. The page does none of them today.
   - Piano tuning calls a new function in state/timbre.stet, which resets the voice and wipes Yours.
   - Piano tuning calls a new function in state/choice.stet, which chooses Latest capture.
   - A capture saves no scale, and so erases Latest capture.
   - Keep saves nothing once the shelf has two scales, but says that it did.
   - Keep puts the scale first on the shelf.
   - The shelf lists each scale under a name that was never given to it.
