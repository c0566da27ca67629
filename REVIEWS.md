# Reviews

## 2027-01-09, of de85ea3

Two bugs, both seen on the built page in headless Chromium 156, with no real sound card. Rings count from 1 at the rim. W is lullaby-1's winning groove, 1 1 1 1 1 1 2 3 4 4 4 5 / 5 6 5 6 5 5 5 5 5 6 hub.

### Bugs

**1. Playing in one window can erase a win and a star that were just earned in another.**

- *Input.* Open two windows side by side. In the first, cut W on an unsolved lullaby-1. In the second, cut two beats on reel-1, and press B. In the first, pick lap 2, beat 1, and spin. As that spin ends, be bending in the second. I pressed Down and Up in turn, about 25 keys a second, which is near a held key's rate.
- *Right answer.* Lullaby-1 is solved, with its star. README.md says that wins are saved, and that saving a groove never takes one away or changes another disc.
- *What it did.* In 6 of 85 tries, the win wasn't in the save. The first window said "It rings true!", with no warning, though its "Next disc" led to lullaby-1. After a reload, the advice was "Spin the disc to hear it", and the cabinet called the disc "begun". The groove was kept, so another spin would win again. It takes two saves at nearly the same moment, so slower play will meet it less often.

**2. After leaving the page during a spin and coming back, the verdict comes before the notes.**

- *Input.* Cut W, pick lap 2, beat 5, and press Spin. Half a second later, go to another address in the same tab, such as `?disc=waltz-3`. Five seconds later, press the browser's Back.
- *Right answer.* Either the spin has ended, in silence and with no verdict, or it goes on and the verdict follows its last note. The ticket and README.md both say that no verdict comes before that note has been heard.
- *What it did.* It said "It rings true!" at once, and saved the win and the star, before any note had sounded. Then all eight notes played, over 3.3 seconds, with no spin showing and no Stop button. The browser reported a delay of 32 ms throughout, so this isn't the stated limit on delay.
- *Also.* It happened on every try. A losing groove, spun from the rim and left for 3 seconds, got its verdict 2.3 seconds before its last note. Listen comes back with five seconds still to play and no Stop button. And when I suspended the page's AudioContext two seconds into a spin, to stand in for a phone call, it won with twelve notes unplayed.

### For the owner to decide

- **Should a first spin wait for a delay that's reported late?** README.md names this gap, and an earlier ticket kept it, but it's an exception to the new "no verdict before the last note". With a delay of 512 ms that I hid for the first 400 ms, case 5's verdict came 400 ms before its last note was heard. Left alone, this Chromium reported the delay in time even for the first sound, though README.md says that it doesn't.
- **Should a save that's cut short lose everything?** One that lacked only its last brace lost a starred disc whose record was whole. Likewise, one bad ring in a disc's draft loses that disc's sound win. Both follow README.md, and the page warns and keeps the text, but a player has no way to get the win back from it.
- **While bending, should a press on the groove between two spokes move a beat?** On W with lap 1, beat 3 on ring 3, pick that beat, and click the drawn line 60% of the way from beat 2 to it. The beat moves to ring 2, though the help says that pressing the groove picks. Undo takes it back.
- **Should a bending drag hold still on the far half of the hub too?** It does on the far half's rings. Just past the spindle, it takes the beat as far in as it can go. That looks deliberate, but README.md gives no exception.

### What else I tried, and found right

- 16,000 random steps on 16 discs, of all four grades, against a model written for this review: cuts, picks, bends by key, tap and drag, Undo, Redo, Restore win, hints and Play by ear. They included 1,256 spins, 295 from a later lap, with delays up to 700 ms. Each note's pitch and time, the lit and marked beats, the verdict and the save all agreed.
- Spins in real time, as a visit's first sound and later, with the processor slowed up to 12 times, and on the longest groove. The verdict always followed the last note.
- A drag that's let go off the disc, a touch that starts on the bezel, keys after the focused button is disabled, Escape in the help while bending, and screens from 320 to 1366 px wide.
- Clearing a win, reloading and restoring it, Back to a page whose groove had been cut further since, odd addresses, and seven damaged or odd saves.

### What's called proved

In a scratch copy, I made a spin send its notes only after it had ended, and made the advice show the verdict throughout the spin. All 91 claims were still proved. So README.md now says that only the length of the wait is proved, and not that the notes were heard in it. It also says that the proofs on wins leave out two windows saving at once.

## 2027-01-09, second review, of 0fc8cf8

This one looked where the first didn't: at imprecise presses, the dialogs, storage that fails, and discs beyond the pinned ones. The code is the same, so the two bugs above still stand, and I didn't try them again.

Two more bugs, both seen on the release build in headless Chromium 156. Touch was emulated, with no real phone. Rings and W are as above, and spokes count clockwise from 1 at the top.

### Bugs

**3. A double-click on a disc in the cabinet can cut back its saved groove.**

- *Input.* In a window of 1366 by 768, on lullaby-3, cut a lap on ring 1 and eight beats on ring 2. Go to reel-1. Open Discs, and double-click the middle of lullaby-3's picture.
- *Right answer.* Lullaby-3 opens with its 20 beats. The player only chose a disc, and README.md says that grooves are saved.
- *What it did.* It opened with 2 beats, and saved that over the 20. The advice was "Next is C, on lap 1, beat 3.", with no warning. Undo brings them back, but a player who hasn't seen the groove go has no reason to press it. After a reload, Undo was off and the 18 beats were gone.
- *Also.* It happened on every try, with about 50 to 250 ms between the clicks. It depends on where the picture lies. With long unfinished grooves on the first 24 discs, a double-click changed 3 of them at that size, 7 at 1920 by 1080, and 8 at 1440 by 900. Some gained a beat or had one moved, and one carillon went from 44 beats to 6. A double tap at 390 by 844 took lullaby-6 from 20 beats to 5.

**4. On a phone, a tap that slips by 6 px cuts back a disc that shows as won.**

- *Input.* On a touch screen of 390 by 844, have lullaby-1 won with W. Tap the C on spoke 2, ring 1, and let the finger slip 6 px downward before it lifts. That's about a millimeter, and less than half the stud's width. At 360 by 740, 5 px is enough.
- *Right answer.* C sounds, and nothing changes. README.md and the help both say that no tap changes a disc that shows as won. Drags may, but Chromium took this for a tap: it sent a click, as it did for a slip of 12 px, on the disc and on Listen alike.
- *What it did.* Nothing sounded, and the groove went from 23 beats to 2, which was saved. The win and the star were kept, and "Restore win" was offered.
- *Also.* The same slip spoils other taps. With W's first eight beats cut, a tap on the C on spoke 5, ring 4 was silent, and got "To cut, drag from the end of the groove", where README.md says that it sounds and isn't refused. A tap to move the last beat did nothing, and neither did a tap to bend it.

### For the owner to decide

- **Should a spin say "Carry on to the hub" at a dead end that the page has just pointed out?** On lullaby-1, cut 1 1 1 1 1 1 2 3 5 4 4 5 / 5 6 5 6 5 5 5 5. The advice is "The tune needs D on lap 2, beat 9, and the cutter can’t reach one. Go back, and try another way." After a spin it's "So far it plays the tune. Carry on to the hub.", and it stays so. No way on can win.
- **While bending, should the notes round the edge follow the picked beat?** Cut 1 2 1 1 1 1 2 3 4 4 4 5 on lullaby-1, and pick lap 1, beat 2, which needs a C. The edge shows a rest at that spoke, since it's showing lap 2, so the wrong gap looks right. The score has it right. The help says only that those notes "show what the tune needs on each spoke".
- **Should a spin that ends in a hidden tab save its win?** Spin W, switch tabs, and close the first once the spin's time is up. No win is saved, though the groove is. Going back to the tab before closing it does save the win.
- **Should wrong beats be marked by more than color?** With forced colors, as in high contrast mode, a wrong beat in the score looks like a right one, and on a light theme the marked spots all but vanish. Nor does a beat's label tell a screen reader that it's wrong. By ear, that leaves only the first mistake, which the verdict names.

### What else I tried, and found right

- About 24,000 random steps by mouse and by touch, with keys, buttons, dialogs, another disc and the browser's Back coming in the middle of drags. There was no error, the drawn groove matched the save at every check, and a starred win was kept.
- Making the first 5,000 discs of each grade, in a native test. None hung or panicked.
- Dragging W in and back out, along curves and straight lines, with 1 to 12 moves a beat. Each struck stud rippled once in a spin.
- Storage that's blocked or full. The page warns and plays on, and an unsaved win was saved once there was room.
- Keys while a dialog is open or the switch has the focus, and Ctrl, Alt or Cmd with H. None took a hint by mistake, and nor did a double tap on a cabinet disc that lay over Hint.
- The site in a subfolder, with 1,000 saved wins for its worker to check. Share after Next disc, a second win on one disc, and a phone on its side.
