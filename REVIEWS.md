# Reviews

## 2027-01-09, of de85ea3

Two bugs, both seen on the built page in headless Chromium 156, with no real sound card. Rings count from 1 at the rim. W is lullaby-1's winning groove, 1 1 1 1 1 1 2 3 4 4 4 5 / 5 6 5 6 5 5 5 5 5 6 hub.

### Bugs

**1. Playing in one window can erase a win and a star that were just earned in another.**

- *Input.* Open two windows side by side. In the first, cut W on an unsolved lullaby-1. In the second, cut two beats on reel-1, and press B. In the first, pick lap 2, beat 1, and spin. As that spin ends, be bending in the second. I pressed Down and Up in turn, about 25 keys a second, which is near a held key's rate.
- *Right answer.* Lullaby-1 is solved, with its star. README.md says that wins are saved, and that saving a groove never takes one away or changes another disc.
- *What it did.* In 6 of 85 tries, the win wasn't in the save. The first window said "It rings true!", with no warning, though its "Next disc" led to lullaby-1. After a reload, the advice was "Spin the disc to hear it", and the cabinet called the disc "begun". The groove was kept, so another spin would win again. It takes two saves at nearly the same moment, so slower play will meet it less often.

**2. After leaving the page during a spin and coming back, the verdict comes before the notes.**

- *Input.* Cut W, pick lap 2, beat 5, and press Spin. Half a second later, go to another address in the same tab, such as `?disc=waltz-3`. Five seconds later, press the browser's Back.
- *Right answer.* Either the spin has ended, in silence and with no verdict, or it goes on and the verdict follows its last note. The ticket and README.md both say that no verdict comes before that note has been heard.
- *What it did.* It said "It rings true!" at once, and saved the win and the star, before any note had sounded. Then all eight notes played, over 3.3 seconds, with no spin showing and no Stop button. The browser reported a delay of 32 ms throughout, so this isn't the stated limit on delay.
- *Also.* It happened on every try. A losing groove, spun from the rim and left for 3 seconds, got its verdict 2.3 seconds before its last note. Listen comes back with five seconds still to play and no Stop button. And when I suspended the page's AudioContext two seconds into a spin, to stand in for a phone call, it won with twelve notes unplayed.

### For the owner to decide

- **Should a first spin wait for a delay that's reported late?** README.md names this gap, and an earlier ticket kept it, but it's an exception to the new "no verdict before the last note". With a delay of 512 ms that I hid for the first 400 ms, case 5's verdict came 400 ms before its last note was heard. Left alone, this Chromium reported the delay in time even for the first sound, though README.md says that it doesn't.
- **Should a save that's cut short lose everything?** One that lacked only its last brace lost a starred disc whose record was whole. Likewise, one bad ring in a disc's draft loses that disc's sound win. Both follow README.md, and the page warns and keeps the text, but a player has no way to get the win back from it.
- **While bending, should a press on the groove between two spokes move a beat?** On W with lap 1, beat 3 on ring 3, pick that beat, and click the drawn line 60% of the way from beat 2 to it. The beat moves to ring 2, though the help says that pressing the groove picks. Undo takes it back.
- **Should a bending drag hold still on the far half of the hub too?** It does on the far half's rings. Just past the spindle, it takes the beat as far in as it can go. That looks deliberate, but README.md gives no exception.

### What else I tried, and found right

- 16,000 random steps on 16 discs, of all four grades, against a model written for this review: cuts, picks, bends by key, tap and drag, Undo, Redo, Restore win, hints and Play by ear. They included 1,256 spins, 295 from a later lap, with delays up to 700 ms. Each note's pitch and time, the lit and marked beats, the verdict and the save all agreed.
- Spins in real time, as a visit's first sound and later, with the processor slowed up to 12 times, and on the longest groove. The verdict always followed the last note.
- A drag that's let go off the disc, a touch that starts on the bezel, keys after the focused button is disabled, Escape in the help while bending, and screens from 320 to 1366 px wide.
- Clearing a win, reloading and restoring it, Back to a page whose groove had been cut further since, odd addresses, and seven damaged or odd saves.

### What's called proved

In a scratch copy, I made a spin send its notes only after it had ended, and made the advice show the verdict throughout the spin. All 91 claims were still proved. So README.md now says that only the length of the wait is proved, and not that the notes were heard in it. It also says that the proofs on wins leave out two windows saving at once.
