# Reviews

## 2027-01-08, at 0ffaaba

I found no wrong pile, caption or figure, no lost record and no panic. There are three small bugs.

### What I tried

All of it was in the built page, in headless Chromium, with keys, clicks and touches sent through
the browser. I didn't listen to the sound, or use a real phone or screen reader.

- 36 random nights on The Loaf, with 846 aimed cubes and some looks with a cube in the air. Every
  caption, tally total, tag, report, record, inquest finding and worst moment matched a separate
  model. The windy rocks got only unaimed cubes.
- 8,400 random presses, clicks and waits. Only Abandon threw a night away.
- The tag in every frame of 36 nights, at nine sizes and four bests. The longest caption and an
  inquest's page at some sixty sizes. Piles of up to 31 pink cubes, and close-ups of wide misses.
- Storage that's full, blocked, cut short or has absurd heights. Two tabs, a reload, and the print.

### Bugs, worst first

1. **A double click on Another night or Next rock sets the new night's clock running.**
   - Input: at 1280 by 720, drop a cube and wait for the verdict. Double-click either button, with
     each press lasting 80 ms, and then touch nothing for 20 seconds. A double tap on Next rock at
     390 by 844 does it too.
   - Right: 9:00 pm and "Hold Backward to begin.", as after a single click or a held Enter. The
     player hasn't chosen to shuffle, and the page ignores the rest of a double click on Inquest,
     Close and a rock.
   - Seen: the wombat has turned away, and it's 10:40 pm with "Not a sound in the bush." A fifth of
     the night has gone.
2. **The letter keys don't all work on other keyboard layouts.**
   - Input: on a French layout, hold A (key `a`, code `KeyQ`). On Dvorak, hold D (key `d`, code
     `KeyH`). On a Russian one, with the wombat's back turned, press the key marked L (key `д`, code
     `KeyL`). These were sent as key events, and not from real keyboards.
   - Right: README.md says that A and D shuffle and L looks, and the Look button says "L key".
   - Seen: nothing happens. The arrows and the buttons still work.
3. **In a window over 1,056 pixels high, the paper stops short.**
   - Input: open the page at 2560 by 1440, or at 1920 by 1080.
   - Right: the paper's colour fills the window, as it does in a lower one.
   - Seen: a white band across the foot of the window, 384 or 24 pixels deep.

### For the owner to decide

README.md names each of these, and each could let a player down.

- **The tag can say "beaten" over a bare rock.** With a best of 60 mm, land cubes at 4, 11, 13 and
  14, and don't look. All four fall, and it says "Best 60 mm: beaten" until a look or dawn. The
  ticket has that word for a pile that is higher, but the real count would give the collapse away.
  The only warning is the tag's pink tint, which a screen reader doesn't get.
- **"A new best" can be announced for a height that isn't one.** With a best of 20 mm, leave a tab
  at "Hold Backward to begin.", and reach 100 mm in another. Then stack two cubes in the first. Its
  report says "A new best, by 20 mm." beside "The Loaf, best 100 mm", though the 100 was in its list
  before play began. The higher record is kept.
- **The wombat can hide words.** At 320 by 480, over 24 pink cubes on The Hubris, it covers the
  tally's count of thuds while the rump is held up. With a best of 20 mm and 17 cubes on The Loaf,
  it covers about half of the tag as it rises. README.md says that's on an upright phone, but it
  happens in a desktop window of 960 by 1040 too.

README.md didn't name this one, and now does:

- **A reload throws away a night in progress, without asking.** Three standing cubes were gone, and
  no height was saved.
