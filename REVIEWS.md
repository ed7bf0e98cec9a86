# Reviews

## 2027-01-08, at 0ffaaba

I found no wrong pile, caption or figure, no lost record and no panic. There are three small bugs.

### What I tried

All of it was in the built page, in headless Chromium, with keys, clicks and touches sent through
the browser. I didn't listen to the sound, or use a real phone or screen reader.

- 36 random nights on The Loaf, with 846 aimed cubes and some looks with a cube in the air. Every
  caption, tally total, tag, report, record, inquest finding and worst moment matched a separate
  model. The windy rocks got only unaimed cubes.
- 8,400 random presses, clicks and waits. Only Abandon threw a night away.
- The tag in every frame of 36 nights, at nine sizes and four bests. The longest caption and an
  inquest's page at some sixty sizes. Piles of up to 31 pink cubes, and close-ups of wide misses.
- Storage that's full, blocked, cut short or has absurd heights. Two tabs, a reload, and the print.

### Bugs, worst first

1. **A double click on Another night or Next rock sets the new night's clock running.**
   - Input: at 1280 by 720, drop a cube and wait for the verdict. Double-click either button, with
     each press lasting 80 ms, and then touch nothing for 20 seconds. A double tap on Next rock at
     390 by 844 does it too.
   - Right: 9:00 pm and "Hold Backward to begin.", as after a single click or a held Enter. The
     player hasn't chosen to shuffle, and the page ignores the rest of a double click on Inquest,
     Close and a rock.
   - Seen: the wombat has turned away, and it's 10:40 pm with "Not a sound in the bush." A fifth of
     the night has gone.
2. **The letter keys don't all work on other keyboard layouts.**
   - Input: on a French layout, hold A (key `a`, code `KeyQ`). On Dvorak, hold D (key `d`, code
     `KeyH`). On a Russian one, with the wombat's back turned, press the key marked L (key `д`, code
     `KeyL`). These were sent as key events, and not from real keyboards.
   - Right: README.md says that A and D shuffle and L looks, and the Look button says "L key".
   - Seen: nothing happens. The arrows and the buttons still work.
3. **In a window over 1,056 pixels high, the paper stops short.**
   - Input: open the page at 2560 by 1440, or at 1920 by 1080.
   - Right: the paper's colour fills the window, as it does in a lower one.
   - Seen: a white band across the foot of the window, 384 or 24 pixels deep.

### For the owner to decide

README.md names each of these, and each could let a player down.

- **The tag can say "beaten" over a bare rock.** With a best of 60 mm, land cubes at 4, 11, 13 and
  14, and don't look. All four fall, and it says "Best 60 mm: beaten" until a look or dawn. The
  ticket has that word for a pile that is higher, but the real count would give the collapse away.
  The only warning is the tag's pink tint, which a screen reader doesn't get.
- **"A new best" can be announced for a height that isn't one.** With a best of 20 mm, leave a tab
  at "Hold Backward to begin.", and reach 100 mm in another. Then stack two cubes in the first. Its
  report says "A new best, by 20 mm." beside "The Loaf, best 100 mm", though the 100 was in its list
  before play began. The higher record is kept.
- **The wombat can hide words.** At 320 by 480, over 24 pink cubes on The Hubris, it covers the
  tally's count of thuds while the rump is held up. With a best of 20 mm and 17 cubes on The Loaf,
  it covers about half of the tag as it rises. README.md says that's on an upright phone, but it
  happens in a desktop window of 960 by 1040 too.

README.md didn't name this one, and now does:

- **A reload throws away a night in progress, without asking.** Three standing cubes were gone, and
  no height was saved.

## 2027-01-08, at 3c6944f

This looked where the review above didn't. Again there was no wrong pile, caption or figure, no lost
record and no panic. There are five more bugs, and only the first can spoil a night.

### What I tried

All of it was in the built page, in headless Chromium. I didn't listen to the sound, or use a real
phone, graphics card or screen reader.

- 24 nights on the four windy rocks, with 632 aimed cubes, piles of up to 640 mm, and some looks with
  a cube in the air. Each caption's side and thuds, the reports' figures and each landing's inquest
  findings matched a separate model of the sway, the breeze and the balance.
- Two fingers at once, long and cancelled touches, and turning the phone with the rump up. The keys
  after the focused button has gone, and quick clicks through an inquest.
- A hidden tab, a frozen one, Back and Forward, a graphics reset, and Web Audio missing or closed.
- Dark mode, forced colours, large type, and resizing from 1 by 1 to 3840 by 2160 during a night and
  an inquest. A night of 41 cubes, and opening an inquest 150 times, which left one drawing loop.

### Bugs, worst first

1. **After the browser resets its graphics, the picture stays blank while the night runs on.**
   - Input: start Chromium with `--enable-gpu --use-gl=angle --use-angle=swiftshader
     --enable-unsafe-swiftshader --ignore-gpu-blocklist --enable-gpu-rasterization`, so that its
     canvas is accelerated. Drop a cube, and send the DevTools command `Browser.crashGpuProcess`.
     That stands in for a graphics driver's reset, or a phone taking back its graphics memory.
   - Right: the picture comes back, since nobody can aim without it. The canvas gets
     `contextrestored`, and a plain canvas that I put beside it went on drawing.
   - Seen: bare paper and no message, as the clock ran from 9:30 to 10:50 pm. It stayed blank through
     a look, a new night and a resize. After a reset at the verdict, Keep the print saved a blank
     adequate.png. Opening an inquest brings the picture back. So does a reload, which loses a night.
2. **Look ignores a tap while another finger is on the screen.**
   - Input: at 390 by 844 with touch, hold Backward with one thumb and tap Look with the other. It's
     the same with the first thumb on Raise rump or on the picture, or if it lifts 30 ms after the
     second comes down.
   - Right: the wombat looks. README.md allows that whenever its back is turned before dawn. L works
     with a key held, and Raise rump takes a second finger.
   - Seen: nothing, in three taps. With the rump up, lifting the first thumb then drops the cube that
     the player meant to hold back. A tap by itself works.
3. **A key that's held as the player leaves the page is stuck down on their return.**
   - Input: during a night, hold → or Space, and go Back in the browser. Let go, and go Forward.
   - Right: nothing is held, as after a switch to another tab.
   - Seen: the night resumes with Backward or Raise rump held. A look then ends by itself, and the
     clock runs again. Pressing that key once more frees it.
4. **With forced colours, the night's bar never fills.**
   - Input: emulate `forced-colors: active`, light or dark, as in Windows's contrast themes, and play
     until 1:00 am.
   - Right: the bar is half full, as it is in ordinary colours.
   - Seen: it's empty. The time beside it is right.
5. **The verdict's bubble can cover the end of the tape's figure.**
   - Input: on The Bishop at 1280 by 720, land cubes at 1, 3, 5, 8, 13 and 22, and wait for the
     verdict.
   - Right: the tape's sign reads "120 mm".
   - Seen: "Adequate." cuts off the sign's end and part of its last letter. The caption and the
     report are right.

### For the owner to decide

- **On a phone, "A new best" is out of sight.** At 390 by 844, the report starts at the screen's
  bottom edge. The tag goes at the verdict, and the caption gives only the height. The ticket puts
  those words in the report, but its reason for the line was that a phone hides the list of rocks.
- **The buttons that are held ignore a click with no press.** Voice control may send only that. I
  sent one to Backward from a script, and the night didn't begin.
