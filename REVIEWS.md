# Reviews

## 2027-01-08, of 18b97f5

I played the built page in Chromium, by mouse, keys and emulated touch, and found one bug. It's a small one, and Undo mends it if the player notices.

### Bug: the second half of a double press shades a plot that the player never chose

It happens when the first press brings the garden under the pointer. Each input begins with nothing saved, and the two presses are 150 to 200 ms apart, at the middle of the control.

1. **Opening a case changes its saved garden.** At 1280 × 800, trample C3 and D3 in case 7. Go to case 1, open Cases, and double-click "Four Large Families".
   - Right: case 7 opens with C3 and D3 trampled. The player only chose a case, and the garden wasn't on show when they pressed.
   - Seen: only C3 is trampled. D3 was rubbed out, and that was saved, with no notice. After a reload, Undo can't bring it back.
   - An untouched case gains a trampled plot instead. That happened for cases 1, 7 and 10 at that size, and for 3, 4 and 5 with a double tap at 390 × 750.
2. **Supposing also makes a pencil move.** At 390 × 750 in case 1, scroll to the bottom, call Bess from the roll, and double-tap **Suppose reliable**. A double click does the same.
   - Right: Bess is reliable in pencil, nothing is shaded, and no rule is broken. README.md says "A double click on a Suppose button or an ending counts once."
   - Seen: A1 is trampled in pencil too. The court says "That breaks a rule: Bess Bramble is reliable, yet 0 couldn’t be right.", and **Conclude** then marks her in ink on the strength of it.
3. **The next case begins with a slip.** At 390 × 750, win case 1, scroll until **Next case** is 300 px from the top, and double-tap it.
   - Right: case 2 opens blank.
   - Seen: D2 is trampled, and that's saved.

### For the owner to decide

README.md names the first four of these gaps. I tried each, and the page did as it says.

- **Should the player be told when a save can't be read?** With the ledger cut short, the tallies dropped to the 50 cases that are remembered. With the archive cut short, a case that I had begun opened blank. Neither gave a notice.
- **Should a forgotten case look unplayed?** I won petty-1 after a hint, and pushed it out of the latest 50. It opened blank, and winning it again earned a stamp with a ★ that the tally doesn't count. A player who wins two fresh cases a day loses a stamp in under a month.
- **Is it all right to lose a win to an older page's tab?** With 50 wins in an earlier save and no move yet in the new page, a win in the old page left Petty Sessions at "1 closed", though two of its cases had been won.
- **Is it all right that an unsaved hint is forgotten?** With storage full, I asked for a hint and reloaded. Once storage was free, the win earned a star.
- **Should a dismissed notice come back?** With storage full, once "Your changes couldn't be saved on this device." is dismissed, further shading fails to save without a word. It came back at the win.
- **Should crossing arrows be drawn apart?** When neighbors look diagonally across each other, one arrow's head covers much of the other's, as Dot's does Clara's in 2027-01-08. That's so in about one generated case in five. The tails still show the way, and calling a witness lights their view.

### What else I tried

- **The rules.** I won the twelve, 100 generated cases and 10 daily ones, and read each from the drawing into a checker of my own. It agreed with the number of objections at 12 random moves in each, with every verdict, and with where the hints led. It found just one answer in each garden up to 6 × 6. Each **Show me** broke the rule that its hint named. The slowest case took 2.8 s to open.
- **The tallies** were right after those 122 wins and a reload, well past the 50 that are remembered.
- **Tabs.** Three tabs on one case agreed after 300 quick presses, also with two hidden and one slowed. A frozen tab and one brought back by Back both caught up. When two tabs rested in the same millisecond, one lost its verdict, as README.md warns.
- **Storage** that was really full, that had room for the ledger alone, and that was then freed. With 2,000 adjourned cases, a move took about 0.13 s, and Cases opened in 0.8 s.
- **Odd input.** There were 23 odd addresses, from 0000-01-01 to petty-1000000, held keys, shortcuts behind a dialog, and double presses on Rest, Keep, Conclude and Show me.

I didn't try another browser, a real phone or a screen reader.

## 2027-01-08, of 75b5a14

The code hasn't changed since the review above, so its bug is still open. I looked where it didn't: other window and text sizes, the browser's settings, a failing network, and many more generated cases. I found three bugs in the built page, in Chromium. None loses a win or gives a wrong verdict. Each input begins with nothing saved.

### Bug 1: on a wide screen, shading can move the garden, and the stroke lands on the wrong row

At 1920 × 950, which is about a maximized window on a 1080p monitor, open case 12 and press **Ask for a hint**. Scroll down to the roll of households, and then drag straight across from C3 to F3.

- Right: C3, D3, E3 and F3 are trampled, as they are without the hint. README.md says "Shading never moves or covers the garden."
- Seen: at the press, the garden jumps 52 px down and 7 px right. C3, **C2, D2, E2 and F2** are trampled, and that's saved. Undo mends it, until a reload.
- A click on the middle of C3 tramples C2 as well, if the mouse slips by 1 px while it's down.
- The drag does the same by touch at 1366 × 950, and by mouse after winning case 1 at 1920 × 920, 1512 × 860 and 1440 × 900. The garden stayed put at 1280 × 800 and 1366 × 650.
- It doesn't take a hint. In case 12 at 1920 × 950, trample A6 A7 B6 B7 G6 G7, scroll down, and rub out G7. The garden drops 23 px.

### Bug 2: with larger text, the garden shrinks to a thumbnail

Set the browser's font size to 24 px, which is Chrome's "Very large". Open case 12 at 960 × 950, which is half of that monitor.

- Right: the garden can still be read and played, and nothing covers the rules. With the usual font, it's 429 px wide in that window.
- Seen: the garden and all its witnesses are **171 px** wide, with plots of 17 px, so the counts are far smaller than before. The brushes lie over the rules beside it, and hide some of their words.
- It's 235 px wide at 1024 × 700, and 108 px at 860 × 800. A 20 px font ("Large") makes those 364 and 200 px.
- At 360 × 740, the page is wider than the screen: 476 px with the 24 px font, and 398 px with the 20 px one.

### Bug 3: Cases jumps back to its top when a case finishes loading behind it

At 390 × 750, open `?case=high-433`, which took about 8 s here. While it says "Rounding up the witnesses…", open Cases and scroll down to Petty Sessions.

- Right: the list stays where the player put it.
- Seen: when the case is ready, the list jumps to its top, and the focus goes to Close. A tap where Petty Sessions had been opened case 8. Most cases load too quickly for this to matter.

### For the owner to decide

- **Is it all right that a correct move can leave the clerk with no argument?** In assizes-29, trample A2, which is right, and follow three hints. The fourth is "Between ourselves, I went and looked. C1 is trampled." The code means to do this, but README.md says that a hint "explains the next step", and doesn't mention it. With up to six plots rightly shaded first, I met it in 110 of 3,000 Assizes and High Court cases, and never in the casebook.
- **Should a lantern's view be put into words?** The stand says only "By my lantern I saw 5 trampled plots", and no label gives the witness's post or plots. So a screen reader has nothing to solve those cases from. README.md says that none has been tried.
- **Should the garden fit a phone that's on its side?** At 750 × 340 it's 624 px tall, and with its bottom row on screen, an objection's words are out of sight.
- **Should a pinch on the garden zoom?** At 390 × 750 in case 12, a pinch from C4 and D4 didn't zoom, and trampled A4, B4 and C4.
- **Should the letter keys work on other layouts?** With a Russian layout's key events, T, B and Ctrl+Z did nothing. Space and the buttons still work.

### What else I tried

- **The generator and the hints,** by a native build of the same code: the twelve, Nos. 1 to 1,500 of each court, and every daily case from 2027 to 2029. None panicked or hung, and high-433 was the slowest. From four starts in each, the hints reached the answer, and each cross-examination broke the rule that it named. One case, quarter-414, has no lantern, though its court says "with lanterns".
- **The network.** Cases still opened when the worker's script was missing, was HTML or was cut off. When its request never got an answer, the page was still waiting after 45 s. The site works from a subfolder.
- **Storage.** With site data blocked, the game played on and said that it couldn't save. Ink, pencil and a tally outlasted a restart of the browser.
- **Moving about.** Quick changes of case, Back in the middle of a drag, and leaving a case that was still loading put no work in the wrong case.
- **Settings.** Today's case had the local date from UTC−11 to UTC+14, in Thai, Persian, Arabic and Turkish locales. The page was readable in dark forced colors, and at 320 × 568.

I didn't try another browser, a real phone or a screen reader either.
