# Reviews

## 2027-01-08, of 18b97f5

I played the built page in Chromium, by mouse, keys and emulated touch, and found one bug. It's a small one, and Undo mends it if the player notices.

### Bug: the second half of a double press shades a plot that the player never chose

It happens when the first press brings the garden under the pointer. Each input begins with nothing saved, and the two presses are 150 to 200 ms apart, at the middle of the control.

1. **Opening a case changes its saved garden.** At 1280 × 800, trample C3 and D3 in case 7. Go to case 1, open Cases, and double-click "Four Large Families".
   - Right: case 7 opens with C3 and D3 trampled. The player only chose a case, and the garden wasn't on show when they pressed.
   - Seen: only C3 is trampled. D3 was rubbed out, and that was saved, with no notice. After a reload, Undo can't bring it back.
   - An untouched case gains a trampled plot instead. That happened for cases 1, 7 and 10 at that size, and for 3, 4 and 5 with a double tap at 390 × 750.
2. **Supposing also makes a pencil move.** At 390 × 750 in case 1, scroll to the bottom, call Bess from the roll, and double-tap **Suppose reliable**. A double click does the same.
   - Right: Bess is reliable in pencil, nothing is shaded, and no rule is broken. README.md says "A double click on a Suppose button or an ending counts once."
   - Seen: A1 is trampled in pencil too. The court says "That breaks a rule: Bess Bramble is reliable, yet 0 couldn’t be right.", and **Conclude** then marks her in ink on the strength of it.
3. **The next case begins with a slip.** At 390 × 750, win case 1, scroll until **Next case** is 300 px from the top, and double-tap it.
   - Right: case 2 opens blank.
   - Seen: D2 is trampled, and that's saved.

### For the owner to decide

README.md names the first four of these gaps. I tried each, and the page did as it says.

- **Should the player be told when a save can't be read?** With the ledger cut short, the tallies dropped to the 50 cases that are remembered. With the archive cut short, a case that I had begun opened blank. Neither gave a notice.
- **Should a forgotten case look unplayed?** I won petty-1 after a hint, and pushed it out of the latest 50. It opened blank, and winning it again earned a stamp with a ★ that the tally doesn't count. A player who wins two fresh cases a day loses a stamp in under a month.
- **Is it all right to lose a win to an older page's tab?** With 50 wins in an earlier save and no move yet in the new page, a win in the old page left Petty Sessions at "1 closed", though two of its cases had been won.
- **Is it all right that an unsaved hint is forgotten?** With storage full, I asked for a hint and reloaded. Once storage was free, the win earned a star.
- **Should a dismissed notice come back?** With storage full, once "Your changes couldn't be saved on this device." is dismissed, further shading fails to save without a word. It came back at the win.
- **Should crossing arrows be drawn apart?** When neighbors look diagonally across each other, one arrow's head covers much of the other's, as Dot's does Clara's in 2027-01-08. That's so in about one generated case in five. The tails still show the way, and calling a witness lights their view.

### What else I tried

- **The rules.** I won the twelve, 100 generated cases and 10 daily ones, and read each from the drawing into a checker of my own. It agreed with the number of objections at 12 random moves in each, with every verdict, and with where the hints led. It found just one answer in each garden up to 6 × 6. Each **Show me** broke the rule that its hint named. The slowest case took 2.8 s to open.
- **The tallies** were right after those 122 wins and a reload, well past the 50 that are remembered.
- **Tabs.** Three tabs on one case agreed after 300 quick presses, also with two hidden and one slowed. A frozen tab and one brought back by Back both caught up. When two tabs rested in the same millisecond, one lost its verdict, as README.md warns.
- **Storage** that was really full, that had room for the ledger alone, and that was then freed. With 2,000 adjourned cases, a move took about 0.13 s, and Cases opened in 0.8 s.
- **Odd input.** There were 23 odd addresses, from 0000-01-01 to petty-1000000, held keys, shortcuts behind a dialog, and double presses on Rest, Keep, Conclude and Show me.

I didn't try another browser, a real phone or a screen reader.
