# Reviews

## 2027-01-09, at 8a2c2d5

I used the built page in Chromium, with a mouse and with a phone's touch screen. I tried:
- 600 random axes, two thirds of them in whole hertz, with 745 dips in use. I compared each report with a separate model of the demands, what the parts feel, the listed bands and depths, and whole hertz's frequencies and slopes. Only bug 2 turned up.
- Most of the ticket's cases, the ends of several fields' ranges, odd names, 35 odd imports, and importing an export.
- Undo, reloads, two browser tabs, a save that's cut short, half-typed entries, very quick clicks and a drag that's called off.
- Sizes. With six axes of 25,600 rows, an edit took 3 s and a reload 7 s, and all six came back. With 30 dips, an edit took 0.2 s.

### Bugs

**1. With whole hertz on, adding a breakpoint on a segment changes the totals, and can turn a failure into a pass.**
- Input: from the example, import `5.4,0.001`, `10,0.04` and `500,0.04`. Enter a travel limit of 7.6, and switch on whole hertz. The page says "The shaker can't run it", with 7.76 mm of travel. Now press "Add a breakpoint after 1", or press on the chart's first segment at 7 Hz.
- Right: still 7.76 mm, and still a failure. SPEC.md says that "adding one on an existing segment leaves the totals unchanged", and the ticket makes no exception.
- Seen: 7.55 mm, and "The shaker can run it". The exported segment from 5 to 10 Hz now bends at 7 Hz, with slopes of 13.90 and 18.02 dB/oct, and nothing says that the test has changed.
- README.md allowed that these totals "can shift a little". With `1.4,0.00005`, `4,0.01`, `100,0.01` and `200,0.001`, and a lowest frequency of 1 Hz, the same button takes the travel from 20.1 to 17.6 mm. That passes the example's limit of 19.

**2. With whole hertz on, a dip's floor can miss part of the half-power band.** This one is minor, since the part is still within its tolerance at the resonance that was entered.
- Input: from the example, remove the circuit board, and give the crystal a resonance of 24.2 Hz and a tolerance of 2.5. Its Q stays 25. Use the proposed dip, and switch on whole hertz.
- Right: a floor that covers 23.72 to 24.69 Hz. README.md, in a rule that the owner agreed to, and the page's "How it's worked out" both say that the floor covers the half-power band, for a dip that's under an octave. With the switch off, it runs from 23.51 to 24.91 Hz.
- Seen: a dip of 1/6 octave and 4.0 dB, whose floor runs from 24 to 25 Hz. Over a quarter of the band is on the shoulder, and its edge is down by only 2.9 dB. Of the random dips, 14 missed like this, all in whole hertz.

### For the owner to decide

README.md allows each of these. I saw them all, and each could hurt.

1. **Should the report show what rounding changed?** Import `5,0.001`, `28.49,0.001`, `28.5,0.5`, `30.49,0.5`, `30.5,0.001` and `100,0.001`. Whole hertz halves the peak's width, and takes the test from 1.04 to 0.868 g rms. The report says that frequencies are rounded, but has neither the entered ones nor 1.04. It calls the rounded line "Original", and ends with "No departures from the original." and no place to sign.
2. **Should an import refuse headings that it can't match?** Each of these is accepted, and only the summary's figures or its note of a conversion show the mistake.
   - `f,PSD (g²/Hz),PSD ((m/s²)²/Hz)` over `10,0.01,0.9617` and `100,0.01,0.9617` converts the column that's already in g²/Hz. It gives 0.0967 g rms for 0.949, so the test is nearly 20 dB too weak. So does the title `PSD in g²/Hz (1 g = 9.81 m/s²)` over two plain columns.
   - Levels in (m/s²)²/Hz are read as g²/Hz, nearly 20 dB too strong, if a line such as `Z axis` or `=====,=====` comes between the headings and the rows, or if the unit is written `(m·s⁻²)²/Hz`.
   - `Frequency (Hz) Slope (dB/oct) PSD (g²/Hz)` over `20 3 0.01` and `80 3 0.04` takes the slopes for levels, and gives 13.4 g rms for 1.22.
   - A first row in full-width digits, `２０,0.01`, is taken for the headings and left out.
3. **Should a save that can't be read be announced?** With the save cut short, the page shows the example and says nothing. After the next edit, the old text is only in the browser's storage, under "setup.unread".
4. **Should starting from the example ask first?** It replaces every axis at once. Undo brings them back, but after a reload nothing does, and the page can't save a whole test to a file that it can open.
5. **Should the dips' switch stay on out of sight?** Use the example's dip, let the crystal tolerate 30, and then let the circuit board tolerate 7. The board's dip is in use at once, though nobody chose it. The headline does say "with dips".

## 2027-01-09, second review, at f1cba13

I used the release build in Chromium, and looked where the review above didn't. Its bugs are still open, and these are new. I tried:
- Adding a breakpoint with two dips in use and whole hertz off. On 139 random setups, one press changed the dips in 7. A separate model found the larger cases in bug 1, and I then typed them into the page.
- About 80 imports with quotes, notes, units in cells, labels and short rows, and files with other encodings and line ends.
- 2,680 random clicks, entries, keys and drags, with keys pressed in the middle of a drag. Nothing crashed, and each of the 67 runs showed the same after a reload.
- Typing in a long table and scrolling away, typing and then pressing a row's button, Ctrl+Z in a field and in the import, and the report at a printed page's width.
- Long profiles with many dips, and filling the browser's storage. A fifth axis of 25,600 scaled rows didn't fit, and the page said that it couldn't save.

### Bugs

**1. Where two dips overlap, adding a breakpoint on a segment changes the totals, the verdict and whether a part is protected.** Whole hertz is off here.
- Input: from the example, give the circuit board a resonance of 650 Hz, a Q of 10 and a tolerance of 7. Give the crystal 1140 Hz, a Q of 5 and a tolerance of 5.5. Enter a force limit of 250, and use the 2 proposed dips. The page says "The shaker can run it, with dips", at 4.68 g rms and 229 N, and "No part is over its tolerance". Now press "Add a breakpoint after 3", which adds one at 837 Hz.
- Right: the same totals, dips and verdict, since the original's line hasn't changed. SPEC.md says that "adding one on an existing segment leaves the totals unchanged", and README.md's only exception is for whole hertz.
- Seen: 5.40 g rms, 265 N and "The shaker can't run it, even with dips". The crystal's dip is gone from the list and the exported file, and the crystal feels 10.7 g rms in place of 5.50. The page says "No dip of up to an octave and 12.0 dB is enough for Crystal", though one of an octave and 11.9 dB just was. Removing the breakpoint brings it all back.
- It can also turn a failure into a pass. Give the board 640 Hz, 10 and 7, and the crystal 1040 Hz, 10 and 6.5, with a force limit of 240 and the dips in use. The same button takes the force from 242 to 235 N, and widens the crystal's dip from 2/3 octave to a whole one.

**2. Quotation marks in a column of notes make an import lose rows, or refuse good ones.**
- Input: paste this table, whose notes have ditto marks.

      20,0.01,spec
      80,0.04,spec
      350,0.04,"
      2000,0.007,"

- Right: four breakpoints from 20 to 2000 Hz, making 6.06 g rms, or else a refusal. README.md says that other columns are ignored, and that a bad row is refused with its line. Strict CSV does read the two marks as one quoted cell, but the text was pasted, and nobody means a breakpoint as part of a note.
- Seen: "3 breakpoints from 20 to 350 Hz, making 3.51 g rms.", with no warning. With the marks on the two middle rows, the one at 350 Hz is lost, the range still reads 20 to 2000 Hz, and the total is 5.01 g rms. Tabs in place of commas do the same.
- Less serious: a single inch mark refuses the whole table, for a reason that isn't so. `20,0.01,12" head` over `80,0.04,` gives "Line 1 needs two numbers: a frequency, and then a level." So does the title `Z axis, 24" slip table` above the headings, though README.md says that such lines are skipped. Both import once the mark is gone.

### For the owner to decide

README.md allows each of these. I saw them all, and each could hurt.

1. **Should an import refuse a row whose next cells change what its level means?** With spaces between the columns, as in text copied from a PDF, all that follows the second number is ignored. Only the summary's total shows the mistake.
   - `20 0.01`, `80 +3 dB/oct`, `350 0.04` and `2000 0.007` takes the slope for a level of 3 g²/Hz, and gives 13.7 g rms for about 6.06.
   - `20 1.0 x 10-2` and `80 4.0 x 10-2` gives 12.2 g rms for 1.22, which is 20 dB too strong.
2. **Should clear headings count when the first row leaves off its last cell?** Put `Point`, `Frequency (Hz)`, `PSD (g²/Hz)` and `Slope` over `1 20 0.01`, `2 80 0.04 3` and `3 350 0.04 0`, with tabs between the cells. The first row has no slope, so the headings are set aside, and the points' numbers are read as frequencies. That gives 1 to 3 Hz and 15.4 g rms, for 20 to 350 Hz and 3.51.
3. **Is a measured spectrum with many dips quick enough?** With 10 dips, changing just the device's mass held the page for 1.3 s at 1,600 rows, 4 s at 6,400 and 17 s at 25,600. Reloading the last took 27 s.
