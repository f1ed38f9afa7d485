# Reviews

## 2027-01-09, at 8a2c2d5

I used the built page in Chromium, with a mouse and with a phone's touch screen. I tried:
- 600 random axes, two thirds of them in whole hertz, with 745 dips in use. I compared each report with a separate model of the demands, what the parts feel, the listed bands and depths, and whole hertz's frequencies and slopes. Only bug 2 turned up.
- Most of the ticket's cases, the ends of several fields' ranges, odd names, 35 odd imports, and importing an export.
- Undo, reloads, two browser tabs, a save that's cut short, half-typed entries, very quick clicks and a drag that's called off.
- Sizes. With six axes of 25,600 rows, an edit took 3 s and a reload 7 s, and all six came back. With 30 dips, an edit took 0.2 s.

### Bugs

**1. With whole hertz on, adding a breakpoint on a segment changes the totals, and can turn a failure into a pass.**
- Input: from the example, import `5.4,0.001`, `10,0.04` and `500,0.04`. Enter a travel limit of 7.6, and switch on whole hertz. The page says "The shaker can't run it", with 7.76 mm of travel. Now press "Add a breakpoint after 1", or press on the chart's first segment at 7 Hz.
- Right: still 7.76 mm, and still a failure. SPEC.md says that "adding one on an existing segment leaves the totals unchanged", and the ticket makes no exception.
- Seen: 7.55 mm, and "The shaker can run it". The exported segment from 5 to 10 Hz now bends at 7 Hz, with slopes of 13.90 and 18.02 dB/oct, and nothing says that the test has changed.
- README.md allowed that these totals "can shift a little". With `1.4,0.00005`, `4,0.01`, `100,0.01` and `200,0.001`, and a lowest frequency of 1 Hz, the same button takes the travel from 20.1 to 17.6 mm. That passes the example's limit of 19.

**2. With whole hertz on, a dip's floor can miss part of the half-power band.** This one is minor, since the part is still within its tolerance at the resonance that was entered.
- Input: from the example, remove the circuit board, and give the crystal a resonance of 24.2 Hz and a tolerance of 2.5. Its Q stays 25. Use the proposed dip, and switch on whole hertz.
- Right: a floor that covers 23.72 to 24.69 Hz. README.md, in a rule that the owner agreed to, and the page's "How it's worked out" both say that the floor covers the half-power band, for a dip that's under an octave. With the switch off, it runs from 23.51 to 24.91 Hz.
- Seen: a dip of 1/6 octave and 4.0 dB, whose floor runs from 24 to 25 Hz. Over a quarter of the band is on the shoulder, and its edge is down by only 2.9 dB. Of the random dips, 14 missed like this, all in whole hertz.

### For the owner to decide

README.md allows each of these. I saw them all, and each could hurt.

1. **Should the report show what rounding changed?** Import `5,0.001`, `28.49,0.001`, `28.5,0.5`, `30.49,0.5`, `30.5,0.001` and `100,0.001`. Whole hertz halves the peak's width, and takes the test from 1.04 to 0.868 g rms. The report says that frequencies are rounded, but has neither the entered ones nor 1.04. It calls the rounded line "Original", and ends with "No departures from the original." and no place to sign.
2. **Should an import refuse headings that it can't match?** Each of these is accepted, and only the summary's figures or its note of a conversion show the mistake.
   - `f,PSD (g²/Hz),PSD ((m/s²)²/Hz)` over `10,0.01,0.9617` and `100,0.01,0.9617` converts the column that's already in g²/Hz. It gives 0.0967 g rms for 0.949, so the test is nearly 20 dB too weak. So does the title `PSD in g²/Hz (1 g = 9.81 m/s²)` over two plain columns.
   - Levels in (m/s²)²/Hz are read as g²/Hz, nearly 20 dB too strong, if a line such as `Z axis` or `=====,=====` comes between the headings and the rows, or if the unit is written `(m·s⁻²)²/Hz`.
   - `Frequency (Hz) Slope (dB/oct) PSD (g²/Hz)` over `20 3 0.01` and `80 3 0.04` takes the slopes for levels, and gives 13.4 g rms for 1.22.
   - A first row in full-width digits, `２０,0.01`, is taken for the headings and left out.
3. **Should a save that can't be read be announced?** With the save cut short, the page shows the example and says nothing. After the next edit, the old text is only in the browser's storage, under "setup.unread".
4. **Should starting from the example ask first?** It replaces every axis at once. Undo brings them back, but after a reload nothing does, and the page can't save a whole test to a file that it can open.
5. **Should the dips' switch stay on out of sight?** Use the example's dip, let the crystal tolerate 30, and then let the circuit board tolerate 7. The board's dip is in use at once, though nobody chose it. The headline does say "with dips".
