# Shaker Test Profile

This page helps you plan a random vibration test. You give it a profile, which says how hard to shake at each frequency, and it tells you whether the lab's shaker can run it and what each resonant part of your device will feel. If a part would be shaken too hard, it proposes a narrow dip in the profile to protect it.

It runs in the browser with no server, and keeps your work there. It's written in Stet, whose pages are experimental, and it has been tried only in Chromium.

    stet run --watch    # serves it at http://127.0.0.1:8080, and needs Node 22.15 or later
    stet prove          # proves the claims
    stet test           # runs the tests, for which it needs Chromium
    stet release        # writes the site to site/dist

## From a table to an export
The page opens with an example, which has a made-up shaker and a device with two parts. If you've changed it, choose "Start from" and then "The example, with its shaker and parts".

**1. Paste the profile.** Press "Import", and paste this table.

    Frequency (Hz),Level (g²/Hz)
    20,0.01
    100,0.05
    800,0.05
    2000,0.008

The dialog says "4 breakpoints from 20 to 2000 Hz, making 7.84 g rms." Press "Replace the profile". Each row is now a breakpoint, which is a corner that you can drag on the chart.

**2. Read the verdict.** Beside the chart are the shaker's limits and the masses. Type 3.5 under "Device", and press Enter. The test now needs a force of 469 N rms and the shaker has 450, so the page says "The shaker can't run it" and "Past the limit: force. It would fit 0.4 dB lower."

**3. Use the dip.** Below the chart are the parts, each with its resonance, its sharpness (Q) and what it tolerates. The page says "Shaken too hard: Crystal", since that part feels 34.8 g rms and tolerates 13. Under "Departures from the original", it proposes a dip of 10.8 dB from 492.09 to 781.15 Hz. Switch on "Use the proposed dip". The crystal now feels 13.0 g rms, the force falls to 424 N rms, and the verdict is "The shaker can run it, with dips".

**4. Export it.** Press "Export" and then "Download CSV". You get profile-with-dips.csv, whose first two columns are what the shaker runs.

    Frequency (Hz),Level (g^2/Hz),Slope (dB/oct),Original (g^2/Hz),Departure (dB),Reason
    20,0.01,,0.01,0.00,
    100,0.05,3.01,0.05,0.00,
    492.09,0.05,0.00,0.05,0.00,Protects Crystal
    552.36,0.00415881,-64.79,0.05,-10.80,Protects Crystal
    695.93,0.00415881,0.00,0.05,-10.80,Protects Crystal
    781.15,0.05,64.80,0.05,0.00,Protects Crystal
    800,0.05,0.00,0.05,0.00,
    2000,0.008,-6.02,0.008,0.00,

The customer has to approve a dip, so close the dialog and press "Report" for a file that they can sign.

## What is proved and what is only tested
The proofs cover the page's decisions, for every input: the order of the breakpoints, the verdict, the choice and the cutting of the dips, rounding to whole hertz, and the list of departures. Each rule below that's proved is marked so. The rest are only tested, and so is whatever a proved rule takes from these:
- **The physics is only tested.** The proofs show what's done with each demand and with what each part feels, and not that those figures are right. Tests compare them with sums of thin slices and with published totals. The page's "How it's worked out" explains them.
- **What you see, type and download is only tested,** apart from the report's last heading and the places of the depth labels. So are dragging, Undo, and reading imports and saved tests. Tests read back the page, and check it against the exported file on random setups.
- **The proofs don't rule out stopping with an error.** For example, working out what a part feels gives up after 500 steps on a segment, though the most extreme tests take under 150.

## The rules
Here the *original* is the profile without dips, after any rounding to whole hertz. The *tested* profile is the one with dips if they're in use, and is otherwise the original.

### Entering a profile
- You can import a profile, start from a standard, type in the table or drag the corners. The arrow keys nudge a corner, and Delete removes it.
- Frequencies are from 0.1 to 20,000 Hz in hundredths, and levels are from 1e-10 to 1000 g²/Hz. An entry that's out of range or out of order is refused, and so is one such as 2,200, which could be either of two numbers.
- An entry is stored when you press Enter, leave its field or touch the chart. A change in the middle of a drag keeps the drag as it stands, and Escape or Undo calls it off.
- **Proved:** a profile has two or more breakpoints, in strictly increasing frequency, however it was made or changed. It's only tested that a saved one which is out of order is refused.

### Adding a breakpoint
- Press on the line to add one there, or press a row's button to add one in the middle of its segment. The keyboard can only use the button, and moving the breakpoint from there changes the totals unless you type its level too. It's proved that dividing a segment adds one breakpoint and changes no other, but its level is only tested.
- **Adding one changes no result, which is checked on every press.** It's proved that one which passes the check keeps the totals of the entered, the original and the dipped profile to one part in 10¹², and keeps exactly the dips, the verdict, its figure in dB and the parts that are over. It's only tested that every press is checked, that the parts feel the same, and that none is refused without need.
- The check refuses one in two rare cases: in a dip that stops at 1e-10 g²/Hz, and when a figure is so near its limit or tolerance that the last digits decide.
- With whole hertz on, a new breakpoint goes at the nearest whole frequency. It's refused if that's taken, or if rounding has moved the line there, as it does on a slope with a fraction at either end. A row has no button if its segment's middle rounds onto an end.
- The page gives the reason for each refusal.

### The verdict
- The verdict is about the shaker alone, and the parts have their own. Force and acceleration limits are rms, velocity is peak, and travel is peak to peak. Peaks are 3σ unless you change that. A slip table counts toward the force, but isn't payload. The strips under the chart show which frequencies the force, the velocity and the travel come from.
- A demand that equals its limit passes. Demands are rounded to ten digits first, so that float noise can't decide a tie.
- **Proved:** an axis passes exactly when some limit is entered and the tested profile's demands meet all that are. A blank limit isn't checked, and with none there's no verdict. A profile that passes has no breakpoint outside the shaker's frequencies.
- **Proved:** the names after "Past the limit" are just the broken limits, and there are some exactly when it fails. No meter is over 100% for a limit that's met, or under it for one that's broken. The size of its figure is only tested.
- **Proved:** the figure in dB is the original's, whose demands pass when they're scaled by that much, and fail 0.1 dB higher. The limit with that much to spare is the original's most used of force, acceleration, velocity and travel. There's a figure unless 1000 dB wouldn't change the verdict, or the dips do, as in "It fits only with the dips." You're never told to lower the level while the payload or a frequency is past its limit.
- Dips are proposed afresh at each level, and add to no demand. So if you lower the profile as advised, or raise it by no more than is spare, it passes with dips on or off.

### Dips
A dip has a flat floor between two shoulders. It changes the test only while the dips' switch is on.

These rules say which dips are allowed. Where a proved rule says "allowed", it takes the program's word for it.
- A dip is centered on its part, and is 1/24 to 1 octave wide. A shoulder is at least 0.01 Hz wide, and a floor that runs into 0.1 or 20,000 Hz stays flat to the end. The depth that you allow is rounded down to a tenth of a decibel.
- Its floor has to reach the profile. Unless the dip is a whole octave, the floor also has to be as wide as the part's half-power band, which is its resonance divided by Q.
- In whole hertz, a dip's corners are rounded before it's tried, so its width and depth can differ. The band that's listed is the rounded one, and the width is from before rounding. A width that would lose a shoulder isn't allowed, except for a whole octave under 7.5 Hz, whose shoulder is made 1 Hz wide.
- **Proved:** in whole hertz, the rounded floor of a dip under an octave covers the whole half-power band. Working out the band, which is centered on a logarithmic axis, is only tested. A part whose band passes 20,000 Hz can only get an octave.

These say how they're chosen.
- Each part gets one try, worst first, which is the one that the original takes furthest over its tolerance. Parts that the other dips have brought within reach come next, each time the worst that can be helped. Then the earliest dip that isn't needed is dropped, any part that can now be helped is, and this repeats. A dip stays listed under the part that it was found for, even if only another needs it.
- **Proved:** when a dip is found, its part is over its tolerance and the dip brings it within. No narrower allowed dip would do then, even at the greatest depth, and nor would one 0.1 dB shallower. It keeps that size, so it may end up deeper than it needs to be. It's only tested that later dips don't undo it.
- **Proved:** every listed dip is needed, in that some part that's within its tolerance would be over without it. The exception is a dip whose dropping would let another part be helped and yet leave no fewer over, since two parts could then trade places forever. No setup is known to do that.
- **Proved:** dropping a dip keeps the others' parts, widths, depths and order, leaves none of its breakpoints, and leaves no more parts over. It's only tested that the levels are then just those of the other dips.
- **Proved:** "Shaken too hard" names just the parts that are over their tolerance under the tested profile. The page says that no dip is enough for just the parts that all the listed dips leave over, and no further allowed dip at the greatest depth would protect one of those. It's only tested that a shallower one wouldn't.
- **Proved:** the search ends. It's only tested that it takes one or two turns for each part.

These say what they do to the profile.
- **Proved:** each dip has the part, the band and the depth that are listed, and is no deeper than you allow. Outside the listed bands, the breakpoints are just the original's. The first and last frequencies don't move, and between them there's a breakpoint at every corner of the original and of each dip. The power lost is only tested, and so is turning a width into frequencies.
- **Proved:** no breakpoint is above the original, or further below it than the deepest dip listed there. One on a floor is down by at least that dip's depth, or to 1e-10 g²/Hz, where every cut stops. One at the top of a shoulder isn't lowered, unless by another dip. The levels between breakpoints, the original's too, are only tested, and so is turning dB into a ratio.
- Where dips overlap, the deeper counts at each of their corners. The cut in dB runs straight from one such corner to the next, whatever breakpoints lie between.
- **Proved:** any two depth labels are at least 63.5 pixels apart across, or 17.5 up and down. It's only tested that the text fits, and that a label moves to the nearest free place, with a line to its dip. One is left out only if the plot is full, which takes dozens of dips.

### Whole hertz
This switch is in the export's dialog, for a controller that takes no fractions. It's off in the example, and is one step to undo. Since the rounded profile is the one that's run, the switch can change the demands, what the parts feel and the verdict, by any amount.
- **Proved:** while it's on, each breakpoint goes to the nearest whole hertz, with a half going up, and keeps its level. Every frequency in an exported table is then a whole number, with dips or without. While it's off, nothing is rounded.
- **Proved:** there's no table exactly when two breakpoints would meet or one would be 0 Hz, and that axis is then judged as it was entered. It's only tested that the page, the dialog and the report name the first such breakpoints, and that Copy and Download are off.
- The switch changes nothing that you entered, which is proved for working out the results, and tested for pressing it.
- The chart draws the rounded line with the corners and slopes that you entered, and says so. The exported slopes are those between the rows as they're written. The dialog and the report say "Frequencies are rounded to whole hertz."

### Axes
Each axis has a tab, with its own name, duration, profile, fixture, slip table, parts and dips' switch. The shaker, the device's mass, the peaks, the deepest dip and whole hertz are shared. The panels, Import, Export and the standards work on the axis on show, and with several axes there's an overview.
- **Proved:** a test has one to six axes with different names, however it was made or changed. A name is refused exactly when it doesn't have 1 to 20 code points once it's trimmed, or differs from another only in capitals or in how an accent was typed.
- **Proved:** an axis's demands, verdict, dips and table are what they'd be if it were the only one, are never out of date, and aren't worked out again while its entries stay the same. Adding, renaming, removing or changing an axis leaves the others' own entries alone, though that's only tested for a duration.
- **Proved:** the test passes exactly when every axis does, fails exactly when one does, and is unchecked exactly when no limit is entered. The overview's headline names just the failing axes, in the tabs' order.
- **Proved:** a new axis is a copy with its dips off. It's only tested that it copies the one on show, and takes the first free name of Z, X, Y, Axis 4, Axis 5 and Axis 6.
- A duration is blank, or 0.1 to 100,000 minutes. It's proved that there's a total exactly when every axis has one, and the sum is only tested.
- Choosing a tab isn't a step to undo, and a half-typed entry or a drag stays with its own axis. Undo and Redo show the axis that they changed, or stay put for a shared entry. When the axis on show goes, the one nearest to its place is shown.
- A reload shows the first axis. The example has one axis, Z, and so does a test that was saved without axes. One that was saved without whole hertz has it off.

### The export and the report
- **Proved:** the exported table lists the tested profile, and has a column for the departure if it has dips. What's in the columns after the level is only tested.
- Levels have six digits, on the page too, and are rounded down, so that the file asks no more of the shaker or a part than the profile does. Importing a table with dips, downloaded or copied, gives back the original's levels to six digits.
- With several axes, a file is named as in X-profile-with-dips.csv, with _ for any character that a file's name can't have.
- The report is one file, test-report.html, with every axis. It has no date but the signer's, and its charts leave out the parts' curves. Its title is trimmed, and a blank one becomes "Untitled test".
- **Proved:** the report's last heading counts the departures, which are the dips in use and the axes in which rounding moved a breakpoint. It says "No departures" exactly when there are none, and each axis then runs just what you entered. It's only tested that there's otherwise a place to sign.
- **Proved:** an axis's lists have a row for each proposed dip, with its part, band, width and depth, and for each moved frequency, as entered and as rounded. It's only tested that the report has those rows, says which dips are in use, gives the g rms before and after rounding without dips, and calls that line "Rounded to whole hertz".

### Importing
Commas, semicolons, tabs, bars or spaces may part the columns. The headings are the last line that isn't blank above the first row, and lines above that are skipped. Capitals make no difference, and spaces part the headings only if they part the first row too.
- If the headings have as many cells as the first row, the level is the first column whose heading has "/Hz", "level", "PSD" or "ASD". The frequency is the first whose heading has "freq" or "Hz", and none of those four. Otherwise, or if either isn't found, the first two columns are read, and the whole line counts as the level's heading.
- If one heading has "Original" and one has "Departure", the table has dips, even if the cells don't match. The frequency is then the first column if no heading names it, the level is the first other column headed "Original", and the summary says so. Dips are proposed afresh.
- If the level's heading has "m/s", "m²/s", "m2/s" or "m^2/s", the levels are in (m/s²)²/Hz. They're divided by 9.80665² before their range is checked, and the summary says so. The page and the export stay in g²/Hz.
- Other columns are ignored, even a first column of labels. A bad row is refused with its line, as is one with nothing in the level's column, or a first row with a slip such as l0 or ~10 before a number. A first row whose frequency is a word, such as "about 10", is taken for the headings.
- A quotation mark never makes an import leave out a row. One that doesn't begin its cell, as in `12" head` or after a space, is an ordinary character. From the first row down, a quoted cell that isn't closed on its own line, such as a ditto mark, refuses the table with that line's number.
- A quoted heading may run over several lines. If it's never closed, or takes in a row, the table is refused with the line of its opening mark.

## Limits
An import can misread a table with no warning, so **check its summary's range and total before you replace the profile.**
- Whatever follows the level's cell is ignored. So with spaces between the columns, `80 +3 dB/oct` is a level of 3 g²/Hz, and `20 1.0 x 10-2` is a level of 1, which is 20 dB too strong. A bare `+3` is a level with any separator. Give each row its level, as 0.01 or 1e-2.
- No other heading or unit is understood, so kHz is read as Hz, and mm/s² as m/s². Levels in (m/s²)²/Hz come out nearly 20 dB too strong if the unit is written `(m·s⁻²)²/Hz`, or if a line such as `Z axis` comes between the headings and the rows.
- Headings don't match if the first row leaves off its last cell, if spaces part headings of several words, or if none names the frequency. The first two columns may then be the points' numbers or the slopes, and "m/s" anywhere on that line makes levels in g²/Hz nearly 20 dB too weak.
- A quoted heading that follows a space and has a comma in it is counted as two. So under `"No.", "Frequency, Hz", "PSD"`, the first two columns are read.
- A first row in full-width digits, such as `２０,0.01`, is taken for the headings and left out. A title that starts with a digit is taken for a row and refused.

The rest of the page has these limits.
- The standard profiles, and the published totals that test them, were written from memory. Compare one with your own copy before you rely on it.
- A saved test that can't be read gives way to the example, with no notice. After the next edit, its text is only in the browser's storage, under "setup.unread". A browser that's killed can lose the last minute's work.
- Starting from the example replaces every axis without asking. Undo brings them back, but not after a reload, and the page can't save a whole test to a file.
- The dips' switch stays on, out of sight, when its dips are gone, so the next dip that's proposed is in use at once. The headline and the export say so.
- With a rounded profile, the page's list of departures and the exported columns have only dips, and the page's legend and the export's dialog still say "original".
- A long profile with many dips is slow. With 10 dips, an edit held the page for about 1 s at 1,600 rows, 4 s at 6,400 and 17 s at 25,600, and reloading the last took 27 s.

## The code
In site/src, rules/ has the arithmetic and the claims, with no state or views. Start at its plan.stet, which puts them together for one axis, and names a profile's stages: entered, undipped (the original above), dipped and tested. There campaign.stet has the whole test, which is what's saved, and assessment.stet has a plan for each axis. The proofs end at that `Assessment`, which the page reads. The page adds a breakpoint only through adding.stet.

Outside rules/, bench.stet has the state, report/ writes the report, and the rest draws the page. What the page and the report both say is in wording.stet, axes/summary.stet and dips/listing.stet.

The page uses Stet's look, icons, data_table, undo, tabs, dialog, menus, toasts, tooltips, shortcuts and the file button from uploads. It leaves data_table's grid, since each number is checked against its neighbors in a field that's always there to tap. It leaves zoomable, since the chart's scales fit themselves and a drag on the chart moves a corner. The report's tables are plain HTML, since a page's parts can't be drawn into a file.
