# Shaker Test Profile

A page for planning a random vibration test. Drag the corners of the spectrum, and see whether the lab's shaker can run it and what each resonant part will feel. It runs in the browser with no server, and keeps your work there. It's written in Stet, whose pages are experimental, and it has been tried only in Chromium.

    stet run --watch    # serves it at http://127.0.0.1:8080, and needs Node 22.15 or later
    stet prove          # proves the claims
    stet test           # runs the tests, for which it needs Chromium
    stet release        # writes the site to site/dist

## Using it
- **Plan one to six axes,** in the tabs above the chart. Each has its own name, duration, profile, fixture, slip table, parts and dips' switch. The shaker, the device's mass, the peaks, the deepest dip and whole hertz are shared. The panels, Import, Export and the standards work on the axis on show, and with several axes an overview says which the shaker can't run.
- **Shape the profile.** Drag a corner, or press on the line to add one. The arrow keys nudge a corner, Delete removes it, and Escape calls off a drag. You can also type in the table, import one, or start from a standard.
- **Enter the masses and the shaker's limits.** A blank limit isn't checked. The strips under the chart show which frequencies the force, the velocity and the travel come from.
- **Add the resonant parts,** each with its frequency, its Q and what it tolerates. If a narrow dip would save a part, it's proposed. Dips change the test only while their switch is on.
- **Export** the table as CSV, or copy it. A table with dips also has the original level and the departure on each row, and importing it gives the original. "Whole hertz" rounds its frequencies for an older controller.
- **Report** downloads one HTML file for the customer, with every axis and every proposed dip. It ends with the number of departures and a place to sign, or says that there are none. Each dip in use is one, and so is each axis in which whole hertz moved a breakpoint.

## Axes
- An axis's demands, verdict, dips and exported table are just what they'd be if it were the only one. The test passes only when every axis meets every entered limit.
- A name is trimmed, has 1 to 20 characters, and must differ from the others in more than capitals. A duration is blank, or 0.1 to 100,000 minutes, and the minutes are totaled only if every axis has them.
- The slip table counts toward the force, but isn't payload.
- "Add an axis" copies the one on show with its dips switched off, and takes the first free name of Z, X, Y, Axis 4, Axis 5 and Axis 6. Any axis can be removed but the only one.
- The example, and a setup that was saved before there were axes, opens as one axis, Z.
- Undo and Redo show the axis that they changed, if it's there. Choosing a tab isn't a step, and a half-typed entry goes to the axis where it was typed.

## Whole hertz
- The switch is in the export's dialog, and is shared by every axis. It's off in the example and in older saves, it's one step to undo, and it changes nothing that you entered.
- While it's on, each breakpoint goes to the nearest whole hertz, with a half going up, and keeps its level. The slopes are those between the rows as they're written. The dialog and the report say "Frequencies are rounded to whole hertz."
- **The rounded profile is the one that's judged,** since it's the one that's run. So the switch can change the demands, what the parts feel and even the verdict. The chart draws the rounded line, with the corners and slopes that you entered, and says so. Wherever this file speaks of the original that's judged, dipped or exported, it then means the rounded one.
- **The report lists rounding as a departure,** once for each axis in which it moved a breakpoint that you entered. It gives each moved frequency as entered and as rounded, and the g rms before and after, without dips, and its chart calls that line "Rounded to whole hertz". An axis that has no table isn't rounded, and adds nothing for it. The page's list of departures and the exported table's columns have only the dips.
- **Dips are proposed afresh, with their corners rounded,** so they still protect their parts and raise no level, and the listed bands are those in the table. A dip's depth or width can differ from what it is with the switch off. A width that would lose a shoulder to rounding isn't allowed, except for a whole octave, whose shoulder is then made 1 Hz wide. That only happens under 7.5 Hz.
- **A width under an octave is allowed only if its rounded floor covers the whole half-power band.** The band is the resonance divided by Q wide, and is centered on it on a logarithmic axis. No floor goes past 20,000 Hz, so a part whose band does can only get a whole octave.
- **An axis has no table if two of its breakpoints would round to the same frequency, or one to 0 Hz.** Breakpoints have to stay in increasing order, and to drop or move one would change the test. The page, the dialog and the report name the first such breakpoints, Copy and Download are off, and that axis is judged as it was entered. Move or remove one, or switch it off.
- **Adding a breakpoint changes neither the rounded totals nor those of what you entered.** It goes at the nearest whole hertz, and has to be on both lines there. So it's refused if that frequency is taken, or if rounding has moved the line there, as it does on a slope with a fraction at either end. The page says why, for the button and for the chart. A row has no button if its segment's middle rounds onto an end.

## What an import understands
The headings are the last line that isn't blank above the first row, and capitals make no difference. Lines above that are skipped.
- If they have as many cells as the first row, the level is the first column whose heading has "/Hz", "level", "PSD" or "ASD". The frequency is the first whose heading has "freq" or "Hz", and none of those four. Otherwise, or if either isn't found, the first two columns are read, and the whole line counts as the level's heading.
- If one heading has "Original" and one has "Departure", the table has dips. The level is then the first column headed "Original", other than the frequency's, and the summary says so. Dips are proposed afresh, as for any profile. So that a dip never passes for the original, this holds even if the cells don't match or no heading names the frequency, which is then the first column. A row with nothing in the "Original" column is refused.
- If the level's heading has "m/s", "m²/s", "m2/s" or "m^2/s", the levels are in (m/s²)²/Hz. They're divided by 9.80665² before their range is checked, and the summary says so. The page and the export stay in g²/Hz.
- Other columns are ignored, even a first column of labels, and a bad row is refused with its line. A first row that has something near a number, such as l0 or ~10, and then a number is refused and not skipped. One whose frequency is a word, such as "about 10", is taken for the headings.
- Spaces part the headings only if they part the first row too.
- **A quotation mark never makes an import leave out a row.** One that doesn't begin its cell is an ordinary character, as in `12" head`, and so is one that follows a space. From the first row down, a quoted cell that isn't closed on its own line refuses the table, with that line's number. That includes a ditto mark.
- A quoted heading may run over several lines. If it's never closed, or takes in a line that reads as a row, the table is refused with the line of its opening mark.

## Limits
The owner has accepted these. **An import can misread a table with no warning, so check its summary's range and total before you replace the profile.**
- **A slope or "1.0 x 10-2" in the level's place is misread.** Whatever follows the level's cell is ignored. So with spaces between the columns, `80 +3 dB/oct` is a level of 3 g²/Hz, and `20 1.0 x 10-2` is a level of 1, which is 20 dB too strong. A bare `+3` is a level with any separator. Give each row its level, as 0.01 or 1e-2.
- **No heading or unit is understood but those above.** So kHz is read as Hz, and mm/s² as m/s². Levels in (m/s²)²/Hz are read as g²/Hz, nearly 20 dB too strong, if the unit is written `(m·s⁻²)²/Hz`, or if a line such as `Z axis` comes between the headings and the rows.
- **Headings that can't be matched are set aside, and the first two columns are read,** even if they're the points' numbers or the slopes. That happens if the first row leaves off its last cell, if spaces part headings of several words, or if none names the frequency. Then "m/s" anywhere on that line converts the levels, so a column in g²/Hz comes out nearly 20 dB too weak.
- **A quoted heading that follows a space and has a comma in it is counted as two.** So under `"No.", "Frequency, Hz", "PSD"`, the first two columns are read.
- A first row in full-width digits, such as `２０,0.01`, is taken for the headings and left out. A title that starts with a digit is taken for a row and refused.
- **A saved test that can't be read gives way to the example, with no notice.** After the next edit, its text is only in the browser's storage, under "setup.unread". A browser that's killed can lose the last minute's work.
- **Starting from the example replaces every axis without asking.** Undo brings them back, but not after a reload, and the page can't save a whole test to a file.
- **The dips' switch stays on, out of sight, when its dips are gone,** so the next dip that's proposed is in use at once. The headline and the export say so.
- With a rounded profile, the page's list of departures has only dips, and its legend and the export's dialog still say "original".
- **A long profile with many dips is slow.** With 10 dips, an edit held the page for about 1 s at 1,600 rows, 4 s at 6,400 and 17 s at 25,600, and reloading the last took 27 s.

## The rules that it keeps
The "original" here is the profile without dips. With whole hertz on it's the rounded one. Nothing limits how much rounding changes a demand, but the report lists it.

These gaps are shared by many rules:
- **The physics is only tested.** The proofs show what's done with each demand and with what each part feels, and not that those figures are right. They're compared with sums of thin slices and with published totals. How far a part flexes is only tested too.
- **What you see and download is only tested,** apart from the report's last heading and the places of the depth labels. So are typing, dragging, Undo and Redo, and reading imports and saved tests. Tests read back the page's figures and lines, and check them against the exported file on random setups.
- **Which widths a dip may have is only tested,** apart from the half-power band in whole hertz, and so is turning a width into frequencies. Where a rule says "allowed", its proof takes the program's word for it. In whole hertz, a dip's listed width is the one before rounding.
- **The proofs don't rule out stopping with an error.** For example, working out what a part feels gives up after 500 steps on a segment. The most extreme cases that are tested take under 150.

| Rule | Proved | Only tested |
|-|-|-|
| Breakpoints stay in strictly increasing frequency. | Every profile has two or more, in that order, however it was made or changed. | That a saved profile which is out of order is refused. |
| Adding a breakpoint on a segment changes no total, dip or verdict, whatever the switches and however dips overlap. | The rule is checked on every press, and a breakpoint that would break it is refused. That covers the totals of what you entered and of what's judged, with dips and without, to one part in 10¹², and exactly the dips, the verdict, its figure in dB and the parts that are over. Dividing a segment adds one breakpoint and changes no other. | That a breakpoint isn't refused without need, its level, the figure for what each part feels, and that the button and the chart both go through the check. |
| A profile passes only when every entered limit is met. | It passes exactly when at least one limit is entered and the demands meet all that are. If it passes, no breakpoint that's run is outside the frequencies entered for the shaker. | Only the shared gaps. |
| The page judges and exports the same profile. | The demands are worked out from the profile that the table lists: the dipped one if dips are in use, and otherwise the original. A table with dips has a column for the departure. | That the levels as they're written ask no more of the shaker or a part than the profile does, and what's in the columns after the level. |
| With whole hertz on, every frequency in an exported table is a whole number. | That holds for the profile that each table lists, with dips or without. Each breakpoint that you entered goes to the nearest whole hertz and keeps its level. There's no table exactly when two would meet or one would be 0 Hz. | The slopes, and where an added breakpoint goes. |
| Whole hertz changes nothing that you entered, and nothing at all while it's off. | Working out the results leaves your entries as they were. With it off, the original is just what you entered, and no dip is rounded to whole hertz. | That pressing the switch changes no other entry. |
| Exporting a table with dips and importing it gives back the original's levels, to six digits. | Nothing. | All of it, on random setups, for the file and the copied table. So is reading the headings, in random layouts and units. |
| A quotation mark never makes an import leave out a row. | Nothing. | All of it, with marks drawn all over tables of several layouts, and with drawn notes. |
| The meters and the names after "Past the limit" agree with the verdict. | The names are just the limits that are broken, and there are some exactly when it fails. No meter's figure is over 100% for a limit that's met, or under 100% for one that's broken. | The size of that figure. |
| If you lower the profile by as much as the verdict says, or raise it by no more than is spare, the shaker can run it, with dips on or off. | The original's demands pass when they're scaled by that many dB, and fail 0.1 dB higher. A figure is given unless the dips change the verdict, or 1000 dB wouldn't. The limit that's named is the most used of force, acceleration, velocity and travel. You're never told to lower the level while the payload or a frequency is past its limit. | That scaling the profile scales its demands like that, that a smaller rise passes too, and that dips add to no demand. Tests follow the advice on random and on extreme profiles. |
| Each proposed dip is listed as a departure. | Outside the listed bands, the dipped profile has just the original's breakpoints. With nothing listed, it is the original. Each dip has the part, the band and the depth that are listed, and is no deeper than you allow. | Rounding the depth that you allow down to a tenth, the power lost, and the table's "Reason". |
| A dip never raises a level, and cuts no more than is listed. | No breakpoint is above the original, or further below it than the deepest dip listed there. One on a dip's floor is down by at least that dip's depth, or to 1e-10 g²/Hz. One at the top of a shoulder isn't lowered, unless by another dip. The first and last frequencies don't move, and between them there's a breakpoint at every corner of the original and of each dip. | That the same holds between breakpoints. Also finding the original's level between its own breakpoints, turning dB into a ratio, and the shoulders' shape. |
| A dip protects its part. | When a dip is found, its part is over its tolerance, and the dip brings it within. At that point, no narrower allowed dip would do, even at the greatest depth, and nor would one 0.1 dB shallower. "Shaken too hard" names just the parts that are over their tolerance under the profile that's judged. | That later dips don't undo it. |
| In whole hertz, the floor of a dip under an octave covers its part's half-power band. | That holds for every listed dip, with its corners as they're rounded. | Working out the band's edges. |
| Every listed dip is needed. | Without it, some part that's within its tolerance would be over, with the one exception below. Dropping a dip keeps the others' parts, widths, depths and order, and never leaves more parts over. None of a dropped dip's breakpoints is left behind. | That the earliest found dip is the one that goes, and that the levels are then just those of the other dips. |
| The page says that no dip is enough for a part only when that's so. | It names just the parts that all the listed dips leave over their tolerance. For each, no further dip of an allowed width, at the greatest depth that you allow, would protect it. | That a shallower dip wouldn't either, and the order of the parts. |
| An axis's demands, verdict, dips and table are what they'd be if it were the only one. | They come from just its own entries and the shared ones, and are never out of date. Adding, renaming or removing an axis, or changing its profile, masses, parts or dips' switch, leaves the other axes' own entries as they were. An axis whose entries are the same isn't worked out again. | Changing a duration, that the panels show and change the axis on show, and where a half-typed entry goes. |
| The test passes only when every axis meets every entered limit. | It passes exactly when every axis does, fails exactly when one does, and is unchecked exactly when no limit is entered. The headline's list has just the failing axes, in the tabs' order. | The overview's rows and the tabs' marks. |
| A test has one to six axes, with different names. | That holds however it was made or changed, and capitals don't make a name different. A name is refused exactly when it's the wrong length once trimmed, or is like another's. A new axis is a copy with its dips off. There's a total duration exactly when every axis has one. | Which name a new axis takes, and the total itself. |
| The report lists every departure, and says that there are none only when every axis runs the profile that you entered. | Its last heading says "No departures" exactly when no axis has a dip in use or a breakpoint that rounding moved, and each axis then runs just what you entered. Otherwise it counts the dips in use and those axes. An axis's lists have a row for each proposed dip, with its part, band, width and depth, and for each moved frequency. | Putting those rows in the file, "In use" or "Not in use", the g rms before and after rounding, the chart's legend and the place to sign. |
| No depth label lies over another. | Any two are at least 63.5 pixels apart across, or 17.5 up and down. | That the text fits in that room, and that each dip gets a label. |
| The search for dips ends. | It ends for every setup. | That it ends soon, after one or two turns for each part. A drag's speed was measured by hand. |

The exception: a needless dip is kept if dropping it would let another part be helped, and yet leave no fewer parts over their tolerances. Otherwise two parts could trade places forever. That takes a part so near its tolerance that the arithmetic's last digit decides, and no setup that does it is known.

## What was decided
The brief left these open, and the owner has agreed to which part is worst, which dips are allowed, their shoulders and floors, how imports are read and which dips are needless, to what's said of titles, reloads, files' names and depth labels, and to how whole hertz is judged. The page's "How it's worked out" has the physics.
- With no limits entered there's no verdict. The verdict is about the shaker alone, and the parts have their own.
- The verdict's figure in dB, and the limit that it says has that much to spare, are those of the original profile without any dips, since dips are proposed afresh at each level. The figure is the last tenth of a decibel that passes. If the test passes with its dips and the original wouldn't, there's no figure, and it says "It fits only with the dips." The headline, the demands, the meters and the names after "Past the limit" are those of the profile with its dips, when they're in use.
- A demand that equals its limit passes. Demands are rounded to ten digits first, so that float noise can't decide a tie.
- Force and acceleration limits are rms, velocity is peak, and travel is peak to peak. Peaks are 3σ unless you change that.
- A dip is centered on its part, 1/24 to 1 octave wide, and no deeper than you allow. Its floor has to reach the profile and, unless the dip is a whole octave, cover the part's half-power band, to the nearest hundredth of a hertz. Where two overlap, their depths don't add up: the deeper counts at each of their corners, and the cut in dB runs straight from one such corner to the next, whatever breakpoints of the original lie between. A shoulder is at least 0.01 Hz wide, and a floor that runs into 0.1 or 20,000 Hz stays flat to the end. No level is cut below 1e-10 g²/Hz.
- Dips are found one at a time, worst part first, which is the one that the original takes furthest over its tolerance. Each gets the narrowest dip that works, and then the shallowest. It keeps that width and depth, so an earlier dip may end up deeper than it needs to be.
- A part that the other dips bring within reach of a dip of its own gets one, which is listed and exported like any other. Such parts are taken after the rest, each time the worst that can be helped, until no more can be.
- Then the earliest found dip without which every part that's within its tolerance stays within it is dropped. Any part that can now be helped is, and this repeats until no dip can be dropped. The others keep their width, depth and order, and a dropped dip leaves no trace. A dip is listed under the part that it was found for, even if only another part still needs it. If a part is over its tolerance at the end, the page says that no dip is enough for it.
- Frequencies are from 0.1 to 20,000 Hz in hundredths, and levels are from 1e-10 to 1000 g²/Hz. In the table and the export, levels have six digits and are rounded down, so the file of a profile that passes isn't past a limit.
- An entry is stored when you press Enter, leave its field or touch the chart. A change in the middle of a drag keeps the drag as it stands, and Escape or Undo calls it off.
- With whole hertz on or off, a breakpoint is also refused in two rare cases where it would change a result: in a dip that stops at 1e-10 g²/Hz, and when a figure is so near its limit or tolerance that the arithmetic's last digits decide.
- The keyboard adds a corner only in the middle of a segment. Moving it from there changes the totals unless its level is typed too.
- An entry that's out of range or out of order is refused, and so is one such as 2,200, which could be either of two numbers.
- A title is trimmed, and a blank one becomes "Untitled test". A name's characters are Unicode code points, and two names that differ only in how an accent was typed count as the same.
- A reload shows the first axis. Undoing a shared entry stays on the axis on show, and when that axis goes, the one nearest to its place is shown. Choosing a tab in the middle of a drag keeps the drag on its own axis.
- With several axes, an export is named as in X-profile-with-dips.csv, with _ for any character that a file's name can't have. The report is test-report.html. It has no date but the signer's, and its charts leave out the parts' curves.
- A depth label that would lie over another moves to the nearest free place, with a line to its dip. It's left out only if the plot is full, which takes dozens of dips, and the dip is still listed.
- A version of the page from before there were axes can't read what this one saves, and shows the example. One from before whole hertz reads it, and forgets the switch.
- The standard profiles, and the published totals that test them, were written from memory, so compare one with your own copy before you rely on it. The example's shaker is made up.

## The code
In site/src, rules/ has the arithmetic and the claims, with no state or views, and its plan.stet puts them together for one axis's `Setup`. There campaign.stet has the whole test, which is what's saved, and assessment.stet has a plan for each of its axes. The proofs end at that `Assessment`, which the page reads. The page adds a breakpoint only through adding.stet. bench.stet has the state, report/ writes the report, and the rest draws the page.

The page uses Stet's look, icons, data_table, undo, tabs, dialog, menus, toasts, tooltips, shortcuts and the file button from uploads. It leaves data_table's grid, since each number is checked against its neighbors in a field that's always there to tap. It leaves zoomable, since the chart's scales fit themselves and a drag on the chart moves a corner. The report's tables are plain HTML, since a page's parts can't be drawn into a file.
