# Reviews

## 2027-01-09, at 405b890

### What was tried

All of it was in the built page, in Chromium.

- About 970 generated hospitals, with stairs, elevators and chosen corridors. Their arrows, stairs symbols, tallies and gaps agreed with a separately written model, as opened, after mending and after shortening. About 3,000 random uses of the controls brought no panic.
- A choice through turning, reordering, splitting, Undo, a second tab, a reload, a crash and replacing the plan. None was lost.
- Files that are cut short, repeat an entry, name a missing corridor, or have huge numbers or odd text. A full storage, a damaged saved plan, and printing in dark mode.
- 600 junctions with 200 destinations. An edit took about 1 s, mending 3 s and shortening 29 s.

### Bugs, worst first

Points are (east, north) in metres, on level 1.

**1. An arrow that could mean two corridors gets no warning unless a trail follows that very line, even if it's a wheelchair line and one of the two is stairs.**
- Input: junctions 1 Door (0, 0) with street doors on the south, 2 Lobby (0, 20), 3 Hall (0, 60) in the Blue Zone, 4 Ward (10, 60), and 5 (-20, 20) with Pharmacy. Corridors 1–2, 2–3 and 2–5, and stairs 2–4. J2-S has Pharmacy, and a step-free Blue Zone that points along Hall.
- Right: a warning. Corridor 2–3 and the stairs both head north, and README.md says "If two share one, an arrow along it is reported as unclear."
- Seen: Blue Zone is drawn and scheduled as straight ahead, with the wheelchair. "2 of 2 trails arrive", and neither the Signs tab nor the drawings warn of anything. Put a destination at Hall, and the same arrow is reported as unclear. A sign that only those on their way out would read gets no warning either.

**2. "Add the line" and "Add every missing line" can leave the gap there, and break a trail that arrived.**
- Input: junctions 1 Door (0, 0) with street doors on the south, 2 Lobby (0, 20), 3 (0, 40) in the Blue Zone with Pharmacy, 4 (20, 20) and 5 (30, 15). Corridors 1–2, 2–4, 4–3 and 2–5, and stairs 2–3. J2-S has just Blue Zone. 1 of 2 trails arrive, and the step-free one has a gap at J2-S. Press either button.
- Right: the trail that arrived still does. README.md offers a button for a gap "that a line would mend", and this line doesn't, since 2–4 and 2–5 both head east.
- Seen: step-free Pharmacy is added, and "0 of 2 trails arrive". Both now drop out at J2-S, where "The arrow could mean two ways". The new gap is listed, and Undo takes it back.

**3. Two names that differ only in the shape of an apostrophe can both be added.**
- Input: add the destination "Children's Ward", and then "Children‘s Ward" (U+2018) or "Childrenʼs Ward" (U+02BC), with another French name. Or do it in French, with "Chirurgie d’un jour" and "Chirurgie dʼun jour".
- Right: the second is refused, as it is with ’. README.md says that names that differ only in "the shape of an apostrophe count as the same".
- Seen: it's added with no warning, and the saved file opens again with none.

### For the owner to decide

README.md names each of these. Each was seen, and could hurt someone.

- **Should mending warn when it undoes a choice?** In the ticket's Loop, replace corridor 3–4 with a long way round, by (0, 130) and (30, 130). Point Pharmacy on J2-S along Main Hall, and add every missing line. Visitors walk to Main Hall, are told to turn back, and then take 2–4, which the choice was meant to avoid. It says "8 of 8 trails arrive", with no warning.
- **Should shortening take visitors round a chosen line?** Swapping names for Blue Zone on an earlier sign sent Pharmacy's visitors through a ward, so that they never met the chosen line. The look said only "5 m longer".
- **Should a step-free ramp's slope be checked?** One that's 1 m long and climbs four levels counts as step-free, with no warning.
- **Should a sign's code never be used again?** Remove the highest junction and add another, and it gets the same number, so its signs get codes that may have been ordered already.
- **Should a saved plan that can't be read be offered as a download?** With its last 20 characters cut off, the page warns and opens the example. The planner has no way to get at their work.

## 2027-01-09, a second review, at 6c3905c

The code hasn't changed since the review above, so its bugs and questions still stand. The bugs here are numbered on from those.

### What was tried

The first review was mostly of the rules, so this one was of how a plan gets in and out. All of it was in the built page, in Chromium.

- The pen, dragging (also zoomed in), double clicks, a click away from a half-typed field, numbers that are refused, Undo's key in a field and a dialog, and a form that's left and come back to.
- The printed PDF, with 40-line panels and long French and Inuktitut names. Nothing was lost, though a tall first panel left page 1 with only its title.
- The SVG file and the schedule, with markup, formulas, control characters and a level below zero. Plan files with a byte-order mark (opened), and in Windows-1252 and UTF-16 (refused, but as "empty").
- A tower of 15 levels, with 8 elevators, 6 entrances and 150 destinations. An edit took 0.6 s, mending 1 s and shortening 12 s.
- Shortening signs that no trail from an entrance reads.

### Bugs, worst first

Points are (east, north) in metres, on level 1 unless it says otherwise. Each plan below has junction 1 Door (0, 0) with street doors on the south, junction 2 Lobby (0, 20), and a corridor 1–2.

**4. A corridor that's drawn onto a slanting one, or onto a ramp, can look joined and not be. The fork's gap then goes unreported.**
- Input: junctions 3 (60, 50) with Pharmacy and 4 (25, 70), a corridor 2–3, and no signs. Choose junction 4, press "Draw corridors", and click the centre line of 2–3, at (26, 33).
- Right: 2–3 is split, or there's a warning. README.md says "A new junction splits the corridor that it's put on." A click on the same line at (30, 35) does split it, and gives "0 of 2 trails arrive", with a gap at the unsigned fork.
- Seen: junction 5 is put at (25, 35), and joined only to 4. The map draws it on the corridor, as a fork. There's no warning, "2 of 2 trails arrive", and the report says "Every destination is reached".
- A ramp does the same, even with the junction exactly on its line. Put junction 3 at (0, 80) on level 2, with 2–3 a ramp, and 4 at (30, 50), and click at (0, 50). README.md leaves ramps out of its rule for crossings, but not out of this one.

**5. A look at another of the five tabs changes the junction in a half-filled destination form, and the destination is saved at the wrong place.**
- Input: junctions 3 Hall (0, 60) with Pharmacy, 4 (-20, 20) with Lab and 5 (30, 20) with Cafe, each joined to 2. J2-S has all three. Under Destinations, type "MRI" and "IRM", and choose Hall under "At junction". Open Trails, come back, and press "Add destination".
- Right: MRI is at Hall, and "6 of 8 trails arrive", as happens without the look. The planner chose no other junction, and the form keeps the rest of what they entered.
- Seen: the names are still there, but "At junction" has become Door, with no message. MRI is saved there, so "8 of 8 trails arrive" with no sign for it.
- A move is lost in the same way. Edit Lab, choose Hall, change its French name, open Corridors, come back and press "Save changes". The name is saved, and Lab stays at junction 4.

**6. A click on a junction that slips by two or three pixels can move it, and change an arrow.**
- Input: junctions 3 Hall (7, 38) with Pharmacy and 4 (-20, 20), each joined to 2. J2-S has Pharmacy, straight ahead. Under Corridors, in a window 1400 pixels wide, press on the centre of Hall, slip 3 pixels to the right, one at a time, and let go.
- Right: Hall is chosen, and stays where it was typed. The hint says "Choose a junction to change it, or drag it to move it", and the pointer moved 0.6 m and never left the marker.
- Seen: Hall jumps to (10, 40), and Pharmacy now bears right in the drawing. There's no message, and it still says "2 of 2 trails arrive". Undo puts it back, if the planner notices. In the example, a slip of 2 pixels near the Atrium's right edge moved it 5 m.

### For the owner to decide

Each was seen, with no warning.

- **Should shortening leave alone, or flag, a sign that no trail from an entrance reads?** README.md says that the way between departments isn't checked, and shortening can make it wrong. Both times below, the look listed the change and said "No trail gets longer."
  - It can send people to the wrong elevator. Add 3 Ward (0, 60), Elevator A at (-10, 20) and Elevator B at (40, 20), each joined to 2. Both stop on level 2, where Imaging and Lab are at B's landing, which isn't joined to A's. J2-N has those two, Ward, and Admitting at the Door, and the limit is 3. Imaging and Lab are swapped for "Elevator A", which leads to neither.
  - It can leave only stairs. A J2-N with Ward, Blue Zone by stairs, and step-free Imaging and Lab in that zone lost both of its wheelchair lines.
- **Should an elevator whose stops are far apart get a warning?** With Elevator A at (0, 20) on level 1 and at (300, 20) on level 2, the step-free trail arrives by a ride that can't exist. One wrong letter would do that.
- **Should street doors count as a way on?** A visitor who comes to an unsigned junction with street doors straight ahead, and a corridor to the right, is counted as turning right.
- **Should an arrow that fits both an elevator's doors and a corridor be reported as unclear?** With both on the north, Elevator A and a destination down that corridor share one arrow, and every trail arrives.
- **Should a pasted name that's too long be refused, and not cut?** "Centre régional de cancérologie et de radio-oncologie, pavillon Sud" is saved as "…, pavil".
