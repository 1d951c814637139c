# Reviews

## 2027-01-09, at 405b890

### What was tried

All of it was in the built page, in Chromium.

- About 970 generated hospitals, with stairs, elevators and chosen corridors. Their arrows, stairs symbols, tallies and gaps agreed with a separately written model, as opened, after mending and after shortening. About 3,000 random uses of the controls brought no panic.
- A choice through turning, reordering, splitting, Undo, a second tab, a reload, a crash and replacing the plan. None was lost.
- Files that are cut short, repeat an entry, name a missing corridor, or have huge numbers or odd text. A full storage, a damaged saved plan, and printing in dark mode.
- 600 junctions with 200 destinations. An edit took about 1 s, mending 3 s and shortening 29 s.

### Bugs, worst first

Points are (east, north) in metres, on level 1.

**1. An arrow that could mean two corridors gets no warning unless a trail follows that very line, even if it's a wheelchair line and one of the two is stairs.**
- Input: junctions 1 Door (0, 0) with street doors on the south, 2 Lobby (0, 20), 3 Hall (0, 60) in the Blue Zone, 4 Ward (10, 60), and 5 (-20, 20) with Pharmacy. Corridors 1–2, 2–3 and 2–5, and stairs 2–4. J2-S has Pharmacy, and a step-free Blue Zone that points along Hall.
- Right: a warning. Corridor 2–3 and the stairs both head north, and README.md says "If two share one, an arrow along it is reported as unclear."
- Seen: Blue Zone is drawn and scheduled as straight ahead, with the wheelchair. "2 of 2 trails arrive", and neither the Signs tab nor the drawings warn of anything. Put a destination at Hall, and the same arrow is reported as unclear. A sign that only those on their way out would read gets no warning either.

**2. "Add the line" and "Add every missing line" can leave the gap there, and break a trail that arrived.**
- Input: junctions 1 Door (0, 0) with street doors on the south, 2 Lobby (0, 20), 3 (0, 40) in the Blue Zone with Pharmacy, 4 (20, 20) and 5 (30, 15). Corridors 1–2, 2–4, 4–3 and 2–5, and stairs 2–3. J2-S has just Blue Zone. 1 of 2 trails arrive, and the step-free one has a gap at J2-S. Press either button.
- Right: the trail that arrived still does. README.md offers a button for a gap "that a line would mend", and this line doesn't, since 2–4 and 2–5 both head east.
- Seen: step-free Pharmacy is added, and "0 of 2 trails arrive". Both now drop out at J2-S, where "The arrow could mean two ways". The new gap is listed, and Undo takes it back.

**3. Two names that differ only in the shape of an apostrophe can both be added.**
- Input: add the destination "Children's Ward", and then "Children‘s Ward" (U+2018) or "Childrenʼs Ward" (U+02BC), with another French name. Or do it in French, with "Chirurgie d’un jour" and "Chirurgie dʼun jour".
- Right: the second is refused, as it is with ’. README.md says that names that differ only in "the shape of an apostrophe count as the same".
- Seen: it's added with no warning, and the saved file opens again with none.

### For the owner to decide

README.md names each of these. Each was seen, and could hurt someone.

- **Should mending warn when it undoes a choice?** In the ticket's Loop, replace corridor 3–4 with a long way round, by (0, 130) and (30, 130). Point Pharmacy on J2-S along Main Hall, and add every missing line. Visitors walk to Main Hall, are told to turn back, and then take 2–4, which the choice was meant to avoid. It says "8 of 8 trails arrive", with no warning.
- **Should shortening take visitors round a chosen line?** Swapping names for Blue Zone on an earlier sign sent Pharmacy's visitors through a ward, so that they never met the chosen line. The look said only "5 m longer".
- **Should a step-free ramp's slope be checked?** One that's 1 m long and climbs four levels counts as step-free, with no warning.
- **Should a sign's code never be used again?** Remove the highest junction and add another, and it gets the same number, so its signs get codes that may have been ordered already.
- **Should a saved plan that can't be read be offered as a download?** With its last 20 characters cut off, the page warns and opens the example. The planner has no way to get at their work.
