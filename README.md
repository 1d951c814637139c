# Hospital Direction Sign Builder

This web page helps a planner design a hospital's direction signs in English and French. You lay out the corridors and choose what each sign names. The builder works out the arrows, follows the signs from every entrance as a visitor would, tells you where people would get lost, and draws the signs for printing.

It has no server. Your plan is kept in the browser, where it outlasts a crash, and you can save it to a file. The page is written in Stet, and these commands work from this folder.

    stet run --watch    # serves it at http://127.0.0.1:8080
    stet test           # runs the tests, some of them in Chromium
    stet prove          # proves the claims
    stet release        # writes the site to site/dist

## The words that it uses

- A **junction** is a numbered point on one level, and **corridors** run between junctions. A junction may be in a coloured **zone**, and may have an elevator's stop. One with street doors is an **entrance**.
- A **sign** hangs on one side of a junction. Sign J2-S faces south at junction 2, so it's read by people who come from the south, and by nobody else.
- A **block** is one thing that you put on a sign: a destination, a zone or an elevator. It's either **plain** or **step-free**, and has no arrow. You can mark it **Keep**, or give it a **chosen corridor** to point along.
- A **line** is what the builder makes of a block. It has the English and French names, and an arrow.
- A **panel** is the face of a sign, with its lines grouped by their arrows.
- A **trail** is the way that a visitor goes from one entrance to one destination by following the signs.
- A **pick** is a visitor's choice of elevator, where a panel lists several that would do.
- A **gap** is a place where a trail breaks before it reaches its destination.

## Your first plan

The page opens on a made-up hospital that has three gaps. These steps sign a small one of your own, and a test runs them as they're written.

1. Open the **Plan** menu, choose **Start a new plan…**, and press **Replace**. The Corridors tab shows a Main Entrance and a Lobby, with the Lobby chosen. The tally at the top says "No trails yet".
2. Set **Heading** to west, and press **Add corridor**. Junction 3 appears 20 m west of the Lobby. Press **Lobby** in the list of junctions, set **Heading** to east, and press **Add corridor** again. Junction 4 appears 20 m to the east.
3. Open **Destinations**, and choose junction 3 under **At junction**. Type "Pharmacy" and "Pharmacie" as the names, and press **Add destination**. Add "Dialysis" and "Dialyse" at junction 4 in the same way. The tally says "0 of 4 trails arrive", since each destination has one trail by any route and one that's step-free.
4. Open **Signs**. Two gaps are listed below the map, and the first is "Pharmacy drops out at Lobby, level 1". Click junction 2 on the map, press **S** beside "Sign facing", and press **Hang a sign here**.
5. Type "Pharmacy" in the field that says "Add a place, zone or elevator", and press Enter. The panel shows Pharmacy and Pharmacie with a left arrow, and the tally says "2 of 4 trails arrive".
6. Press **Add the line** beside the gap that's left. Dialysis gets a right arrow, and the tally says "4 of 4 trails arrive".
7. Open **Trails** to see what a visitor sees, a sign at a time. The one on show "Takes the only way on", "Follows “Pharmacy”: left" and "Arrives".
8. Open **Drawings**, and press **Print**. You get a drawing of J2-S, 900 mm by 374 mm, and a report that says "Every destination is reached from every entrance, by any route and step-free."

In a larger plan, you can also drag junctions, draw with the pen under **Draw corridors**, and mark stairs, street doors, elevators and zones. The Signs tab has **Add every missing line**, and lists the panels that are too long. The Drawings tab downloads a panel as a full-size SVG file, and the schedule of every line as CSV. **Hospital settings…** renames the zones, sets the most lines on a panel, and can put French first.

## The rules, and how each is checked

Each rule is listed under one of three headings.

- A rule that's **proved** holds for every plan, and `stet prove` fails if it doesn't.
- A rule that's **checked on every call** is tested by the page each time, before it uses the answer.
- A rule that's **only tested** has been tried on examples, or on generated hospitals. So has anything that isn't called proved here, including all that the page shows, prints, saves or downloads.

Working out routes, panels and trails is proved to finish, and not to crash unless a route's length overflows 64 bits. What's proved of anything else, such as mending or shortening, holds if it does finish.

### The building

These are proved:
- After any change, no corridor, destination, sign, Keep mark or chosen corridor refers to something that has gone, and each chosen corridor leaves its sign's junction.
- No file is opened that has two junctions at one point of a level, or two destinations that share a name, and none of the builder's edits brings that about.
- Adding, marking or removing one corridor leaves the others' stairs alone, and stairs to a new junction are recorded as stairs.
- Moving a junction never removes stairs, makes a ramp, or makes one climb more levels. A ramp is a corridor between levels that isn't marked as stairs.

This is checked on every call:
- A file or the browser's saved plan is read only if all that it refers to is there, and its chosen corridors leave their signs' junctions.

These are only tested:
- A new corridor to another level starts out as stairs, and the forms pass on what you tick. Moving a junction to another level marks the corridors that then climb. Moving it back doesn't unmark them, but Undo does.
- Corridors meet only at their ends, so a new junction splits a level corridor that it's on, and both halves keep any stairs. A ramp or stairs between levels is never split.
- A corridor that's typed in splits one that it ends within 2 m of. A click of the pen splits each one that the click or its junction is on, across the 6.2 m that the map draws.
- The pen's junction goes to the nearest 5 m, or to the centre line if that would miss the corridor or change its heading.

### Destinations and files

These are only tested:
- Names count as the same if they differ only in case, spacing, invisible characters or ' for ’. A form refuses a name that has only invisible characters.
- The destination form starts at the junction that's chosen, and keeps it from the first thing that you enter until you save. Only the form's own list, or the map beside it, changes that.
- If that junction is removed, or Undo brings back a plan in which its number is another's, the form keeps the rest and asks for a junction. Undoing the removal doesn't put it back in the form.
- A file is refused if it has a field that the builder doesn't know, or a corridor that doesn't say whether it has stairs.
- A plan that an earlier version left in the browser still opens, even if two junctions share a point or two destinations a name. Saving it to a file tells you that the file won't open again.
- The schedule has each line's words as they're lettered, with an elevator's levels, under English and French whichever is first. Its last column lists the line's pictograms: the zone's by its English name, then "elevator", "stairs" and "wheelchair".
- In the schedule, a name that a spreadsheet would run as a formula, such as "+15 Walkway", gets a ' before it. That mark isn't lettered.

### Lines and arrows

The easiest route is the shortest, where a ride in an elevator counts as 30 m and each level that's climbed on foot adds 10 m.

These are proved:
- A line starts its reader on the easiest route to what it names, unless you choose its corridor. Routes use the plan's own corridors, stairs and elevators, and overlook none.
- An arrow has its corridor's heading, which is the nearest of eight. It points left, right, forward or back just when the corridor does for the person who faces the sign.
- At the end of its route, an elevator's line points at its doors, and any other line has no arrow.
- A line has one arrow for both languages, and is grouped under that arrow. Its names are its own block's English and French, in the hospital's order, and neither is empty or all spaces. An elevator's line has just the levels that it stops at.
- The route of a step-free line or an elevator's line has no stairs. Any other line gets the stairs symbol just when its route has stairs somewhere, and no line has both that and the wheelchair.
- A block is on its panel if it has a route, and is listed as left off if it has none.

These are only tested:
- Corridors are measured to the nearest metre, and the groups on a panel keep to one order.
- The page, the SVG file and the schedule show each arrow the right way round, with both names beside it and an elevator's levels in words. No words or symbols on a panel overlap, and each stands out from its background.
- A block that's left off is pointed out in its sign's list and under its drawing.

### Choosing a corridor

Each block has a choice, "Points along". It starts as "Easiest route", and can be any corridor that leaves the sign's junction.

These are proved:
- The line has that corridor's arrow, whichever way its sign faces. The choice has no effect while what the block names is at this junction.
- The line's route is that corridor, and then the easiest way on that doesn't come back through this junction. The rules above go by that route, so a step-free block or an elevator's is left off if its corridor has stairs, or every way on does.
- Choosing a corridor changes nothing else in the plan, and no other line's arrow. Mending and shortening change no choice, so the lines that they add take the easiest route.

These are only tested:
- A choice is saved with the plan, and is one step for Undo. It keeps to the near half of a corridor that's split, and goes back to "Easiest route" if the corridor is removed.
- A choice, like a Keep mark, belongs to one block of one sign. Both stay when the block is moved or made step-free, or the sign is turned, and both go when the block does.
- The corridors are listed in the order of their far junctions' numbers, and the number is shown where two have one name.

### Visitors and trails

Every destination in the list counts as advertised. A visitor knows their destination's name, zone and level, and has arrived on reaching its junction.

These are proved:
- There's exactly one trail for each entrance, destination and kind of visitor. One kind takes any route, and the step-free kind never takes stairs or follows a line with the stairs symbol.
- A visitor looks for their destination's name, then for its zone if they're outside that, then for an elevator that stops on both levels.
- A visitor never guesses. With no such line, they carry on only if there's just one way on and it isn't an elevator. Every way counts but the one that they came by, even if it leaves on the same side.
- If their best lines are for several elevators, they may pick any. They keep to the last elevator whose own line they followed, on any later sign that lists it, while it's of use to them. Following a name or a zone in between doesn't make them forget it.
- They stop short only if they have no one clear way that they can take, or are going in a circle.
- A trail arrives only if every pick does. The tally is right, and there are no gaps just when every trail arrives.
- Every place where a visitor can be stopped short is a gap, and if they can go in a circle, a circle is reported. Each gap lists only trails that fail there, once each.
- A gap's reason is true. If the visitor has no route from there, the reason is that no corridor or elevator leads there, or that every route has stairs.

These are only tested:
- Of two lines for one destination, zone or elevator, a visitor takes the one that's meant for them. Only a file can give a sign two lines for one elevator.
- An elevator's line has them ride to their destination's level.
- A trail has a gap where it follows an arrow that fits two corridors, or rides to a level where its elevator has two stops. Each reason is shown as its own sentence.
- A circle is a pick that could go round for ever, and it's reported at each place where a first lap ends. Walking a corridor again for another elevator isn't a circle, if they then go on.
- The table under Trails counts a trail once for all its picks, and shows a pick that breaks if there is one. A gap shows a pick that ends there. The visitor on show keeps their picks while you edit the plan.

### Mending gaps

"Add the line" adds the block that one gap's sign lacks, and "Add every missing line" mends in that way until no line is missing.

This is proved:
- Adding every missing line changes no junction, corridor or destination.

These are only tested:
- Adding every missing line comes to an end, and leaves none missing.
- A gap has no "Add the line" if its line is there already with a chosen corridor. It names the sign whose choice to look at, and does that only if the choice leaves its block off or leads into a circle. A circle gets that button if a line is missing at any of its wrong turns.
- A chosen corridor on a zone's or an elevator's line doesn't stop a name from being added beside it. Nor does a chosen route with stairs stop a step-free line.

### Warnings

A warning stands above every tab and on the printout. It changes no trail, so trails are followed as if two names could be told apart, and as if two corridors that cross didn't meet.

It's proved that each of these lines gets a warning:
- Its arrow fits two corridors, whether or not a trail follows it, and even if one of them is stairs.
- A visitor follows it along its chosen corridor and later comes back to that junction, from any side and by any picks.

It's only tested that no other line gets those warnings, and that each clash below gets its own. For the first two, it's also proved that the plan has some warning.
- Two junctions are at one point of a level.
- Two destinations, zones or elevators in the building share an English name or a French one.
- One thing's English name is another's French, or a name from a file has only invisible characters.
- A junction's centre is drawn on a corridor that it isn't joined to, on either level of one that climbs. That includes a junction that's drawn where two corridors meet, but not one just beyond a dead end.
- Two corridors cross, stairs or not, with all four ends on one level.

### Shortening the panels

A panel is too long if it has more lines than the hospital's limit, which is from 3 to 20 and starts at 9. Blocks that are left off don't count. "Shorten the panels" opens a preview of what would change, and "Apply" makes that change as one step for Undo.

These are proved:
- Shortening changes nothing but the blocks of panels that are too long.
- It never removes a block that's marked Keep, has a chosen corridor (even one that has no effect just now), names an emergency destination, says "You are here" or is left off.
- It removes only lines that some trail followed, as the plan stood when you pressed the button, since nothing checks the people who read any other.

These are checked on every call. Every trail is followed in the plan before and after, and no change is offered if one is harmed. That check is proved to enforce the first two rules, whichever elevators are picked, and is only tested for the third.
- A trail that arrived still does, nobody is stopped in a new place or for a new reason, and only a trail that had a circle has one.
- A trail that arrived is no longer than it was, or else is within 50 m of its easiest route. An emergency trail gets no longer at all. A trail is as long as its longest pick. A broken one has no length, so it may be mended by any route, or reach its old gap by a longer one.
- No circle closes in a new place, and nobody newly follows one elevator's line and then another's. A visitor who already gave up A for B may still do that, but no other pair is allowed them.

These are only tested:
- That check never fails, since each change is judged against the plan as it was before you pressed the button. The same plan always gives the same answer.
- Shortening swaps names for a zone or an elevator that their visitors can follow, and that line replaces every name that it can. A new line has to replace two, and takes the first one's place. One that's there already may replace a single name, even if no trail followed it, and one that's dropped and then swapped back in keeps its place.
- A new zone line is step-free only where the plain one has stairs. If the two do equally well, the zone gets the step-free one.
- Long panels are listed longest first, and are taken in that order. Among one panel's swaps, it prefers the one that saves most lines, then the one that adds least walking over all the trails that arrive, then the nearer zone or elevator. How near a zone is goes by its step-free route, if it has one.
- Once every panel has run out of swaps, it drops lines, the last first. It leaves a panel alone as soon as that fits, and goes on until no long panel can lose a line, or swap two names for one.
- A trail follows a line if any pick goes on by it, even if it breaks later. A line that stops its visitors with an unclear arrow isn't followed. Shortening may bring trails to a line that had none, and a second press may then remove it.
- The preview lists just what changes. For a panel that stays too long, it names the lines that stay because no trail follows them. It's worked out again if another browser tab changes the plan.

## Limits

- Stet's pages are experimental, and this one has been tried only in Chromium.
- There are six zones, eight elevators and levels from -9 to 99. Names have up to 60 characters, and a longer one that's pasted is cut and not refused.
- The builder's own controls are in English, and the panels' sizes follow no particular standard.
- Trails run only from an entrance to a listed destination. Nothing checks the way between departments, or the way out. So a sign for people who are leaving has to be shortened by hand, and shortening may remove a line that people read on their way between departments.
- A ramp's slope isn't checked. One that's 1 m long and climbs four levels counts as step-free.
- An elevator's stops needn't be above each other. With one wrong letter, a trail arrives by a ride between stops that are 300 m apart.
- Street doors don't count as a way on. At an unsigned junction with doors ahead and one corridor, a visitor is counted as taking the corridor.
- An arrow that fits both an elevator's doors and one corridor isn't reported as unclear.
- An added line may not mend its gap, and may break a trail that arrived, if its arrow fits two corridors. That's then reported like any other gap, and Undo takes the line back.
- Visitors may not keep to a chosen route, since other signs don't know of it. An earlier sign may take them round it, and a later one may send them back or take them off it. Only coming back to the junction gets a warning.
- Shortening can take visitors round a chosen line by changing an earlier sign. The preview says only that their trail gets longer, if it does.
- Shortening takes one step at a time and never takes one back, so it may not find the best answer. A panel that stays too long might fit if other swaps had been made, or if several signs were changed together. For example, once an entrance's sign says "Elevator A", no later sign can send the same visitors to "Elevator B", so those whose easiest route is by B may keep their names.
- The search for each place where a trail's picks close a circle stops after 1,000 retraced steps. Past that, the trail still counts as broken and a circle is reported, but other places where it closes may show only once that's mended.
- Only ' and ’ count as the same apostrophe. Two names that differ only by ‘ or ʼ can both be added.
- A click on a junction that slips by two or three pixels can move it by up to 5 m, and change an arrow. Undo puts it back.
- Removing the junction with the highest number frees that number, so a later "J24-S" may not be the one that was ordered.
- A saved plan that can't be read isn't offered as a download. The page says so until the next change, and keeps the text in the browser's storage, where only a developer can get at it.
- The page waits while the preview of shortening is worked out. On four cores, that's about 0.2 s for five levels and 34 destinations, and 3 s for 306 junctions and 101 destinations. It's 27 s if every ground-floor sign there also lists seven elevators.
- Each chosen corridor has its own search after every edit. At 306 junctions, an edit takes about 0.3 s with up to 70 chosen corridors, and 1.6 s with 2,200.

## The code

The code is in site/src. The folder artwork/ lays panels out, state/ has the vars that several tabs share, and views/ draws the page. The claims are in artwork/legends.stet and in rules/, where those of `Survey.new` gather most of them.

| To change | Start in rules/, at |
|-|-|
| what a plan holds, or an edit to it | plan.stet and parts.stet |
| what's on a corridor, or what splits one | geometry.stet, building.stet and pen.stet |
| routes, arrows or panels | atlas.stet and panels.stet |
| how the signs are followed | signage.stet, visitor.stet and trails.stet, and for every pick, picks.stet and moves.stet |
| the gaps or the tally | survey.stet and gaps.stet |
| the warnings | clashes.stet |
| shortening | shortening.stet, and harm.stet for what it mustn't do |

In rules/, the tests build plans with builders.tests, and take whole hospitals from fixtures.tests and generated.tests. The page's tests share views/page_helpers.tests. The three slow_ files are models that check the code, so don't merge them with it.

The page uses Stet's look, tables, sortable list, zoomable frame, undo, file button, icons and widgets. It leaves these parts that might have fitted:

- **extra/panes** fills a fixed height, and these columns have to run on down the page and fold into one on a phone.
- **MultiSelect** shows its choices as chips, and a sign's blocks need an order and a button each. They're a combobox above a sortable list.
- **extra/sortable/dragging** has a finger rest before it lifts anything, to leave room for scrolling. A junction is its own handle, so it uses plain pointer events.
- **extra/diff_view** compares files and documents. The preview, which the code calls the look, names the few blocks that a sign loses and gains in a sentence each.
- **extra/data_table,** which draws the tables, isn't used for the long panels or the longer trails. Those are lists in a fixed order, like the gaps.
