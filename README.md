# Hospital Direction Sign Builder

A web page for planning a hospital's direction signs in English and French. You lay out the corridors and choose what each sign names. It works out the arrows, groups the lines, follows the signs from every entrance, and tells you where a destination drops out of the trail.

It's written in Stet, whose pages are experimental, and has been tried only in Chromium. It has no server. The plan is kept in the browser, where it outlasts a crash, and can be saved to a file.

    stet run --watch    # serves it at http://127.0.0.1:8080
    stet test           # runs the tests, some of them in Chromium
    stet prove          # proves the claims
    stet release        # writes the site to site/dist

## Using it

It opens on a made-up hospital that has three gaps in its signs. The Plan menu starts one of your own, renames the zones, sets the most lines on a panel, and can put French first.

1. **Corridors.** Draw, drag or type in the junctions. Mark stairs, street doors, elevators and zones.
2. **Destinations.** Name each in both languages, and say which junction it's at.
3. **Signs.** Hang a sign on one side of a junction, and add destination, zone and elevator blocks. Each points along its easiest route, or a corridor that you choose. The gaps are listed below the map, with a button for each that a line would mend. Under them are the panels that are too long, with a button that shortens them.
4. **Trails.** Walk any trail a sign at a time, and see what its visitor sees.
5. **Drawings.** Print the dimensioned panels and the report, or download a panel as a full-size SVG and the whole schedule as CSV.

## What the brief left open

- **Every destination in the list counts as advertised.** It's followed from every entrance twice: by any route, and step-free. Trails between departments, or back to the exit, aren't checked.
- **A sign that faces south is read by people who come from the south,** and by nobody else. A corridor takes the nearest of eight headings. If two share one, every line whose arrow points that way gets a warning, above every tab and on the printout, and a trail that follows it has a gap there. So does a trail that rides to a level where its elevator has two stops.
- **The visitor knows their destination's name, zone and level.** They look for its name, then for its zone if they're outside that, then for an elevator that stops on both levels. With no such line, they carry on only if there's just one way on and it isn't an elevator. Every way counts but the one that they came by, even if it leaves on the same side. They've arrived on reaching the destination's junction.
- **If their best lines are for several elevators, they may pick any.** They keep to the last elevator whose own line they followed, on any later sign that lists it, while it's of use to them. Following a name or a zone in between doesn't make them forget it. Of two lines for one destination or zone, they take the one that's meant for them.
- **A trail arrives only if every pick does.** The tally and the table count one trail for each entrance, destination and kind of visitor. Each place where a pick breaks is a gap, which counts that trail once. A gap shows a pick that ends there, and the table one that breaks. The visitor on show keeps their picks while the plan is edited.
- **A circle is a pick that could go round for ever,** and it's reported where its first lap ends. Walking a corridor again for another elevator isn't one, if they then go on.
- **A line points along its easiest route,** unless a corridor is chosen for it. A ride counts as 30 m and each level climbed adds 10 m. It gets a stairs symbol if there are stairs anywhere on that route, and the step-free visitor then ignores it. Step-free blocks and elevator blocks always avoid stairs.
- **A block that has no route is left off its panel,** with a warning.
- **A corridor between levels that isn't marked as stairs is a ramp.** Its slope isn't checked. Only the planner makes one: a new corridor to another level starts out as stairs, and moving a junction to another level marks the corridors that then climb. Moving it back doesn't unmark them, but Undo does.
- **A plan file is refused if it has a field that the builder doesn't know,** or a corridor that doesn't say whether it has stairs. Names that differ only in case, spacing, invisible characters or ' for ’ count as the same.
- **Any other clash of names gets a warning,** above every tab and on the printout. That's a zone or an elevator that shares a name with something, or one thing's English that's another's French. Trails are followed as if the two could be told apart.
- **Corridors meet only at their ends.** A click of the pen splits each level corridor that it or its junction is on, across the 6.2 m that the map draws. The junction goes to the nearest 5 m, or to the centre line if that would miss the corridor or change its heading. A corridor that's typed in splits one that it ends within 2 m of. A ramp or stairs between levels is never split.
- **A junction whose centre is drawn on a corridor, unjoined, gets that warning too,** on both levels of one that climbs. That includes a junction that's drawn where two corridors meet, but not one just beyond a dead end. Each pair of corridors that cross with all four ends on one level gets one as well, stairs or not, and trails are followed as if they didn't meet.
- **The destination form starts at the junction that's chosen,** and keeps it from the first thing that's entered until the form is saved. Only its own list, or the map beside it, changes that. If the junction is removed, or Undo brings back a plan in which its number is another's, the form keeps the rest and asks for a junction. Undoing the removal doesn't put it back in the form.
- **The schedule has each line's words as they're lettered,** with an elevator's levels, under English and French whichever is first. Its last column lists the line's pictograms: the zone's by its English name, then "elevator", "stairs" and "wheelchair". A name that a spreadsheet would run as a formula, such as "+15 Walkway", gets a ' before it, which isn't lettered.

## Choosing a corridor

Each block on a sign has a choice, "Points along". It starts as "Easiest route", and can be any corridor that leaves the sign's junction.

- **The line has that corridor's arrow,** everywhere that it's shown, and visitors follow it like any other. No other line's arrow changes.
- **Its route is that corridor, and then the easiest way on that doesn't come back through this junction.** If there's none, the block is left off with a warning.
- **The choice has no effect while the block's destination, zone or elevator is at this junction.**
- **It's saved with the plan, and is one step for Undo.** It stays when the block is moved or the sign is turned. It keeps to the near half of a corridor that's split, and goes back to "Easiest route" if the corridor is removed.
- **"Add every missing line" never changes a choice,** and the lines that it adds take the easiest route.
- **A line gets a warning if a visitor follows it along its chosen corridor, and later comes back to that junction,** from any side and whichever elevator they pick. The warning stands above every tab and on the printout, and changes no trail.

Where those rules leave a choice:

- **The stairs symbol goes by the chosen route.** A step-free block or an elevator's is left off if its corridor has stairs, or every way on does. Making a block step-free keeps its choice.
- **A choice belongs to one block of one sign,** and goes when the block does. Later signs don't know of it, so a line that's added further on may send people back, with that warning. Shortening keeps the block, but its changes to other signs may take visitors round it.
- **A gap has no "Add the line" if that line is there already, with a chosen corridor.** It names the sign whose choice to look at. A circle gets a button if a line is missing at any of its wrong turns.
- **A chosen zone or elevator line doesn't stop a name from being added beside it,** and nor does a chosen line with stairs stop a step-free one.
- **Of two lines for one elevator,** which only a file can give a sign, each visitor takes the one that's meant for them.
- **Corridors are listed in the order of their far junctions' numbers,** and the number is shown where two have one name.

## Shortening the panels

A panel is too long if it has more lines than the hospital's limit, which is from 3 to 20 and starts at 9. Blocks that are left off don't count. "Shorten the panels" shows what would change, and "Apply" makes that change as one step for Undo.

- **It changes only panels that are too long,** and leaves each alone once it fits. It never removes a block that's marked Keep, has a chosen corridor (even one that has no effect just now), names an emergency destination, says "You are here" or is left off.
- **It never removes a line that no trail follows,** as the plan stood when the button was pressed, since nothing checks the people who read that one. Such a line may still serve in a swap. The look names those that a panel which stays too long had to keep.
- **It swaps names for a zone or an elevator** that their visitors can follow. The line replaces every name that it can. A new one has to replace two, and takes the first one's place. A new zone line is step-free only where the plain one has stairs.
- **It prefers the swap that saves most lines,** then the one that adds least walking, then the nearer zone or elevator. Where swaps aren't enough it drops lines, the last first.
- **No trail gains a gap,** whichever elevator is picked, and nobody newly follows one elevator's line and then another's.
- **No arriving trail ends up both longer than it was and more than 50 m longer than its easiest route.** An emergency trail gets no longer at all. A trail is as long as its longest pick.
- **It goes on until no long panel can lose a line, or swap two names for one,** within these rules. The same plan always gives the same answer.

Where those rules leave a choice:

- **Panels are taken in the list's order,** and a swap is preferred among those of one panel. No line is dropped until every panel has run out of swaps. Each change is judged against the plan as it was before the button was pressed.
- **A trail follows a line if any pick goes on by it,** even if it breaks later. A line that stops its visitors with an unclear arrow isn't followed. Shortening may bring trails to a line that had none, and a second press may then remove it.
- **A line that's there already may replace a single name.** One that's dropped and then swapped back in keeps its place.
- **Added walking is summed over the trails that arrive.** How near a zone is goes by its step-free route, if it has one. If a zone's plain and step-free lines do equally well, it gets the step-free one.
- **A gap is new if its place or its reason is.** A broken trail has no length, so it may be mended by any route, or reach its old gap by a longer one.
- **A visitor who already gave up elevator A for B** may still do that, but no other pair is allowed them.
- **A Keep mark belongs to one block of one sign.** It stays when the block is moved or made step-free, or the sign is turned, and goes when the block does.
- **The look follows the plan,** so it's worked out again if another tab changes that.

## Limits

- There are six zones, eight elevators and levels from -9 to 99. Names have up to 60 characters. The builder's own controls are in English, and the panels' sizes follow no particular standard.
- Shortening never removes a line that no trail follows, so a sign for people who are leaving stays as long as it was. Such a panel has to be shortened by hand. A line that some trail does follow may still go, though people on their way between departments read it too.
- Shortening takes one step at a time and never takes one back, so it may not find the best answer. A panel that stays too long might fit if other swaps had been made, or if several signs were changed together. One way that happens: once an entrance's sign says "Elevator A", no later sign can send the same visitors to "Elevator B", so those whose easiest route is by B may keep their names.
- The page waits while the look is worked out. That's about 0.3 s for five levels and 34 destinations, and 3 s for 306 junctions and 101 destinations. It's 26 s if every ground-floor sign there also lists seven elevators.
- Each chosen corridor has its own search, after every edit. At 306 junctions an edit takes about 0.7 s with up to 70 choices, and 2 s with 2,200. Looking for visitors who come back adds about a fifth to the first of those, and nothing if there are no choices.
- Finding each place where a trail's picks close a circle stops after 1,000 retraced steps. Past that, the trail still counts as broken and a circle is reported, but some other places where it closes may show only once that's mended.

The reviews in REVIEWS.md found these limits too:

- **An added line may not mend its gap,** and may break a trail that arrived, if its arrow fits two corridors. The arrow is then reported, and Undo takes the line back.
- **Only ' and ’ count as the same apostrophe.** Two names that differ only by ‘ or ʼ can both be added.
- **A click on a junction that slips by two or three pixels can move it** by up to 5 m, and change an arrow. Undo puts it back.
- **Shortening can take visitors round a chosen line,** by changing an earlier sign. The look says only that their trail gets longer, if it does.
- **A ramp's slope isn't checked.** One that's 1 m long and climbs four levels counts as step-free.
- **An elevator's stops needn't be above each other.** With one wrong letter, a trail arrives by a ride between stops that are 300 m apart.
- **Street doors don't count as a way on.** At an unsigned junction with doors ahead and one corridor, a visitor is counted as taking the corridor.
- **An arrow that fits both an elevator's doors and one corridor isn't reported as unclear.**
- **A pasted name is cut to 60 characters,** and not refused.
- **Removing the junction with the highest number frees that number,** so a later "J24-S" may not be the one that was ordered.
- **A saved plan that can't be read isn't offered as a download.** The page says so until the next change, and keeps the text in the browser's storage, where only a developer can get at it.

## The rules, and what's proved

The claims are in site/src/rules, where those of `Survey.new` gather most of them, and in artwork/legends.stet. Four limits apply to all the rules below.

- **Nothing is proved of what the page shows, prints, saves or downloads.** That's only tested, as is anything else that isn't called proved here.
- **Trails run only from an entrance to a listed destination.** Nothing checks the way between departments, or the way out.
- **An arrow is proved to have its corridor's heading, which is the nearest of eight.** If two corridors share a heading, it fits both, even if one is stairs, and gets a warning.
- **Only working out routes, panels and trails is proved to finish,** and not to crash unless a route's length overflows 64 bits. What's proved of anything else, such as mending or shortening, holds if it does finish.

**Arrows are relative to the person facing the sign.**
- Proved: an arrow points left, right, forward or back just when its corridor heads that way for the reader. It starts them on the easiest route to what the line names, allowing for a step-free block or a chosen corridor. At the route's end, an elevator's line points at its doors, and any other has no arrow.
- Proved: every line is grouped under its own arrow. A block is on its panel if it has such a route, and is listed as left off if it has none.
- Proved: every line whose arrow fits two corridors is among the warnings, whether or not a trail follows it. It's only tested that no other line gets that warning.
- Only tested: a corridor's length in metres, the order of the groups, and that each arrow is drawn pointing the right way, on the page and in the SVG file.

**A line points along the corridor that's chosen for it.**
- Proved: it has that corridor's arrow whichever way its sign faces, unless what it names is at this junction. Its route is the easiest that starts along that corridor and doesn't come back through the junction. It's left off just when there's none.
- Proved: choosing a corridor changes nothing else in the plan, and no other line's arrow. A line with no choice takes its easiest route. Mending and shortening change no choice.
- Proved: if any picks have a visitor follow it along that corridor and later come back to its junction, it's among the warnings. It's only tested that no other line gets that warning.
- Not promised: that visitors keep to the chosen route. An earlier sign may take them round it, and a later one may take them off it without passing that junction again. Neither gets a warning.
- Only tested: that a choice stays when its block is moved or made step-free or its sign is turned, that it keeps to the near half of a split corridor, and which choice a gap blames.
- Only tested: that a plan with no choices comes out as it did before. The example's schedule is compared with one that the earlier builder wrote.

**Both languages point the same way.**
- Proved: a line has one arrow for both of its names, and neither name is empty or all spaces. They're its own block's English and French, in the hospital's order. An elevator's line has just the levels that it stops at.
- Only tested: that the drawings and the schedule put both names beside that arrow, and how an elevator's levels are worded. Generated panels are checked against the schedule, and for overlaps and contrast.
- Only tested: that a name of invisible characters is refused in a form, and gets a warning if it came from a file.

**A step-free route never uses stairs.**
- Proved: the route of a step-free line or an elevator's line has no stairs, and the step-free visitor never takes any, whichever elevator they pick. Routes use the plan's own corridors, stairs and elevators, and overlook none.
- Proved: a line is given the stairs symbol just when its route has stairs, and never the wheelchair as well.
- Proved: adding, marking or removing one corridor leaves the others' stairs alone, and stairs to a new junction are recorded as stairs. Moving a junction never removes stairs, makes a ramp or makes one climb more levels.
- Only tested: that the forms pass on what was ticked, that both halves of a split corridor keep its stairs, and that a file with a misspelt field or a missing `has_stairs` is refused.

**Each destination is reached, or reported with the junction where its trail fails.**
- Proved: there's exactly one trail for each entrance, destination and kind of visitor. It counts as arriving only if it does whichever elevators they pick. The tally is right, and there are no gaps just when every trail arrives.
- Proved: the visitor never guesses. Each step follows a line that faces them, or is the only way on. They go by a name before a zone, a zone before an elevator, and the elevator that they last followed before another. They stop short only if they have no one clear way that they can take, or are going in a circle.
- Proved: every place where a visitor can be stopped short is reported, and if they can go in a circle, a circle is reported. Each gap lists only trails that fail there, once each.
- Proved: a gap's reason is true. If the visitor has no route from there, the reason is "no corridor or elevator leads there" or "every route has stairs".
- Only tested: the sentence that's shown for each reason, which of two lines for one place a visitor prefers, that an elevator's line has them ride to their destination's level, and that a circle is reported at every place where it closes.

**Mending adds the lines that are missing.**
- Proved: it changes no junction, corridor or destination.
- Only tested, on generated hospitals: that it ends and leaves no line missing, and that a gap blames a choice only if that leaves its block off or leads into a circle.
- Not proved: that an added line helps. If its arrow could mean two corridors, the gap stays, and a trail that arrived may break there too. That's then reported like any other gap.

**Shortening strands nobody, and touches only what it may.**
- Proved: it changes nothing but the blocks of panels that are over the limit, and removes none that's marked Keep, has a chosen corridor, names an emergency destination, says "You are here" or is left off.
- Proved: every line that it removes was followed, in the plan as it stood, by a visitor from an entrance.
- Checked on every call: every trail is followed in the plan before and after, and if one is harmed, no change is offered. That check is proved to let through only plans in which, whichever elevators are picked:
  - a trail that arrived still does, nobody is stopped in a new place or for a new reason, and only a trail that had a circle has one;
  - a trail that arrived is no longer than it was, or else isn't for an emergency and is within 50 m of its easiest route.
- Only tested, on generated hospitals: that the check never fails, that no circle closes in a new place, that nobody newly changes elevators, that the look lists just what changes and just the lines that stay because no trail follows them, and that no long panel is left that could lose a line or swap two names for one.
- Only tested, by examples: which swap is preferred, where its line goes, which line is dropped first, that a panel is left once it fits, and the count and order of the list of long panels.

**A plan holds together.**
- Proved: after any change, no corridor, destination, sign, Keep mark or choice refers to something that has gone, and each chosen corridor leaves its sign's junction. That's also checked whenever a file or the browser's saved plan is read.
- Proved: no file is opened that has two junctions at one point of a level, or two destinations that share a name, and none of the builder's edits brings that about.
- A plan that an earlier version saved in the browser may have those two clashes, and still opens. It gets a warning, and saving it to a file says that the file won't open again.
- Proved: if no clash is found, the open plan has neither of those, and no zone or elevator in the building shares its English or its French name with something else.
- Only tested: the other kinds of clash, and which spellings count as one name.

**No junction lies unjoined on a corridor without a warning.**
- Only tested, on generated plans: that just the junctions that the map draws on a corridor are warned of, and that a click anywhere on a level corridor splits it.

**A destination is saved at the junction that was chosen for it.**
- Only tested: each way of starting the form against a list of errands under other tabs, and four ways for its junction to go.

## The code

In site/src, rules/ has the plan and all that's worked out from it, starting from survey.stet, from clashes.stet for the warnings, and from shortening.stet for long panels. artwork/ lays panels out, state/ has the page's vars, and views/ draws them.

The page uses Stet's look, tables, sortable list, zoomable frame, undo, file button, icons and widgets. It leaves these parts that might have fitted:

- **extra/panes** fills a fixed height, and these columns have to run on down the page and fold into one on a phone.
- **MultiSelect** shows its choices as chips, and a sign's blocks need an order and a button each. They're a combobox above a sortable list.
- **extra/sortable/dragging** has a finger rest before it lifts anything, to leave room for scrolling. A junction is its own handle, so it uses plain pointer events.
- **extra/diff_view** compares files and documents. The look names the few blocks that a sign loses and gains, in a sentence each.
- **extra/data_table,** which draws the tables, isn't used for the long panels or the longer trails. Those are lists in a fixed order, like the gaps.
