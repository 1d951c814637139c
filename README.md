# Hospital Direction Sign Builder

A web page for planning a hospital's direction signs in English and French. You lay out the corridors and choose what each sign names. It works out the arrows, groups the lines, follows the signs from every entrance, and tells you where a destination drops out of the trail.

It's written in Stet, whose pages are experimental, and has been tried only in Chromium. It has no server. The plan is kept in the browser, and can be saved to a file.

    stet run --watch    # serves it at http://127.0.0.1:8080
    stet test           # runs the tests, some of them in Chromium
    stet prove          # proves the claims
    stet release        # writes the site to site/dist

## Using it

It opens on a made-up hospital that has three gaps in its signs. The Plan menu starts one of your own, renames the zones, and can put French first.

1. **Corridors.** Draw, drag or type in the junctions. Mark stairs, street doors, elevators and zones.
2. **Destinations.** Name each in both languages, and say which junction it's at.
3. **Signs.** Hang a sign on one side of a junction, and add destination, zone and elevator blocks. The gaps are listed below the map, with a button for each that a line would mend.
4. **Trails.** Walk any trail a sign at a time, and see what its visitor sees.
5. **Drawings.** Print the dimensioned panels and the report, or download a panel as a full-size SVG and the whole schedule as CSV.

## What the brief left open

- **Every destination in the list counts as advertised.** It's followed from every entrance twice: by any route, and step-free. Trails between departments, or back to the exit, aren't checked.
- **A sign that faces south is read by people who come from the south,** and by nobody else. A corridor takes the nearest of eight headings. If two share one, an arrow along it is reported as unclear.
- **The visitor knows their destination's name, zone and level.** They look for its name, then for its zone if they're outside that, then for an elevator that stops on both levels. With no such line, they carry on only if there's just one way on and it isn't an elevator. They've arrived on reaching the destination's junction.
- **A line points along its easiest route,** where a ride counts as 30 m and each level climbed adds 10 m. It gets a stairs symbol if there are stairs anywhere on that route, and the step-free visitor then ignores it. Step-free blocks and elevator blocks always avoid stairs.
- **A block that has no route is left off its panel,** with a warning.
- **A corridor between levels that isn't marked as stairs is a ramp.** Its slope isn't checked.
- **Limits.** There are six zones, eight elevators and levels from -9 to 99. Names have up to 60 characters. The builder's own controls are in English, and the panels' sizes follow no particular standard.

## The rules, and what's proved

The claims are in site/src/rules. They're about calls that return: following a trail is proved to end, but finding routes isn't, and neither is proved never to panic.

**Arrows are relative to the person facing the sign.** It's proved that an arrow points left, right, forward or back just when its corridor lies that way from the reader's line of sight, and that a reader who obeys a line sets off along that line's route. It's also proved that every line is grouped under its own arrow, and that every block is either on its panel or listed as left off. The arrow to an elevator's doors in its own lobby, and which junctions a block leads to, are only tested.

**Both languages point the same way.** The types see to this: a line is one value with two names and one arrow, and neither name can be blank. That the drawings and the schedule put both names beside that arrow is only tested.

**A step-free route never uses stairs.** This is proved of the routes behind step-free and elevator lines, and of every step that the step-free visitor takes. The route finder is proved to find a route whenever the ways that it's given allow one, and none is easier. Those ways are proved to be in the plan, with their stairs marked. That no way is left out is only tested.

**Each destination is reached, or reported with the junction where its trail fails.** This is proved for every entrance, every destination and both visitors. So is that a trail is unbroken, that each step follows a line facing the visitor or is the only way on, and that the reason recorded for a failure is true. Which lines a visitor finds useful, and which of those they prefer, are only tested.

**A plan holds together.** It's proved that no change leaves a corridor, a destination or a sign referring to a junction or a destination that has gone. A file that does so is refused.

Everything else is only tested, including the mending of gaps, the layout of panels, and all that the page shows, saves and downloads. Trails and mending are also checked on generated hospitals, against a plain search of their corridors.

## The code

In site/src, rules/ has the plan and all that's worked out from it, starting from survey.stet. artwork/ lays panels out, state/ has the page's vars, and views/ draws them.

The page uses Stet's look, tables, sortable list, zoomable frame, undo, file button, icons and widgets. It leaves three parts that might have fitted:

- **extra/panes** fills a fixed height, and these columns have to run on down the page and fold into one on a phone.
- **MultiSelect** shows its choices as chips, and a sign's blocks need an order and a button each. They're a combobox above a sortable list.
- **extra/sortable/dragging** has a finger rest before it lifts anything, to leave room for scrolling. A junction is its own handle, so it uses plain pointer events.
