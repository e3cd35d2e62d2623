# When the Free Days End

A web page on which a freight forwarder tries out late ships, extra trucks and slow unloading, and sees what a batch of containers will cost. It has no server. It's written in Stet, whose pages are experimental, and it has only been tried in Chromium.

    stet run --watch    # serves the page, and needs Node 22.15 or later
    stet test           # runs the tests, a few of which need Chromium
    stet prove          # proves the claims
    stet release        # writes the site to site/dist

## Using it

Change anything in the margin, and three plates respond together.

- **Plate I** has a ribbon for each container, from discharge to empty return. Touch one to see its sums.
- **Plate II** is the mounting bill. Touch a day to see what it adds.
- **Plate III** is the total for every delay from 0 to 28 days, with the free days that closings swallow. Touch a day, or drag along them, to redraw the others.

The arrow keys work on each plate too. Above them, the page says how many trucks to book. Below, one table compares 1 to 8 trucks, and another has each box's dates.

**Pin this plan** keeps a plan on all three plates in green, and lists what you've changed since. The plan and the pin are saved in the browser. Tabs share the pin, and each keeps its own plan until it's reloaded.

## How the days are counted

The brief leaves these to the builder, and the page states them too.

- Days are calendar days, open or closed, and a stay counts both its first day and its last.
- Demurrage runs from discharge to collection, and detention from collection to empty return, so the day of collection counts for both. Each has its own free days and three bands of rates.
- All the boxes are discharged on the day that the ship arrives, or on the terminal's next open day.
- A truck makes one round trip a day, when both the terminal and the warehouse are open. It can take one empty box back and bring one full box out. Each trip is paid for, and an idle truck isn't.
- A box can be unloaded on the day that it's collected, and goes back on a later day. Until it's unloaded, it needs a place in the yard each night, and pays for it.
- Boxes go in turn, each as early as it can, even where waiting would be cheaper.

The sample tariff is invented. A batch has up to 40 boxes, and the two places must share at least one open weekday.

## The rules, and how they're kept

The rules are in site/src/rules, which has no vars or views. These are **proved** for every plan, for calls that return:

- **Nothing moves on a closed day.** Discharge needs the terminal open, unloading needs the warehouse, and a truck needs both. Telling which days are closed is only tested.
- **Nothing moves beyond the day's capacity.** No day has more collections or returns than trucks, more unloadings than the warehouse manages, or more full boxes waiting overnight than the yard holds.
- **No box goes back before it's unloaded,** and every box gets a journey.
- **The three plates' figures agree to the cent.** The boxes and the haulage add up to the bill. The mounting bill, which is worked out day by day, ends at that bill in each of its four charges, and never falls. Each point of Plate III is the bill for that delay.
- A stay within its free days costs nothing, and a shorter stay never costs more under the same tariff.
- No number of trucks from 1 to 8 costs less than the one advised, and any smaller number costs more.

These are **only tested**:

- That every plan gets a bill, with no panic or endless search, and that each box moves as early as it can. Generated plans are compared with a separate day-by-day model.
- That the tariffs and the counting give the right sums, and the lost free days, the steepest jump and the table's last two columns. These are compared with answers that were worked out by hand or by a separate program.
- All that the page draws and does, including that it hands the rules the right plan and shows their answers. Page tests read back the figures and the shapes, and try the controls, wrong entries, dragging, touch, the pin and saving.

## Stet's parts

The page uses the starter's look, restyled as paper and always light, with extra/data_table, icons and toasts. It leaves out three parts that might have fitted:

- widgets/tooltips, since a plate's readings go in its caption, where a finger can get them and they cover nothing.
- widgets/tabs, since the plates are meant to be seen together.
- extra/undo, since the only Undo is the single step after "Back to the sample".
