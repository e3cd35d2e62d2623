# When the Free Days End

A web page on which a freight forwarder tries out late ships, extra trucks and slow unloading, and sees what a batch of containers will cost. It has no server. It's written in Stet, whose pages are experimental, and it has only been tried in Chromium.

    stet run --watch    # serves the page, and needs Node 22.15 or later
    stet test           # runs the tests, many of which need Chromium
    stet prove          # proves the claims
    stet release        # writes the site to site/dist

## Using it

Change anything in the margin, and three plates respond together.

- **Plate I** has a ribbon for each container, from discharge to empty return. Touch one to see its sums.
- **Plate II** is the mounting bill. Touch a day to see what it adds.
- **Plate III** is the total for every delay from 0 to 28 days, with the free days that closings swallow. Touch a day, or drag along them, to redraw the others.

The arrow keys work on each plate too, and Escape puts a ribbon's sums away. Above them, the page says how many trucks to book. Below, the order has each day's trucks, Table I compares 1 to 8 trucks, and Table II has each box's dates.

**Pin this plan** keeps a plan on all three plates in green, and lists what you've changed since. The plan and the pin are saved in the browser. Tabs share the pin, and each keeps its own plan until it's closed. A new tab starts from the plan that was changed last. A tab with a different plan says that its next change will replace that one, and offers it instead.

One plan and one pin are kept, so a second pin replaces the first. Plates I and II line the two plans up by discharge, and Plate III by days of delay. The dates and shading belong to the plan in hand, so a pinned box can seem to move on a closed day.

Among the changes since the pin, a date that was booked, changed or cleared is named only if the two plans give it different numbers of trucks, whether by a booking or by "Trucks". Both numbers are shown. The other such dates are just counted.

## Touches and presses

- **A drag on Plate III, or a date in "Ship due", is shown at once,** but only changes the plan when you let go on another day, or end the typing on a whole date. Enter ends the typing, and so does leaving the field or the page.
- **A scroll, a pinch or an entry that's turned down is no change.** It leaves Undo, the pin and every saved plan as they were.
- **A second press on the same spot repeats the first, or does nothing.** The page scrolls to keep a pressed button where it is, and toasts that would cover it go to the top of the window until you scroll. Each place keeps a struck-out line for the date that it reopened last, until a reload. The unused date that was cleared last keeps its line whenever the plan is as that left it, until a reload.
- **A press that's made while you're typing takes the entry first.** It then does what the button said as you pressed it, so "Use 3 trucks" books 3 even if the entry changes the advice.

## Booking trucks by the date

- **Any date can have its own number of trucks,** from 0 to 8, which limits both its collections and its returns. Other dates use "Trucks", and changing that keeps your dates, even one that has the same number. With 0 trucks, unloading and charges go on, and the day is neither closed nor a lost free day.
- **The order** has a row for each day from discharge to the last return on which both places are open. Book the trucks there, and clear one date or all of them. Your dates are marked there and on Plate I.
- **A booking stays on its date** when the ship moves, so Plate III prices the same booking at every delay. One that has no row does nothing, but is kept and listed as unused. Bookings are saved, pinned and swapped with their plan, and a plan that was saved without any still opens.
- **The advice and Table I compare flat numbers,** without your dates, and measure savings against your plan as it stands. If that beats them all, the advice is to keep it. In a tie, it's the flat number. While you have dates, even unused ones, no row is shown as your plan, and taking a flat number clears them.
- **Find a cheaper booking** searches for the delay in hand. It replaces all your dates, unused ones too, and nothing else. Every row becomes a date of your own, with just the trucks that will run. If it finds nothing cheaper, it changes nothing. Afterward the plan costs no more than before or than any flat number, and no change to one date makes it cheaper. It may not be the cheapest of all.
- **Copy the order** copies a line for each day with trips, with the trucks that will run and no prices.
- **Undo** is offered after a search, and after all your dates are cleared. It lasts until the next change or reload, or until you dismiss it.
- **"Back to the sample" has an Undo of its own.** It's hidden by the next change, and returns if the plan becomes the sample again before a reload.

## Waiving part of the demurrage

- **"Share waived"** is a percentage from 0 to 100, with up to two decimals. It's saved, pinned and swapped with its plan. The sample has 0, and so does a plan that was saved without one.
- **The carrier writes one credit note for the batch:** that share of the batch's demurrage, to the nearest cent, with half a cent going to you. The page states it under the demurrage, unless it's nothing. Detention, the yard and haulage aren't waived, and no box moves differently.
- **Demurrage is always shown after the waiver,** and the advice and the search go by that. A ribbon's sums give the contract's rates, and then the amount waived.
- **The boxes share the credit note to the cent.** Each gets its own share, rounded down. The cents that are left go one each to the boxes that lost most by that, and in a tie to the earlier box. So two boxes with the same stay can differ by a cent, and a slightly larger share can move a spare cent to another box.
- **By the end of each day,** you owe the contract's demurrage so far, less the share of it, rounded as the credit note is. So two days with the same charges can differ by a cent too.

## Limits

- **A search may miss the cheapest booking,** and may make other delays dearer.
- **"Use that plan instead" has no Undo,** and no Undo outlasts a reload.
- **A saved plan or pin that can't be read is passed over** without a word. The page opens on the sample, or with no pin.
- **Printing isn't promised.**
- **A second press can't repeat the first if an entry has taken its button away.** If an entry that's still being typed changes the advice, a second press takes the new advice. If it removes the order's row that you pressed, another row is then there. A toast's buttons go with it too, and uncover what's beneath.

## How the days are counted

The brief leaves these to the builder, and the page states them too.

- Days are calendar days, open or closed, and a stay counts both its first day and its last.
- Demurrage runs from discharge to collection, and detention from collection to empty return, so the day of collection counts for both. Each has its own free days and three bands of rates.
- All the boxes are discharged on the day that the ship arrives, or on the terminal's next open day.
- A truck makes one round trip a day, when both the terminal and the warehouse are open. It can take one empty box back and bring one full box out. Each trip is paid for, and an idle truck is free, even if it's booked.
- A box can be unloaded on the day that it's collected, and goes back on a later day. Until it's unloaded, it needs a place in the yard each night, and pays for it.
- Boxes go in turn, each as early as the trucks, the warehouse and the yard allow. A box waits for nothing else, even where waiting would be cheaper.

The sample tariff is invented. A batch has up to 40 boxes, a day up to 8 trucks and a ship up to 28 days of delay. The two places must share at least one open weekday.

## The rules, and how they're kept

The rules are in site/src/rules, which has no vars or views. These are **proved** for every plan:

- **Every plan gets a bill,** at each delay and with any booking. Working it out never panics or hangs.
- **Nothing moves on a closed day.** Discharge needs the terminal open, unloading needs the warehouse, and a truck needs both. A place is closed on exactly the weekdays and dates that the plan lists, and closing or reopening one leaves the others as they were.
- **Nothing moves beyond the day's capacity.** No day has more collections or returns than its own trucks, more unloadings than the warehouse manages, or more full boxes waiting overnight than the yard holds. A day's trucks are its booking, or else "Trucks", and booking or clearing one date leaves the others as they were.
- **No box goes back before it's unloaded,** and every box gets a journey.
- **Boxes go in turn, each as early as it can.** The ship waits only for a closed terminal. A box waits only on a day when a place that it needs is closed, or the trucks, the warehouse or the yard have no room for it.
- **Each charge is what's owed,** counted as above: for each box, for the batch, and by the end of each day. The claims compare it with owing.stet, which counts it separately.
- **The batch's demurrage is the contract's sum less the credit note,** to the cent. The boxes' parts add up to that note, and each is less than a cent from the box's exact share. No box pays less than nothing, or more demurrage than a later box of its batch. Which boxes get the spare cents is only tested.
- **A waiver moves no box** and changes no other charge, and a larger share never makes a plan cost more. With nothing waived, the batch, each box and each day pay just what the contract's rates come to.
- **The three plates' figures agree to the cent.** The boxes and the haulage add up to the bill. The mounting bill never falls, and ends at that bill on the day that the last box is back. Each point of Plate III is the bill for that delay with your dates, and each row of Table I is the bill for that number of trucks without them.
- **The lost free days** are the terminal's free days on which either place is closed, so that no truck can collect.
- At the contract's rates, a stay within its free days costs nothing, and a shorter stay never costs more under the same tariff.

The next rules are **proved whenever there's an answer**. That there always is one, with no panic, is only tested.

- The order has just the days from discharge to the last return on which both places are open. Its rows take every box out once and back once, and their trips are the haulage billed.
- The unused bookings are those that have no row. At the delay in hand, such a date moves no box and costs nothing, whatever its number. At another delay it may be used.
- A search changes only the dates, and only if that costs less at the delay in hand. Other delays can become dearer. It books each row with the trucks that will run, and no other date.
- After any search, no flat number costs less at that delay, and nor does a change to any one date. Changing several dates together still might.
- The plan's total is the sum of its four charges. The advice compares the totals that the plan would have with each flat number.
- At the delay in hand, no flat number from 1 to 8 costs less than the one advised, and any smaller number costs more. Whether the advice is to keep your own booking instead is only tested.
- "At worst" is the highest total at any delay, and "Cheapest on" counts the delays at which no other number of trucks costs less.
- The steepest jump is the first of the largest rises, and there's none only if the bill never rises.

The proofs stop where the page begins. These are **only tested**:

- **That the page hands the rules the right plan.** Three `tested claim`s in app.stet are checked after each event of the page tests.
- **That it shows their answers.** figures.tests reads back the three plates, the advice and the three tables for 28 plans, eight of which have bookings and five a waiver, and compares them with a plain day-by-day model. That model, in rules/model.tests, calls none of the rules' functions, and also checks the rules' dates and money on generated plans.
- **The working in a ribbon's sums,** which says how many days fall at each rate.
- **That the search ends, and finds good bookings.** With nothing waived, it reaches the least that the sample can cost at four delays. With 40% waived and the ship 4 days late, it misses a booking that's $51.00 cheaper. A second search changes nothing. The search's speed was measured by hand: in Chromium, the slowest of 60 plans with 40 boxes took about half a second.
- **The advice's words and savings, the changes since the pin, the copied order, Undo, and opening an older saved plan.** A browser's refusal to copy is only tested with a fake clipboard, outside the page.
- **That a pinned plan stays as it was.** All three plates are compared with the model after every setting has changed, after a reload and a swap, and while two tabs change their plans.
- **That no open tab loses its plan,** while three of them take random turns to change, reload and close.
- **That the keys reach every caption that a mouse can,** and that the browser's shortcuts leave the plan alone.
- **That a scroll, a pinch or an entry that's turned down loses nothing.** strays.tests draws gestures, and has a wrong entry for each kind of field.
- **That a second press works no other control, and that a press made while typing isn't lost.** second_presses.tests draws plans, pins and scrolling at ten widths from 360 to 1920 pixels. Touch is emulated, and hasn't been tried on a real phone.
- **That the tab's title is always "When the Free Days End".**
- The rest of what the page draws and does: the shapes, the controls, wrong entries, dragging, touch and saving. No proof says that the views never panic.

These are **checked at run time**: that each entry is in range, and that the two places share an open weekday. A field turns down an entry that breaks them, and a saved plan that does gives way to the sample.

## Stet's parts

The page uses the starter's look, restyled as paper and always light, with extra/data_table, icons, notices and toasts. It leaves out four parts that might have fitted:

- widgets/tooltips, since a plate's readings go in its caption, where a finger can get them and they cover nothing.
- widgets/tabs, since the plates are meant to be seen together.
- extra/undo, since each Undo is a single step, with no history behind it.
- extra/data_table's grid, since the order has only one column to edit, and its − and + buttons suit a finger better than a cell cursor does.
