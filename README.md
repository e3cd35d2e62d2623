# When the Free Days End

This web page helps a freight forwarder decide how many trucks to book for a batch of containers, or boxes. She tries out late ships, extra trucks and slow unloading, and sees what each plan will cost.

Each box can run up two charges once its free days end. **Demurrage** is for leaving it at the port's terminal, and **detention** is for keeping it outside before it goes back empty. She also pays for each truck's trip, and for each night that a full box waits in the warehouse's yard. So collecting early can simply move the bill.

## Running it

The page is written in Stet, and runs wholly in the browser. To serve it, you need Node 22.15 or later.

    stet run --watch    # serves the page, and prints its address
    stet test           # runs the tests, many of which need Chromium
    stet prove          # proves the claims
    stet release        # writes the site to site/dist

## An example

The page first opens on a sample, with an invented tariff. It has 14 boxes, 2 trucks and a ship that's 4 days late.

1. The plan costs $5,075.00, of which $3,315.00 is demurrage. The advice reads "Book 3 trucks. With the ship 4 days late, that saves $865.00."
2. Press "Pin this plan", and then "Use 3 trucks". The plan costs $4,210.00. Demurrage falls to $840.00, but there's now $675.00 of detention. The pinned plan stays on the charts in green.
3. Press "Find a cheaper booking". The plan costs $3,925.00, with 6 trucks on Tue 16 Mar, which is the terminal's last free day.
4. Press "Copy the order" to get each day's trucks for the haulier. Its first line is "Fri 12 Mar 2027: 2 trucks, 2 full out, 0 empty back".

For your own shipment, change the fields in the margin. Three charts, called plates, respond together.

- **Plate I** has a ribbon for each box, from discharge to empty return. Touch one to see its sums, which Escape puts away.
- **Plate II** is the mounting bill. Touch a day to see what it adds.
- **Plate III** is the total for every delay, with the free days that closings swallow. Touch a day, or drag along them, to redraw the others.

The arrow keys work on each plate too. Below the plates, the order has each day's trucks, Table I compares the numbers of trucks, and Table II has each box's dates.

## The rules

### Counting the days

- Days are calendar days, open or closed, and a stay counts both its first day and its last.
- All the boxes are discharged on the day that the ship arrives, or on the terminal's next open day.
- Demurrage runs from discharge to collection, and detention from collection to empty return, so the day of collection counts for both. Each has its own free days and three bands of rates.
- A truck makes one round trip a day, and can take one empty box back and bring one full box out. Each trip is paid for, and an idle truck is free, even if it's booked.
- A box can be unloaded on the day that it's collected, and goes back on a later day. Until it's unloaded, it needs a place in the yard each night.

### Booking trucks

- **Any date can have its own number of trucks,** and other dates use "Trucks". Changing "Trucks" keeps your dates, even one that has the same number. With 0 trucks, unloading and charges go on, and the day is neither closed nor a lost free day.
- **The order** has a row for each day from discharge to the last return on which both places are open. You book dates there, and can clear one or all of them. Your dates are marked there and on Plate I. A copy has a line for each day with trips, with the trucks that will run and no prices.
- **A booking stays on its date** when the ship moves, so Plate III prices the same booking at every delay. One that has no row is kept, and listed as unused.
- **The advice and Table I compare flat numbers,** which are the same on every day. They measure savings against your plan as it stands. If that beats them all, the advice is to keep it, and in a tie it's the flat number. While you have dates, even unused ones, no row of Table I is shown as your plan, and taking a flat number clears them.
- **"Find a cheaper booking"** searches for the delay in hand. It replaces all your dates, unused ones too, with a date for each row that has just the trucks that will run. If it finds nothing cheaper, it changes nothing.

### Waiving demurrage

- **"Share waived"** is a percentage of the batch's demurrage, and is 0 in the sample. The carrier writes one credit note for it, to the nearest cent, with half a cent going to you. The page states it under the demurrage, unless it's nothing.
- **Demurrage is always shown after the waiver,** and the advice and the search go by that. A ribbon's sums give the contract's rates, and then the amount waived.
- **Each box gets its own share, rounded down.** The note's spare cents go one each to the boxes that lost most by that, and in a tie to the earlier box. So two boxes with the same stay can differ by a cent, and a slightly larger share can move a spare cent to another box.
- **By the end of each day,** you owe the contract's demurrage so far, less its share, rounded as the note is. So two days with the same charges can differ by a cent too.

### Pinning and saving

- **A pin** keeps a plan on all three plates, and the page lists what you've changed since. Plates I and II line the two plans up by discharge, and Plate III by days of delay.
- **A date that was booked, changed or cleared** is named in that list, with both numbers, only if the two plans give it different trucks, whether by a booking or by "Trucks". The others are just counted.
- **A plan is saved, pinned and swapped whole,** with its dates and its share. One that was saved before those existed opens with no dates and nothing waived.
- **The plan and the pin are saved in the browser.** Tabs share the pin, and each keeps its own plan until it's closed. A new tab starts from the plan that was changed last. A tab with a different plan says that its next change will replace that one, and offers it instead.

### Undo, and lines that stay behind

Each of these four is replaced by the next of its kind, and none outlasts a reload.

- **A search, or clearing all your dates, offers Undo in a toast.** It ends for good when you use it, dismiss it or change the plan.
- **"Back to the sample" offers Undo beside its button,** and leaves the pin alone. The next change hides that Undo, but until it's used, it returns whenever the plan is the sample again.
- **An unused date that you clear keeps its line.** The next change hides the line, but it returns whenever the plan is as clearing it left it.
- **A closed date that you reopen keeps its line, struck out,** through every change. Each place has its own.

### Touches and presses

- **A drag on Plate III, or a date in "Ship due", is shown at once,** but only changes the plan when you let go on another day, or end the typing on a whole date. Enter ends the typing, and so does leaving the field or the page.
- **A scroll, a pinch or an entry that's turned down is no change.** It leaves Undo, the pin and every saved plan as they were.
- **A second press on the same spot repeats the first, or does nothing.** The page scrolls to keep a pressed button where it is, and toasts that would cover it go to the top of the window until you scroll.
- **A press that's made while you're typing takes the entry first.** It then does what the button said as you pressed it, so "Use 3 trucks" books 3 even if the entry changes the advice.

## Limits

- A batch has up to 40 boxes, and a ship up to 28 days of delay. "Trucks" is from 1 to 8, and a date can have from 0 to 8. A rate is at most $9,999.99, and a share is from 0 to 100, each with up to two decimals. The two places must share an open weekday.
- A search may miss the cheapest booking, and may make other delays dearer. On the sample with 40% waived, it misses one that's $51.00 cheaper.
- There's one pin, so a second replaces the first. The plates' dates and shading belong to the plan in hand, so a pinned box can seem to move on a closed day.
- "Use that plan instead" has no Undo.
- A saved plan or pin that can't be read, or that breaks a limit, is passed over without a word. The page opens on the sample, or with no pin.
- A second press can't repeat the first if the button has gone. If an entry that's still being typed changes the advice, a second press takes the new advice. If it removes the order's row that you pressed, another row is then there. A toast's buttons go with it, and uncover what's beneath.
- When the page is in one column, a press can be lost if a field still holds a rate that can't be read, such as "lots".
- Stet's pages are experimental. This one has only been tried in Chromium, with emulated touch and not on a real phone. Printing isn't promised.

## What's proved

These are proved for every plan.

- **Every plan gets a bill,** at each delay and with any booking. Working it out never panics or hangs.
- **Nothing moves on a closed day.** Discharge needs the terminal open, unloading needs the warehouse, and a truck needs both. A place is closed on exactly the weekdays and dates that the plan lists, and closing or reopening one leaves the others as they were.
- **Nothing moves beyond the day's capacity.** No day has more collections or returns than its trucks, whether booked or from "Trucks", more unloadings than the warehouse manages, or more full boxes overnight than the yard holds. Booking or clearing one date leaves the others as they were.
- **No box goes back before it's unloaded,** and every box gets a journey.
- **Boxes go in turn, each as early as it can,** even where waiting would be cheaper. The ship waits only for a closed terminal. A box waits only when a place that it needs is closed, or the trucks, the warehouse or the yard have no room for it.
- **Each charge is what the rules above say,** for each box, for the batch and by the end of each day. At the contract's rates, a stay within its free days costs nothing, and a shorter stay never costs more.
- **The batch's demurrage is the contract's sum less the credit note.** The boxes' parts add up to the note, and each is less than a cent from the box's exact share. No box pays less than nothing, or more demurrage than a later one.
- **A waiver moves no box** and changes no other charge, and a larger share never makes a plan cost more. With nothing waived, the batch, each box and each day pay just the contract's rates.
- **The three plates' figures agree to the cent.** The boxes and the haulage add up to the bill. The mounting bill never falls, and ends at that bill on the day that the last box is back. Each point of Plate III is the bill for its delay, and each row of Table I is the bill for its flat number.
- **The lost free days** are the terminal's free days on which either place is closed.

The next ones are proved whenever there's an answer. That there always is one, with no panic, is only tested.

- The order has just the rows described above, and the unused dates are those without one. The rows take every box out once and back once, and their trips are the haulage billed.
- At the delay in hand, an unused date moves no box and costs nothing, whatever its number.
- A search books the dates as described above, changes nothing else, and only does so if that costs less. Afterward, at the delay in hand, no flat number costs less, and nor does a change to any one date.
- The plan's total is the sum of its four charges, and the advice compares the totals that it would have with each flat number. At the delay in hand, none costs less than the one advised, and any smaller one costs more.
- "At worst" is the highest total at any delay, and "Cheapest on" counts the delays at which no other number of trucks costs less.
- The steepest jump is the first of the largest rises, and there's none only if the bill never rises.

## What's only tested

The proofs stop where the page begins, and none says that the views never panic. The limits on entries and saved plans are checked as the page runs. Every other rule is only tested, including all those on pinning, saving, Undo, touches and presses. So are these:

- The page hands the rules the right plan, which three `tested claim`s check after each event of a test.
- It shows their answers. For 28 plans, the plates, the advice and the tables are compared with a plain day-by-day model.
- The spare cents go to the right boxes, and the ribbons' sums, the advice's savings, its choice to keep your booking and the copied order are right. A refused copy is only tested with a fake clipboard.
- The search ends, and a second one changes nothing. With nothing waived, it reaches the least that the sample can cost at four delays. Timed by hand on 40 boxes, it took up to half a second.
- The keys reach every caption that a mouse can, the browser's shortcuts leave the plan alone, and the tab's title is always "When the Free Days End".

## For the next programmer

Start at site/src/app.stet, which holds the plan and lays out the page. The proved rules are in rules/, which has no vars or views, and the page tests' helpers are in testing/.

Don't merge rules/owing.stet, rules/model.tests or testing/expecting.tests with the code that they check, since one slip would then change both.

The page uses Stet's starter look, restyled as paper and always light, with extra/data_table, icons, notices and toasts. It leaves out widgets/tooltips, since captions suit a finger and cover nothing, and widgets/tabs, since the plates are seen together. It leaves out extra/undo, since each Undo is a single step, and extra/data_table's grid, since − and + suit a finger better than a cell cursor does.
