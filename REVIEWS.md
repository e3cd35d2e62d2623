# Reviews

## 8 January 2027, at adb4cf2

I drove the page in Chromium with a mouse, keys and an emulated touch screen, at widths from 360 to 1920 pixels. I tried odd shares, rates, counts and dates in English and German, pressing buttons twice or with an entry still being typed, sorting, dragging, two tabs, reloads, Undo, and full or damaged storage.

I also compared the page with a model of my own on 150 plans, before and after a search. They leaned to the limits: 40 boxes, one open weekday, rates of $0.00 and $9,999.99, shares of 0.01% and 100%, days with no trucks, and ships due in 2000 and 2099. The totals, the credit note, every point of Plate III, Table I's totals, Table II and the order all agreed. No search took a second. **I found no wrong figure on the plates or in the tables.**

### Bugs, worst first

All three were seen in the release build too.

1. **On a phone, a second tap on "Find a cheaper booking" replaces the pin.**
   - Input: at 390 × 844, open the sample and tap "Pin this plan". Tap the middle of "Find a cheaper booking", and tap the same spot again half a second later.
   - Right: the pin stays at $5,075.00, and the second search finds nothing cheaper, as it does at 1280 pixels. She never meant to pin again, and the pin may be her only copy of another plan.
   - Seen: the first tap moves "Pin this instead" under her finger, and the second pins the search's plan, at $3,925.00. The old pin is lost without a word. Undo brings back the plan, but not the pin. It also happens at widths of 360, 375, 412, 430 and 768. A very quick double tap is safe.
   - Likewise, a second tap on "Use 3 trucks" starts a search, which can be undone.

2. **The browser's tab is titled with a date and a total that aren't the plan's.**
   - Input: open the page, and read the tab's title, or `tab.title()` in a test.
   - Right: "When the Free Days End", as in site/index.html. If it named a total, that would have to be the plan's: $5,075.00, with the ship 4 days late.
   - Seen: "Mon 5 Apr, 28 days late: $3,585.00". With 40% waived, the plan costs $3,749.00 and the title ends in $2,855.00. So someone who keeps a plan in each tab sees each labeled with another bill than the one on its page.
   - Also, Plate III's columns have none of the hover text, with a date and a total, that the code gives them.

3. **In the order, "+" moves from under the pointer, so further clicks are lost.**
   - Input: at 1280 × 800, open the sample. Click the middle of "+" on Tue 16 Mar four times, without moving the mouse.
   - Right: 6 trucks, and $3,925.00.
   - Seen: 3 trucks, and $4,532.50. The first click moves the buttons 15 pixels to the right, and the other three land in the number. It's the same at 1366 and 1920, however slowly she clicks.

### For the owner to decide

README.md or the last closing note allows most of these, but each could hurt a user.

- **The search misses cheaper bookings, mostly with a waiver.** On the sample with 40% waived, it stops at $3,414.00. Booking 4 trucks on Tue 16 Mar, 0 on Thu 18 and 4 on Fri 19 gives $3,363.00. My model beat it at 9 of the 29 delays with 40% waived, and at 1 with nothing waived, by up to $110.00. Should the page say that there may be a cheaper one?
- **A search can make another delay dearer, and only tells her the saving.** On the sample with 40% waived, it saves $335.00 at 4 days late, and raises 8 days late from $3,143.00 to $3,360.00. Plate III does show the new totals.
- **A click can be lost while a share is still being typed.** At 1100 × 900, type 40 in "Share waived" and click the middle of "Pin this plan". The share is taken, but nothing is pinned. The last closing note expected this only at a button's top edge.
- **"Back to the sample" can't be undone after a reload.** Unless the plan was pinned, her tariff and dates are then gone.
- **A saved plan or pin that can't be read is passed over without a word.** With a share of 100.01% in the saved plan and 9 trucks in the pin, both put there by hand, the page opens on the sample with no pin.

## 8 January 2027, a second look, at 0572882

The code is as it was for the review above, so its bugs stand. I looked where it didn't, in the release build in Chromium, with a mouse, keys and an emulated touch screen. I tried scrolls and pinches, closing and reopening dates, which control is under the finger after a press, a date typed key by key, the wheel over a field, ten languages, Back after another tab has changed the pin, blocked storage, printing, and an order of 181 rows.

I also compared the drawings and the words with a model of my own, on 120 plans in two far-apart time zones, most with a pin. That covered each ribbon's bands and sums, the shading and the dates, every day's caption on Plate II, the pinned lines, the lost free days, the steepest jump, "At worst", "Cheapest on", the advice, the unused dates, the copied order and the dates among the changes since the pin. **All of them agreed.**

### Bugs, worst first

1. **A pinch or a scroll on Plate III ends Undo, and replaces the plan that another tab saved.**
   - Input: on a touch screen at 390 × 844, open the sample. Book 5 trucks on Mon 15 Mar and 1 on Wed 17 Mar, which costs $4,370.00, and tap "Clear all dates". Then spread two fingers sideways in the middle of Plate III, to zoom in. Or scroll from there, with a finger that slips 2 pixels sideways before it goes up.
   - Right: Undo is still offered, and brings back $4,370.00. README.md says that it lasts until the next change, and that a scroll or a pinch leaves the plan alone.
   - Seen: the ship is still 4 days late, and the plan still costs $5,075.00, but Undo has gone, and her dates with it. It's the same after a search. A dead straight scroll is safe, and so is Plate II.
   - With two tabs: open the sample in both. In the second, set "A truck's round trip" to 333, and close it. The first offers "Use that plan instead". Scroll the first as above. The offer goes, and a new tab opens with $110.00, so the only copy of that plan is lost.
   - An entry that's turned down can end Undo too. After a search, type 04/05/27 in "Ship due", and press Enter. The date goes back to 8 March, and Undo has gone.

2. **On some phones, repeated taps on "+" book trucks on another date.**
   - Input: at 360 × 740, open the sample. Tap "+" on Tue 16 Mar four times, 0.7 seconds apart, on one spot 5 pixels below its middle. The button is 38 pixels high.
   - Right: 6 trucks on Tue 16 Mar, no other date, and $3,925.00, as at 390 × 844.
   - Seen: 3 trucks on Tue 16 Mar and 5 on Wed 17 Mar, for $4,217.50. The first tap moves the rows up by 19 pixels.
   - At 430 × 932 they move down by 21. Tapping 5 pixels above the middle gives 3 trucks on Tue 16 Mar and 5 on Mon 15 Mar, for $3,992.50.
   - This isn't the last review's third bug, where the buttons move sideways and clicks are only lost.

3. **A second press on "Close" reopens a different date.**
   - Input: open the sample, and make the ship 17 days late, which costs $9,675.00. Under "Warehouse closed on", type 16 March 2027. Press "Close", and press the same spot again 0.6 seconds later. The total doesn't move at the first press, so she may well think that it missed.
   - Right: the warehouse is closed on 16, 26 and 29 March, and the plan still costs $9,675.00.
   - Seen: "Reopen" for Mon 29 Mar has taken the place of "Close". Easter Monday is reopened, with no message and no Undo, and the plan costs $6,715.00. It happens with a mouse at 1280 × 800, and with a finger at 390 × 844. A quick double click is safe.

### For the owner to decide

- **"Use that plan instead" can't be undone.** Set a round trip to 333 in one tab, change "Trucks" in another, and press it in the first. The first tab's plan is then saved nowhere. "Back to the sample", a search and "Clear all dates" each offer an Undo.
- **On paper, the closed weekdays read backward.** Printed without backgrounds, "Warehouse closed on" has Mon to Fri in black, and Sat and Sun in faint gray. Nothing promises printing, though the page has a layout for it.
- **"Swap the two" moves as it's pressed,** so pressing the same spot doesn't swap back. Pin the sample, set "Trucks" to 3, and swap. I saw it at seven sizes from 360 to 1100 pixels wide, and not from 1280 up. The spot never had another button on it.
