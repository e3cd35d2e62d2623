# Reviews

## 8 January 2027, at adb4cf2

I drove the page in Chromium with a mouse, keys and an emulated touch screen, at widths from 360 to 1920 pixels. I tried odd shares, rates, counts and dates in English and German, pressing buttons twice or with an entry still being typed, sorting, dragging, two tabs, reloads, Undo, and full or damaged storage.

I also compared the page with a model of my own on 150 plans, before and after a search. They leaned to the limits: 40 boxes, one open weekday, rates of $0.00 and $9,999.99, shares of 0.01% and 100%, days with no trucks, and ships due in 2000 and 2099. The totals, the credit note, every point of Plate III, Table I's totals, Table II and the order all agreed. No search took a second. **I found no wrong figure on the plates or in the tables.**

### Bugs, worst first

All three were seen in the release build too.

1. **On a phone, a second tap on "Find a cheaper booking" replaces the pin.**
   - Input: at 390 × 844, open the sample and tap "Pin this plan". Tap the middle of "Find a cheaper booking", and tap the same spot again half a second later.
   - Right: the pin stays at $5,075.00, and the second search finds nothing cheaper, as it does at 1280 pixels. She never meant to pin again, and the pin may be her only copy of another plan.
   - Seen: the first tap moves "Pin this instead" under her finger, and the second pins the search's plan, at $3,925.00. The old pin is lost without a word. Undo brings back the plan, but not the pin. It also happens at widths of 360, 375, 412, 430 and 768. A very quick double tap is safe.
   - Likewise, a second tap on "Use 3 trucks" starts a search, which can be undone.

2. **The browser's tab is titled with a date and a total that aren't the plan's.**
   - Input: open the page, and read the tab's title, or `tab.title()` in a test.
   - Right: "When the Free Days End", as in site/index.html. If it named a total, that would have to be the plan's: $5,075.00, with the ship 4 days late.
   - Seen: "Mon 5 Apr, 28 days late: $3,585.00". With 40% waived, the plan costs $3,749.00 and the title ends in $2,855.00. So someone who keeps a plan in each tab sees each labeled with another bill than the one on its page.
   - Also, Plate III's columns have none of the hover text, with a date and a total, that the code gives them.

3. **In the order, "+" moves from under the pointer, so further clicks are lost.**
   - Input: at 1280 × 800, open the sample. Click the middle of "+" on Tue 16 Mar four times, without moving the mouse.
   - Right: 6 trucks, and $3,925.00.
   - Seen: 3 trucks, and $4,532.50. The first click moves the buttons 15 pixels to the right, and the other three land in the number. It's the same at 1366 and 1920, however slowly she clicks.

### For the owner to decide

README.md or the last closing note allows most of these, but each could hurt a user.

- **The search misses cheaper bookings, mostly with a waiver.** On the sample with 40% waived, it stops at $3,414.00. Booking 4 trucks on Tue 16 Mar, 0 on Thu 18 and 4 on Fri 19 gives $3,363.00. My model beat it at 9 of the 29 delays with 40% waived, and at 1 with nothing waived, by up to $110.00. Should the page say that there may be a cheaper one?
- **A search can make another delay dearer, and only tells her the saving.** On the sample with 40% waived, it saves $335.00 at 4 days late, and raises 8 days late from $3,143.00 to $3,360.00. Plate III does show the new totals.
- **A click can be lost while a share is still being typed.** At 1100 × 900, type 40 in "Share waived" and click the middle of "Pin this plan". The share is taken, but nothing is pinned. The last closing note expected this only at a button's top edge.
- **"Back to the sample" can't be undone after a reload.** Unless the plan was pinned, her tariff and dates are then gone.
- **A saved plan or pin that can't be read is passed over without a word.** With a share of 100.01% in the saved plan and 9 trucks in the pin, both put there by hand, the page opens on the sample with no pin.
