// How the days are counted, for the reader.
import ./rules/plan { max_delay }

pub view Notes() {
  <section aria-labelledby="notes">
    <h2 id="notes" class="capitals">"How the days are counted"</h2>
    <ol>
      <Note title="Calendar days.">
        "Every day counts, whether it’s open or closed, and a stay includes both its first day "
        "and its last. That’s how a weekend swallows free time."
      </Note>
      <Note title="Discharge.">
        "All the boxes come off on the day that the ship arrives. If the terminal is closed, "
        "the ship waits, and no days are counted until it opens."
      </Note>
      <Note title="Demurrage">
        "runs from discharge to collection. Five free days from a Friday end on the Tuesday, "
        "and a box that’s collected on the Wednesday pays for one day."
      </Note>
      <Note title="A waiver">
        "is one credit note for a share of the batch’s demurrage, to the nearest cent, with half a "
        "cent in your favor. Demurrage is always shown after it, and nothing else is waived. "
        "Each box gets its share rounded down, and spare cents go to those that lost most by that. "
        "The bill so far is rounded each day, so like boxes, or like days, can differ by a cent."
      </Note>
      <Note title="Detention">
        "runs from collection to empty return, with free days of its own. "
        "So the day of collection counts for both charges."
      </Note>
      <Note title="A truck">
        "makes one round trip a day, and only when both terminal and warehouse are open. "
        "It can take one empty box back and bring one full box out. "
        "Each trip is paid in full, even with one leg empty, and an idle truck costs nothing."
      </Note>
      <Note title="A booking">
        "gives one date its own number of trucks, and stays on that date when the ship moves. "
        "With none, unloading and charges go on, and the day isn’t counted as closed."
      </Note>
      <Note title="Unloading">
        "can be on the day of collection, and needs only the warehouse open. "
        "The empty box goes back on a later day."
      </Note>
      <Note title="The yard">
        "holds full boxes overnight, and charges for each night. Empty boxes need no place. "
        "With no places, a box is only collected on the day that it’s unloaded."
      </Note>
      <Note title="Taking turns.">
        "Boxes go in turn, and each moves as early as it can, even where waiting would be "
        "cheaper. To hold them back, try fewer trucks or fewer places."
      </Note>
      <Note title="The sample">
        "tariff is invented, and its calendar closes for Easter 2027. "
        "Delays are tried up to {max_delay} days. "
        "Carriers count in different ways, so check these notes against your contract."
      </Note>
    </ol>
  </section>
}

view Note(title: Str, children: view()) {
  <li><strong>"{title} "</strong>children()</li>
}
