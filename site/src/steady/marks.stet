// What other views put in their markup so that a press lands on its own button or on nothing.
// buttons.stet finds their parts by these attributes alone:
//
// - `data-steady-pane` is on the margin, which scrolls by itself.
// - `data-steady-first` and `data-steady-last` are on the first and the last part of each pane.
//   Where the pane can't scroll any further, the first's top margin and the last's bottom padding
//   are set instead, so the styles have to leave those two at nothing.
// - `data-steady-may-go` is on a notice that one of its own buttons takes away.

// The two things that scroll.
pub type Pane = margin | page

// A tabindex for the room around a button, or the room that one has left. A phone gives a tap on
// nothing to the nearest live control, so a second tap on a button that has gone, or is now
// disabled, would work its neighbor. An element with a tabindex takes that tap itself, and -1 keeps
// it out of the Tab key's way.
pub const absorbs_taps = -1
