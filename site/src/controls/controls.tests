import random
import test_tabs { open_tab }
import ../testing/pressing { enter }
import ../testing/reading { parts_of, text_of, total_of }

with test_tabs

test "a third truck moves part of the bill out of the terminal" {
  tab = open_tab("/")
  tab.click("Trucks: one more")
  expect parts_of(tab) == "$840.00 | $675.00 | $495.00 | $2,200.00"
  tab.click("Trucks: one fewer")
  tab.click("Trucks: one fewer")
  expect total_of(tab) == "$21,542.50" and tab.is_disabled("Trucks: one fewer")
}

// The entries are made one after another, and the totals come from a separate program.
test "every field changes its own part of the plan" {
  set_time_limit(120s)
  entries: List<(Text, Text, Text)> = [
    ("Days the ship is late", "12", "$9,245.00"),
    ("Trucks", "3", "$6,880.00"),
    ("Boxes unloaded a day", "1", "$18,672.50"),
    ("Places in the yard", "9", "$18,792.50"),
    ("Containers", "20", "$42,387.50"),
    ("A box’s night in the yard", "10.01", "$40,051.87"),
    ("A truck’s round trip", "99.99", "$39,751.57"),
    ("Free days at the terminal", "2", "$49,644.07"),
    ("Demurrage, first band: days", "1", "$53,211.57"),
    ("Demurrage, first band: daily rate", "50", "$51,811.57"),
    ("Demurrage, second band: days", "2", "$53,379.07"),
    ("Demurrage, second band: daily rate", "60.5", "$49,287.07"),
    ("Demurrage, last band: daily rate", "70.25", "$33,316.57"),
    ("Free days outside", "2", "$39,331.57"),
    ("Detention, first band: days", "1", "$42,896.57"),
    ("Detention, first band: daily rate", "50", "$42,421.57"),
    ("Detention, second band: days", "2", "$44,291.57"),
    ("Detention, second band: daily rate", "60.5", "$42,034.07"),
    ("Detention, last band: daily rate", "70.25", "$26,339.82"),
  ]
  tab = open_tab("/")
  for (field, text, total) in entries {
    enter(tab, field, text)
    expect (field, total_of(tab)) == (field, total)
  }
}

test "a count that's out of range is turned down, with the reason" {
  tab = open_tab("/")
  enter(tab, "Containers", each("0", "41", "-3"))
  expect tab.is_visible("Containers must be from 1 to 40.")
  expect tab.value("Containers") == "14" and total_of(tab) == "$5,075.00"
}

test "an entry that isn't a rate changes nothing, and doesn't stay in the field" {
  tab = open_tab("/")
  enter(tab, "A truck’s round trip", each("", "lots", "-1", "1.23456", "10000"))
  tab.focus("Containers")
  expect tab.value("A truck’s round trip") == "110.00" and total_of(tab) == "$5,075.00"
}

test "a rate can be as high as $9,999.99, and a higher one is turned down with the reason" {
  tab = open_tab("/")
  enter(tab, "A truck’s round trip", "10000")
  expect tab.is_visible("A rate must be from $0.00 to $9,999.99.")
  expect tab.value("A truck’s round trip") == "110.00"
  enter(tab, "A truck’s round trip", "9999.99")
  expect total_of(tab) == "$163,314.84"
}

test "a rate that can't be read is answered with what to type, until that's done" {
  tab = open_tab("/")
  field = each("A truck’s round trip", "Detention, first band: daily rate")
  enter(tab, field, each("$130", "12.345"))
  tab.focus("Containers")
  expect text_of(tab, "[role=alert]")
    == "Type a rate such as 130 or 12.35, with no $ and at most two decimals."
  expect total_of(tab) == "$5,075.00"
  enter(tab, field, "130")
  expect text_of(tab, "[role=alert]") == ""
}

test "a rate can have a comma between its thousands" {
  tab = open_tab("/")
  enter(tab, "A truck’s round trip", "1,110")
  expect total_of(tab) == "$21,075.00"
}

test "a share that isn't from 0 to 100 with two decimals is turned down, with what to type" {
  set_time_limit(120s)
  tab = open_tab("/")
  enter(tab, "Share waived", "40")
  enter(tab, "Share waived", each("100.01", "-1", "12.345", "half", "50%", ""))
  tab.focus("Containers")
  expect tab.value("Share waived") == "40.00" and total_of(tab) == "$3,749.00"
  expect tab.is_visible(
    "Type a share from 0 to 100, such as 40 or 33.33, with no % and at most two decimals."
  )
}

test "a ship that arrives on a Sunday is discharged on the Monday" {
  tab = open_tab("/")
  expect text_of(tab, "#arrival") == "It arrives and is discharged on Fri 12 Mar."
  tab.type("Ship due", "2027-03-03")
  expect text_of(tab, "#arrival")
    == "It arrives on Sun 7 Mar to a closed terminal, and is discharged on Mon 8 Mar."
  expect total_of(tab) == "$3,585.00"
}

test "a date that's left half typed is put back" {
  tab = open_tab("/")
  tab.type("Ship due", each("", "0002-03-08"))
  tab.focus("Containers")
  expect tab.value("Ship due") == "2027-03-08" and total_of(tab) == "$5,075.00"
  expect tab.is_visible("Give a whole date, in the years 2000 to 2099.")
}

test "a date that's turned down leaves the ship's day as it was" {
  tab = open_tab("/")

  // Typing 31 April passes through two real dates, and ends on none.
  for passing in ["2027-04-08", "2027-04-03", ""] { tab.type("Ship due", passing) }
  tab.focus("Containers")
  expect tab.value("Ship due") == "2027-03-08" and total_of(tab) == "$5,075.00"
}

test "whatever a date passes through, it ends as the last one that was accepted" {
  set_time_limit(120s)
  real: List<Text> = ["2000-01-01", "2027-04-03", "2099-12-31"]
  texts = real + ["", "0027-05-03", "2100-01-01"]
  var rng = random.new(each(0..3)), accepted: Text = "2027-03-08"
  tab = open_tab("/")
  for _ in 0..8 {
    edits = List.filled_by(3, _ => texts[rng.below(texts.size)])
    for text in edits { tab.type("Ship due", text) }
    if rng.below(2) == 0 { tab.focus("Containers") } else { tab.press("enter") }
    if real.has(edits[2]) { accepted = edits[2] }
    expect tab.value("Ship due") == accepted
  }

  tab.reload()
  expect tab.value("Ship due") == accepted
}

test "a wrong date gives way to the plan's own, after the plan has been replaced" {
  tab = open_tab("/")
  tab.type("Ship due", "2027-05-03")
  tab.click("Back to the sample")
  enter(tab, "Ship due", "2100-01-01")
  expect tab.value("Ship due") == "2027-03-08"
}
