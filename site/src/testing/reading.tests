// Ways for the page tests to read the page back.
import test_tabs { BrowserTab, css }

pub fn text_of(tab: BrowserTab, selector: Str) -> Text { tab.texts(css(selector)).join(" | ") }

// An attribute that's a number of pixels or a percentage.
pub fn number_of(tab: BrowserTab, selector: Str, attribute: Str) -> F64 {
  text = tab.attribute(css(selector), attribute) else panic("there's no such attribute")
  text.replace("%", "").to_float() else panic("the attribute isn't a number")
}

// The columns that a shape covers in a drawing of `count` columns, such as "0.0 to 2.5".
pub fn extent_of(tab: BrowserTab, selector: Str, count: Int) -> Text {
  from = number_of(tab, selector, "x") * F64(count) / 100.0
  to = from + number_of(tab, selector, "width") * F64(count) / 100.0
  "{from.to_fixed(1)} to {to.to_fixed(1)}"
}

pub fn total_of(tab: BrowserTab) -> Text { text_of(tab, "#reckoning .total .figure") }

pub fn parts_of(tab: BrowserTab) -> Text { text_of(tab, "#reckoning .part .figure") }

pub fn enter(tab: BrowserTab, field: Str, text: Str) {
  tab.type(css("input[aria-label=\"{field}\"]"), text)
  tab.press("enter")
}

// The dollars that a height on a plate stands for, where the top of its axis is `top` dollars.
pub fn dollars_at(tab: BrowserTab, selector: Str, attribute: Str, top: F64) -> Text {
  ((182.0 - number_of(tab, selector, attribute)) / 160.0 * top).to_fixed(2)
}

pub fn plate_totals(tab: BrowserTab) -> List<Text> {
  tab.texts(css("#ribbons .total .sum, #mounting .reading, #delays .reading"))
}

// The cents that each of `count` shapes stands for, going by the top label of its plate's axis.
pub fn heights(
  tab: BrowserTab,
  plate: Str,
  attribute: Str,
  count: Int,
  shape: fn(Int) -> Text,
) -> List<Int> {
  label = tab.texts(css("{plate} .tick")).last() else panic("the axis has no labels")
  digits = label[1..].replace(",", "").replace("k", "000").replace("m", "000000")
  top = digits.to_float() else panic("the label isn't a sum")
  List.filled_by(count, i => {
    selector = "{plate} {shape(i)}"
    if tab.count(css(selector)) == 0 { return 0 }
    cents = (182.0 - number_of(tab, selector, attribute)) / 160.0 * top * 100.0
    cents.round().to_int() else panic("the height isn't finite")
  })
}
