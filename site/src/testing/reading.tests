// Ways for the page tests to read the page back.
import test_tabs { BrowserTab, css }

pub fn text_of(tab: BrowserTab, selector: Str) -> Text { tab.texts(css(selector)).join(" | ") }

// An attribute that's a number of pixels or a percentage.
pub fn number_of(tab: BrowserTab, selector: Str, attribute: Str) -> F64 {
  text = tab.attribute(css(selector), attribute) else panic("there's no such attribute")
  text.replace("%", "").to_float() else panic("the attribute isn't a number")
}

// The columns that a shape covers in a drawing of `count` columns, such as "0.0 to 2.5".
pub fn extent_of(tab: BrowserTab, selector: Str, count: Int) -> Text {
  from = number_of(tab, selector, "x") * F64(count) / 100.0
  to = from + number_of(tab, selector, "width") * F64(count) / 100.0
  "{from.to_fixed(1)} to {to.to_fixed(1)}"
}

pub fn total_of(tab: BrowserTab) -> Text { text_of(tab, "#reckoning .total .figure") }

pub fn parts_of(tab: BrowserTab) -> Text { text_of(tab, "#reckoning .part .figure") }

pub fn plate_totals(tab: BrowserTab) -> List<Text> {
  tab.texts(css("#ribbons .total .sum, #mounting .reading, #delays .reading"))
}

// On Plates II and III, the money axis starts this far down the drawing, and rises by this much.
const axis_foot = 182.0
const axis_height = 160.0

// A plate's money axis, with the cents that its top label says.
pub data Axis { tab: BrowserTab, plate: Text, top: Int }

pub fn axis_of(tab: BrowserTab, plate: Str) -> Axis {
  label = tab.texts(css("{plate} .tick")).last() else panic("the axis has no labels")
  digits = label[1..].replace(",", "").replace("k", "000").replace("m", "000000")
  Axis { tab, plate, top: 100 * (digits.to_int() else panic("the label isn't a sum")) }
}

// The cents that one of a shape's heights stands for.
pub fn Axis.cents_at(self, shape: Str, attribute: Str) -> Int {
  rise = axis_foot - number_of(@tab, "{@plate} {shape}", attribute)
  (rise / axis_height * F64(@top)).round().to_int() else panic("the height isn't finite")
}

// The same for each of `count` columns. One with nothing owed has no shape.
pub fn Axis.cents_by_column(self, attribute: Str, count: Int, shape: fn(Int) -> Text) -> List<Int> {
  List.filled_by(count, column => {
    if @tab.count(css("{@plate} {shape(column)}")) == 0 { return 0 }
    @cents_at(shape(column), attribute)
  })
}
