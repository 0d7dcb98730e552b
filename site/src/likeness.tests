// Takes down all that's in a page, so that a test can expect another to be just like it.
import test_tabs { BrowserTab, css }

// A tab can't list an element's attributes, so these are the ones that it's asked about.
const attribute_names = [
  "class", "id", "style", "title", "role", "hidden", "disabled", "value", "min", "max",
  "placeholder", "href", "src", "alt", "tabindex", "data-tip", "aria-label", "aria-description",
  "aria-hidden", "aria-pressed", "aria-selected", "aria-valuetext", "viewBox", "transform", "d",
  "points", "x", "y", "x1", "y1", "x2", "y2", "cx", "cy", "r", "rx", "ry", "width", "height",
  "fill", "fill-opacity", "opacity", "stroke", "stroke-width", "stroke-dasharray", "stroke-linecap",
  "stroke-linejoin", "pathLength", "preserveAspectRatio", "text-anchor", "font-size", "font-weight",
]

// `elements` has a selector for each one, which gives its place and its attributes.
pub data Likeness { outline: List<Text>, elements: List<Text> }

pub fn likeness_of(tab: BrowserTab) -> Likeness {
  Likeness { outline: outline_of(tab), elements: elements_in(tab, "body", attribute_names) }
}

pub fn expect_likeness(tab: BrowserTab, likeness: Likeness) {
  expect outline_of(tab) == likeness.outline
  expect likeness.elements.first_where(selector => tab.count(css(selector)) != 1) == none
}

// The text, and counts that show up an element or an attribute that has been added.
fn outline_of(tab: BrowserTab) -> List<Text> {
  selectors = ["body *"] + attribute_names.map(name => "body [{name}]")
  [tab.title(), tab.screen()]
    + selectors.map(selector => "{tab.count(css(selector))} of {selector}")
}

fn elements_in(tab: BrowserTab, parent: Str, names: [Str]) -> List<Text> {
  count = tab.count(css("{parent} > *"))
  var found = List<Text>()

  // Each question takes time, so this first rules out attributes for a dozen children at once.
  for first in 1..=count by 12 {
    last = min(first + 11, count)
    dozen = "{parent} > :nth-child(n+{first}):nth-child(-n+{last})"
    in_use = names.filter(name => tab.count(css("{dozen}[{name}], {dozen} [{name}]")) > 0)
    for number in first..=last {
      child = "{parent} > :nth-child({number})"
      found.push(with_attributes(tab, child, in_use))
      found.append(elements_in(tab, child, in_use))
    }
  }

  found
}

fn with_attributes(tab: BrowserTab, element: Str, names: [Str]) -> Text {
  var selector = "{element}"
  for name in names {
    value = tab.attribute(css(element), name) else continue
    selector.add("[{name}=\"{value}\"]")
  }

  selector
}
