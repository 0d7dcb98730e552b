// Lets a test read the page's whole HTML. By itself, a test can ask only for attributes that it
// names, and would miss a leak through any other.
import browser

pub port Onlooker {
  is_watching() -> Bool
  see(html: Str)
}

// Outside a test nobody is watching, so this costs the page nothing.
pub data NoOnlooker {}

pub NoOnlooker is Onlooker {
  fn is_watching(self) -> Bool { false }
  fn see(self, _html: Str) {}
}

pub fn show_each_change() {
  if not Onlooker.is_watching() { return }
  MutationObserver(_ => Onlooker.see(document.document_element.outer_html))
    .observe(document, subtree: true, child_list: true, attributes: true, character_data: true)
}
