// Takes down all that's in a page, so that a test can expect another to be just like it.
import test_tabs { BrowserTab }
import ./onlooker { Onlooker }

pub data Watcher {}

pub Watcher is Onlooker {
  fn is_watching(self) -> Bool { true }
  fn see(self, _html: Str) {}
}

// `tags` is the whole HTML, cut at each "<". The screen adds what's in the fields.
pub data Likeness { tags: List<Text>, screen: Text }

// The tab has to be the one that changed last.
pub fn likeness_of(tab: BrowserTab) -> Likeness {
  latest = Onlooker.see.calls.last() else panic("nobody is watching the page")
  html = without_random_id(latest.args.html)
  Likeness { tags: html.split('<').list().map(tag => Text(tag)), screen: tab.screen() }
}

// data_table makes up a UUID for the logbook each time that it's opened.
fn without_random_id(html: Str) -> Text {
  (_, some(rest)) = html.cut_text(`id="table-top-`) else return html
  html.replace(rest.cut('"').0, "")
}

// This goes a tag at a time, so that a failure shows the one that differs.
pub fn expect_likeness(found: Likeness, wanted: Likeness) {
  expect found.screen == wanted.screen
  for index in 0..max(found.tags.size, wanted.tags.size) {
    expect found.tags.get(index) == wanted.tags.get(index)
  }
}
