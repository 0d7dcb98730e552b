// How the page tells its streets apart.
import ./rules/mystery { MysteryNumber }
import ./rules/streets { Street }

pub type StreetId = laid_out(Street) | mystery(MysteryNumber)

pub fn StreetId.title(self) -> Text {
  match self {
    :laid_out(street) => street.title
    :mystery(number) => "Mystery No. {number}"
  }
}

pub fn StreetId.scenery_seed(self) -> Int {
  match self {
    :laid_out(street) => Int(street)
    :mystery(number) => number
  }
}

// A street that's laid out has a tab to itself, and the mystery streets take turns on the last.
pub type StreetTab = laid_out(Street) | mystery

pub const street_tabs = Street.all.map(street => StreetTab.laid_out(street)) + [StreetTab.mystery]

pub fn StreetTab.street(self, mystery_number: MysteryNumber) -> StreetId {
  match self {
    :laid_out(street) => :laid_out(street)
    :mystery => :mystery(mystery_number)
  }
}
