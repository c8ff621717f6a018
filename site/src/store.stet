// What the browser keeps beside the season. Each part has its own key, so that writing one can't
// spoil another, whichever tab does it.

import page

pub const best_prefix = "best/"

pub type Key = tries | visit | best(season: Int)

// A visit is this tab's own. So it takes no room from the rest, and no other tab's place.
fn Key.area(self) -> page.StorageArea {
  if self == :visit { :session } else { :local }
}

fn Key.text(self) -> Text {
  match self {
    :tries => "tries"
    :visit => "visit"
    :best(season) => "{best_prefix}{season}"
  }
}

// It's empty if nothing is saved.
pub fn get(key: Key) -> Text { Storage.get(key.area(), key.text()) else "" }

// Returns false if the browser has no room.
pub fn set(key: Key, text: Str?) -> Bool {
  claim before Storage.set(_, name, _) { name != "antlers" }

  Storage.set(key.area(), key.text(), text)
}

pub fn seasons_with_bests() -> List<Int> {
  Storage.keys(:local).filter_map(name => name.strip_prefix(best_prefix)?.to_int())
}
