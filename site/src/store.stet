// What the browser keeps beside the season. Each part has its own key, so that writing one can't
// spoil another, whichever tab does it.

pub const best_prefix = "best/"

pub type Key = tries | best(season: Int)

fn Key.text(self) -> Text {
  match self {
    :tries => "tries"
    :best(season) => "{best_prefix}{season}"
  }
}

// It's empty if nothing is saved.
pub fn get(key: Key) -> Text { Storage.get(:local, key.text()) else "" }

// Returns false if the browser has no room.
pub fn set(key: Key, text: Str?) -> Bool {
  claim before Storage.set(_, name, _) { name != "antlers" }

  Storage.set(:local, key.text(), text)
}

pub fn seasons_with_bests() -> List<Int> {
  Storage.keys(:local).filter_map(name => name.strip_prefix(best_prefix)?.to_int())
}
