// What gives way when the browser is short of room. The newest season and its success come first,
// then bests, and then tries.
import json
import ./book
import ./play/best { Best }
import ./play/packed { Packed, packed_text, read_tries }
import ./play/saved { Tries }
import ./store

// A season that didn't fit takes the room of the tries, then of the given-up tries on the bests'
// maps, and last of whole bests, the longest first. `save` tries it again.
pub fn make_for_season(save: fn() -> Bool) {
  if make_room([Cut { key: :tries }], save) { return }
  seasons = store.seasons_with_bests().sorted_by(season => -trimmed(store.get(:best(season))).size)
  book.hold_on_to(seasons)
  trims = seasons.map(season => Cut { key: :best(season), rest: trimmed(store.get(:best(season))) })
  wholes = seasons.map(season => Cut { key: :best(season) })
  _ = make_room([Cut { key: :tries }] + trims + wholes, save)
}

// A best that won't fit whole is written without its given-up tries. Returns the text that fitted.
pub fn write_best(best: Best, is_newest: Bool) -> Text? {
  (key, text) = (store.Key.best(best.season()), best.text())
  fit_best(key, text, is_newest) else fit_best(key, trimmed(text), is_newest)
}

// The tries are packed to make room, and give up their place only to their own season's best.
fn fit_best(key: store.Key, text: Str, is_newest: Bool) -> Text? {
  if store.set(key, text) { return text }
  var cuts = List<Cut>()
  if json.try_decode<Tries>(store.get(:tries)) is some(tries) {
    cuts.push(Cut { key: :tries, rest: packed_text(tries) })
  }

  if is_newest { cuts.push(Cut { key: :tries }) }
  if make_room(cuts, () => store.set(key, text)) { text } else { none }
}

// The same best, without the tries that were given up before it.
fn trimmed(text: Str) -> Text {
  json.try_decode<Packed>(text).map(packed => json.encode(packed.without_abandoned())) else text
}

// Nothing gives way to tries. If they won't fit even when they're packed, the earlier ones stay.
pub fn write_tries(tries: Tries) {
  if store.set(:tries, json.encode(tries)) or store.set(:tries, packed_text(tries)) { return }

  // Those mustn't come back without the hint. Saying so takes no more room.
  if tries.is_hinted and read_tries(store.get(:tries), tries.draft) is some(earlier) {
    if not earlier.is_hinted
        and not store.set(:tries, packed_text(Tries { ..earlier, is_hinted: true })) {
      _ = store.set(:tries, none)
    }
  }
}

// Something that can make way, and what would be left of it. That's written over it, even if it's
// empty, so that a browser that refuses every write loses nothing.
data Cut { key: store.Key, rest: Text = "" }

// Makes the cuts one at a time until `save` works. If it never does, they're all put back.
fn make_room(cuts: [Cut], save: fn() -> Bool) -> Bool {
  var made = List<(store.Key, Text)>()
  for cut in cuts {
    before = store.get(cut.key)
    if cut.rest.size >= before.size or not store.set(cut.key, cut.rest) { continue }
    if save() { return true }
    made.push((cut.key, before))
  }

  for (key, before) in reverse made { _ = store.set(key, before) }
  false
}
