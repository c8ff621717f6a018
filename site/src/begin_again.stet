// Sheds the antlers for young stags, and asks before that erases anything.
import widgets/dialog
import ./book
import ./game
import ./growth
import ./play/puzzle { Puzzle }
import ./resuming
import ./saving

// It asks first if there's progress to lose, whether that was made in this tab or in another.
pub fn ask_for_new_pair() {
  saving.read_again()
  has_progress =
    game.newest_season > 1 or game.newest_phase != :locked or saving.last_saved.last_solved() > 0
  if has_progress and not await ask_to_give_up_save() { return }
  start_new_pair()
}

// Returns false if the player declines. It asks again if more has been saved by the time of a yes.
fn ask_to_give_up_save() -> Bool {
  loop {
    stake = await book.checked_stake()
    loss = if stake.saved.season() > game.newest_season {
      "Another tab has reached season {stake.saved.season()}. Those antlers will be shed too."
    } else {
      "These antlers will be shed, and you'll go back to season 1."
    }

    // The saved stags may be another tab's, and this tab's are shed as well.
    stars = max(stake.stars(), book.total else 0)
    detail = "{loss} The book will be emptied, and you'll lose {stars.with_noun("star", "stars")}."

    is_sure = await dialog.confirm(
      "Begin again with young stags?",
      detail: detail,
      accept: "Begin again",
      is_destructive: true,
    )
    if not is_sure { return false }
    if stake.covers(await book.checked_stake()) {
      saving.give_up(:agreed(stake))
      return true
    }
  }
}

// Unless the save has been given up, young stags only replace one that has no success in it.
pub action start_new_pair() {
  restart if running

  resuming.resume.stop()
  game.leave(next: :growing)
  growth.stop()
  draft = await growth.find_first_season() else return

  // Nothing has been erased yet, and more may have been saved during the search.
  has_more_to_lose = saving.given_up is :agreed(counted) and not counted.covers(book.stake())
  if has_more_to_lose and not await ask_to_give_up_save() {
    resuming.resume()
    return
  }

  young = Puzzle.young(draft) else panic("the search only proposes escapes that it has checked")
  game.take_up(young)
  game.end_visit()
  book.close()
  saving.replace_stags_and_book()
  game.offer()
  growth.search_ahead()
}
