// Goes to what's saved, as the page loads or when this tab has fallen behind another.
import worker
import ./begin_again
import ./book
import ./game
import ./growth
import ./play/best { Best }
import ./play/packed { read_tries }
import ./play/puzzle { Puzzle }
import ./play/saved { Saved }
import ./saving
import ./store
import ./visits

task resume_on_loading { resume() }

pub action resume() {
  restart if running

  begin_again.start_new_pair.stop()
  saving.save_at_rest.stop()
  saving.give_up(:nothing)
  game.leave(next: :resuming)
  growth.stop()
  saving.read_again()
  (saved, tries) = (saving.last_saved, store.get(:tries))

  // After long play, checking every step of the tries takes seconds.
  found = if saved.draft is none {
    none
  } else {
    await worker.run(() => reopened(saved, tries)) else reopened(saved, tries)
  }

  if found is some(puzzle) {
    carry_on(saved, puzzle)
  } else {
    // A save that can't be played mustn't keep new stags from being saved.
    saving.give_up(:unplayable(saved))
    begin_again.start_new_pair()
  }
}

fn reopened(saved: Saved, tries: Str) -> Puzzle? {
  draft = try saved.draft
  Puzzle.resumed(draft, is_solved: saved.is_solved, tries: read_tries(tries, draft))
}

fn carry_on(saved: Saved, take puzzle: Puzzle) {
  escape = Best.of(puzzle)
  game.take_up(puzzle)
  saving.note_loaded(saved)
  book.close()
  game.offer()
  growth.search_ahead()

  // Without its tries, a success has no map to show, and goes on unless a visit is under way.
  is_visiting = visits.resume()
  if escape is some(best) {
    game.set_newest_phase(:free)
    book.enter_once_checked(best)
  } else if saved.is_solved {
    if is_visiting { game.set_newest_phase(:solved) } else { growth.grow() }
  }
}
