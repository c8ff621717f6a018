// Which tangle is being played, and how far the player has got with it.
import json
import storage
import worker
import widgets/dialog
import ./animation { ease, next_frame }
import ./book
import ./play/best { Best }
import ./play/push { Push }
import ./play/puzzle { Puzzle }
import ./play/saved { Saved, Tries }
import ./rules/pose { Pose, at_rest }
import ./rules/route { Route }
import ./searches { Searches }
import ./store

const parting_seconds = 0.7

// The antler has come to rest once it has been still for this long.
const rest_time = 300ms

pub type Phase = resuming | growing | locked | parting | free | full_grown

// The next season is searched for while this one is being played.
type Upcoming = searching | ready | full_grown | unavailable

pub var phase = Phase.growing
pub var puzzle: Puzzle? = none
var upcoming = Upcoming.searching

// How many tangles have been offered since the page loaded.
pub var offers = 0

// How much of the pale stag's stepping back has been shown, from 0 to 1.
pub var parting = 0.0

// True if the search couldn't be started, as when its script didn't load.
pub var has_failed = false

// The puzzle changes at every step, so what only needs the antlers reads this.
pub live tangle = @puzzle?.tangle
pub live season = @tangle?.draft.season else 1

pub live pose = @puzzle?.trail.end() else at_rest
pub live travel = @puzzle?.travel() else 0
pub live par = @tangle?.par() else 0
pub live score = @puzzle?.score()
pub live has_begun = (@puzzle?.trail.poses.size else 0) > 1 or @puzzle?.is_hinted == true

// Play ends when the antlers are free, and not before.
tested claim if @phase == :locked { @puzzle?.is_free() == false }
tested claim if @phase is :parting | :free { @puzzle?.is_free() == true }

live saved = storage.slot("antlers", Saved {})
pub live last_saved = @saved.value

// A tab that was frozen hasn't heard what the others have saved.
pub fn read_save_again() { @saved.read_again() }

// The one save that younger antlers may replace.
var given_up = Saved {}

// What this tab last loaded or tried to save.
pub var own = Saved {}

// True if another tab's game is saved in place of this one's, so that a reload would go to that.
pub live is_unsaved = @own.draft is not none and @saved.value != @own
pub live season_in_save = @saved.value.draft?.season

fn save(is_solved: Bool) {
  @own = Saved { draft: @puzzle?.tangle.draft, is_solved }
  (newer, replaceable) = (@own, @given_up)
  @saved.change(it => it.update(newer, replaceable))

  // Young stags have taken the place of whichever were saved.
  if @saved.value == newer and newer.last_solved() == 0 { book.erase() }

  // Last season's tries may be taking up the room that this one needs.
  if @saved.has_failed and @saved.value == newer {
    _ = store.set(:tries, none)
    @saved.change(it => it.update(newer, replaceable))
  }

  if @saved.value == newer { @given_up = Saved {} }
  save_tries()
}

// A tab only saves tries at the season that's saved. If there's no room, the earlier ones stay.
fn save_tries() {
  @saved.read_again()
  if @saved.value == @own and @puzzle is some(puzzle) { _ = store.set(:tries, json.encode(puzzle.tries())) }
}

fn note_move() {
  if not save_at_rest.running { read_save_again() }
  save_at_rest()
}

// All of the tries are written each time, which is too slow to do at every step.
action save_at_rest() {
  restart if running

  await sleep(rest_time)
  save_tries()
}

// A tab that's left may be closed, or have its timers put off until after another tab has moved.
task save_on_leaving {
  loop {
    await Window.wait_for(["blur", "pagehide"])
    if save_at_rest.running {
      save_at_rest.stop()
      save_tries()
    }
  }
}

task resume_on_loading { resume() }

// Goes to what's saved.
pub action resume() {
  restart if running

  start_new_pair.stop()
  save_at_rest.stop()
  leave_puzzle()
  (@phase, @has_failed) = (:resuming, false)
  @saved.read_again()
  (last_visit, tries) = (@saved.value, store.get(:tries))

  // After long play, checking every step of the tries takes seconds.
  found = if last_visit.draft is none {
    none
  } else {
    await worker.run(() => reopened(last_visit, tries)) else reopened(last_visit, tries)
  }

  if found is some(puzzle) {
    escape = Best.of(puzzle)
    (@puzzle, @own) = (puzzle, last_visit)
    book.close()
    offer()

    // Without its tries, a success has no map to show.
    if escape is some(best) {
      @phase = :free
      book.enter_once_checked(best)
    } else if last_visit.is_solved {
      grow()
    }
  } else {
    // A save that can't be played mustn't keep new stags from being saved.
    @given_up = last_visit
    start_new_pair()
  }
}

fn reopened(last_visit: Saved, tries: Str) -> Puzzle? {
  Puzzle.resumed(
    try last_visit.draft,
    is_solved: last_visit.is_solved,
    tries: json.try_decode<Tries>(tries),
  )
}

fn leave_puzzle() {
  celebrate.stop()
  grow.stop()
  search_ahead.stop()
  @upcoming = :searching
}

// It asks first if there's progress to lose, whether that was made in this tab or in another.
pub fn ask_for_new_pair() {
  read_save_again()
  saved_season = @saved.value.season()
  if @season > 1 or @phase != :locked or saved_season > 1 or @saved.value.is_solved {
    loss = if saved_season > @season {
      "Another tab has reached season {saved_season}. Those antlers will be shed too."
    } else {
      "These antlers will be shed, and you'll go back to season 1."
    }

    stars = await book.stars_to_lose()
    detail = "{loss} The book will be emptied, and you'll lose {stars.with_noun("star", "stars")}."

    is_sure = await dialog.confirm(
      "Begin again with young stags?",
      detail: detail,
      accept: "Begin again",
      is_destructive: true,
    )
    if not is_sure { return }
    @given_up = @saved.value
  }

  start_new_pair()
}

action start_new_pair() {
  restart if running

  resume.stop()
  leave_puzzle()
  (@phase, @has_failed) = (:growing, false)
  :found(draft) = await Searches.first_season() else {
    @has_failed = true
    return
  }

  @puzzle =
    some(Puzzle.young(draft) else panic("the search only proposes escapes that it has checked"))
  book.close()
  begin()
}

action search_ahead() {
  restart if running

  last = @puzzle?.tangle.draft else return
  @upcoming = :searching
  match await Searches.next_season(last) {
    :found(draft) => {
      is_accepted = edit @puzzle is some(puzzle) and puzzle.prepare(draft)
      if not is_accepted { panic("the search keeps the rules of growth") }
      @upcoming = :ready
    }
    :full_grown => @upcoming = :full_grown
    else => @upcoming = :unavailable
  }
}

// Goes on to the next season, once it has been found. The search is random, so one that gave up is
// worth making again.
pub action grow() {
  skip if running

  if @upcoming is :unavailable or @phase == :full_grown { search_ahead() }
  (@phase, @has_failed) = (:growing, false)
  await until @upcoming is not :searching
  match @upcoming {
    :ready => if edit @puzzle is some(puzzle) and puzzle.grow() { begin() }
    :full_grown => @phase = :full_grown
    else => @has_failed = true
  }
}

pub fn try_again() {
  if @upcoming is :unavailable { grow() } else { start_new_pair() }
}

fn begin() {
  save(is_solved: false)
  offer()
}

fn offer() {
  @offers += 1
  search_ahead()
  @phase = :locked
}

pub fn start_over() {
  if @phase == :locked and @has_begun and edit @puzzle is some(puzzle) {
    puzzle.start_over()
    note_move()
  }
}

pub fn take_hint() -> Route? {
  if @phase == :locked and edit @puzzle is some(puzzle) {
    hint = puzzle.take_hint()
    note_move()
    return hint
  }

  none
}

// Takes one short step. Returns false if the antler didn't move.
pub fn step(wanted: Push) -> Bool {
  if @phase != :locked { return false }
  if edit @puzzle is some(puzzle) {
    if not puzzle.step(wanted) { return false }
    if puzzle.is_free() { celebrate() } else { note_move() }
  }

  true
}

// The success is whole, and saved, before the stags are shown parting.
action celebrate() {
  restart if running

  if edit @puzzle is some(puzzle) { puzzle.step_back() }
  (@phase, @parting) = (:parting, 0.0)
  save(is_solved: true)
  if @puzzle is some(puzzle) and Best.of(puzzle) is some(escape) { _ = book.enter(escape) }
  var last_frame: F64? = none, elapsed = 0.0
  while elapsed < parting_seconds {
    elapsed += await next_frame(edit last_frame)
    @parting = ease(elapsed / parting_seconds)
  }

  @phase = :free
}
