// Which tangle is being played, and how far the player has got with it.
import worker
import widgets/dialog
import ./animation { ease, next_frame }
import ./book
import ./growth
import ./play/best { Best }
import ./play/lifetime { Lifetime, Visit }
import ./play/packed { read_tries }
import ./play/puzzle { Puzzle }
import ./play/saved { Saved }
import ./rules/pose { Pose, at_rest }
import ./rules/route { Route }
import ./rules/tangle { Draft }
import ./saving
import ./store
import ./visits

const parting_seconds = 0.7

// The antler has come to rest once it has been still for this long.
pub const rest_time = 300ms

// A season is `solved`, and not `free`, if there's no escape to show for it.
pub type Phase = resuming | growing | locked | parting | free | solved | full_grown

pub var stags: Lifetime? = none
pub var newest_phase = Phase.growing

// How many puzzles have been put on show since the page loaded.
pub var offers = 0

// How much of the pale stag's stepping back has been shown, from 0 to 1.
pub var parting = 0.0

pub live newest_draft = @stags?.newest.tangle.draft
pub live newest_season = @newest_draft?.season else 1

// Why an earlier season, or a repeat of the newest, is on show. It's none if neither is.
pub live purpose = @stags?.visit?.purpose

// The rest are about the season that's on show.
pub live puzzle = @stags?.shown()

pub live phase: Phase = match @purpose {
  _ if visits.open.running => :resuming
  _ if celebrate.running => :parting
  none => @newest_phase
  _ if @puzzle?.is_free() == true => :free
  some(:look) => :solved
  else => :locked
}

// The puzzle changes at every step, so what only needs the antlers reads this.
pub live tangle = @puzzle?.tangle
pub live season = @tangle?.draft.season else 1

pub live pose = @puzzle?.trail.end() else at_rest
pub live travel = @puzzle?.travel() else 0
pub live par = @tangle?.par() else 0
pub live score = @puzzle?.score()
pub live is_hinted = @puzzle?.is_hinted == true
pub live has_begun = (@puzzle?.trail.poses.size else 0) > 1 or @is_hinted

pub live can_go_back = @phase == :locked and @stags?.last_move_began() is not none

// Where Back is taking the antler. The other controls are ignored until it gets there.
pub live glide_goal = @stags?.glide?.end()
pub live can_steer = @phase == :locked and @glide_goal is none

// Play ends when the antlers are free, and not before.
tested claim if @phase == :locked { @puzzle?.is_free() == false }
tested claim if @phase is :parting | :free { @puzzle?.is_free() == true }

task resume_on_loading { resume() }

// Goes to what's saved.
pub action resume() {
  restart if running

  start_new_pair.stop()
  saving.save_at_rest.stop()
  saving.give_up(:nothing)
  leave_puzzle()
  @newest_phase = :resuming
  saving.read_again()
  (saved, tries) = (saving.last_saved, store.get(:tries))

  // After long play, checking every step of the tries takes seconds.
  found = if saved.draft is none {
    none
  } else {
    await worker.run(() => reopened(saved, tries)) else reopened(saved, tries)
  }

  if found is some(puzzle) {
    escape = Best.of(puzzle)
    @stags = Lifetime(puzzle)
    saving.note_loaded(saved)
    book.close()
    offer()
    growth.search_ahead()

    // Without its tries, a success has no map to show, and goes on unless a visit is under way.
    is_visiting = visits.resume()
    if escape is some(best) {
      @newest_phase = :free
      book.enter_once_checked(best)
    } else if saved.is_solved {
      if is_visiting { @newest_phase = :solved } else { growth.grow() }
    }
  } else {
    // A save that can't be played mustn't keep new stags from being saved.
    saving.give_up(:unplayable(saved))
    start_new_pair()
  }
}

fn reopened(saved: Saved, tries: Str) -> Puzzle? {
  draft = try saved.draft
  Puzzle.resumed(draft, is_solved: saved.is_solved, tries: read_tries(tries, draft))
}

// Shows a visit in place of whatever is on show, or else the newest season as it was left.
pub fn go_to(visit: Visit?) {
  if @stags is none { return }
  if visit is not none or @purpose is not none {
    saving.save_without_waiting()
    celebrate.stop()
    if edit @stags is some(stags) and stags.go_to(visit) { @offers += 1 }
  }

  visits.save()
}

pub fn end_visit() {
  visits.stop_opening()
  go_to(none)
}

fn leave_puzzle() {
  end_visit()
  celebrate.stop()
  growth.stop()
}

// It asks first if there's progress to lose, whether that was made in this tab or in another.
pub fn ask_for_new_pair() {
  saving.read_again()
  has_progress =
    @newest_season > 1 or @newest_phase != :locked or saving.last_saved.last_solved() > 0
  if has_progress and not await ask_to_give_up_save() { return }
  start_new_pair()
}

// Returns false if the player declines. It asks again if more has been saved by the time of a yes.
fn ask_to_give_up_save() -> Bool {
  loop {
    stake = await book.checked_stake()
    loss = if stake.saved.season() > @newest_season {
      "Another tab has reached season {stake.saved.season()}. Those antlers will be shed too."
    } else {
      "These antlers will be shed, and you'll go back to season 1."
    }

    // The saved stags may be another tab's, and this tab's are shed as well.
    stars = max(stake.stars(), book.total else 0)
    detail = "{loss} The book will be emptied, and you'll lose {stars.with_noun("star", "stars")}."

    is_sure = await dialog.confirm(
      "Begin again with young stags?",
      detail: detail,
      accept: "Begin again",
      is_destructive: true,
    )
    if not is_sure { return false }
    if stake.covers(await book.checked_stake()) {
      saving.give_up(:agreed(stake))
      return true
    }
  }
}

pub action start_new_pair() {
  restart if running

  resume.stop()
  leave_puzzle()
  @newest_phase = :growing
  draft = await growth.find_first_season() else return

  // Nothing has been erased yet, and more may have been saved during the search.
  has_more_to_lose = saving.given_up is :agreed(counted) and not counted.covers(book.stake())
  if has_more_to_lose and not await ask_to_give_up_save() {
    resume()
    return
  }

  young = Puzzle.young(draft) else panic("the search only proposes escapes that it has checked")
  @stags = Lifetime(young)
  end_visit()
  book.close()
  saving.replace_stags_and_book()
  offer()
  growth.search_ahead()
}

pub fn set_newest_phase(phase: Phase) { @newest_phase = phase }

// Keeps a draft for the next season. Returns false if it doesn't follow from the newest.
pub fn prepare(draft: Draft) -> Bool { edit @stags is some(stags) and stags.prepare(draft) }

// Makes that the newest season. Returns false if there's none.
pub fn take_up_prepared() -> Bool { edit @stags is some(stags) and stags.grow() }

// Opens the newest season for play. A visit stays on show.
pub fn offer() {
  if @purpose is none { @offers += 1 }
  @newest_phase = :locked
}

pub fn start_over() {
  if @phase == :locked and @has_begun and edit @stags is some(stags) {
    stags.start_over()
    saving.note_move()
  }
}

pub fn take_hint() -> Route? {
  if @phase == :locked and edit @stags is some(stags) {
    hint = stags.take_hint()
    saving.note_move()
    return hint
  }

  none
}

// Takes one frame's steps. Returns false if the antler didn't move.
pub fn steer(way: Route) -> Bool {
  if @phase != :locked { return false }
  if edit @stags is some(stags) {
    if not stags.steer(way) { return false }
    if stags.shown().is_free() { celebrate() } else { saving.note_move() }
  }

  true
}

pub fn end_move() {
  if edit @stags is some(stags) { stags.end_move() }
}

pub fn go_back() {
  if @phase == :locked and edit @stags is some(stags) { stags.go_back() }
}

pub fn glide_on(left: F64) {
  if @phase == :locked and edit @stags is some(stags) {
    stags.glide_on(left)
    saving.note_move()
  }
}

// The success is whole, and saved, before the stags are shown parting.
action celebrate() {
  restart if running

  keep_success()
  @parting = 0.0
  var last_frame: F64? = none, elapsed = 0.0
  while elapsed < parting_seconds {
    elapsed += await next_frame(edit last_frame)
    @parting = ease(elapsed / parting_seconds)
  }
}

fn keep_success() {
  saving.save_at_rest.stop()
  if edit @stags is some(stags) { stags.step_back() }
  if @purpose is none {
    @newest_phase = :free
    saving.save_season(is_solved: true)
  }

  escape = Best.of(@puzzle else return) else panic("stepping back keeps the antlers free")
  if book.enter(escape) and edit @stags is some(stags) { stags.note_new_best() }
  visits.save()
}
