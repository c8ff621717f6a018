// Which tangle is on show, and how the player's moves change it, up to a success.
import ./animation { ease, next_frame }
import ./book
import ./play/best { Best }
import ./play/lifetime { Lifetime, Visit }
import ./play/puzzle { Puzzle }
import ./rules/pose { at_rest }
import ./rules/route { Route }
import ./rules/tangle { Draft }
import ./saving
import ./visits

const parting_seconds = 0.7

// The antler has come to rest once it has been still for this long.
pub const rest_time = 300ms

// A season is `solved`, and not `free`, if there's no escape to show for it.
pub type Phase = resuming | growing | locked | parting | free | solved | full_grown

pub var stags: Lifetime? = none
pub var newest_phase = Phase.growing

// How many puzzles have been put on show since the page loaded.
pub var offers = 0

// How much of the pale stag's stepping back has been shown, from 0 to 1.
pub var parting = 0.0

pub live newest_draft = @stags?.newest.tangle.draft
pub live newest_season = @newest_draft?.season else 1

// Why an earlier season, or a repeat of the newest, is on show. It's none if neither is.
pub live purpose = @stags?.visit?.purpose

// The rest are about the season that's on show.
pub live puzzle = @stags?.shown()

pub live phase: Phase = match @purpose {
  _ if visits.open.running => :resuming
  _ if celebrate.running => :parting
  none => @newest_phase
  _ if @puzzle?.is_free() == true => :free
  some(:look) => :solved
  else => :locked
}

// The puzzle changes at every step, so what only needs the antlers reads this.
pub live tangle = @puzzle?.tangle
pub live season = @tangle?.draft.season else 1

pub live pose = @puzzle?.trail.end() else at_rest
pub live travel = @puzzle?.travel() else 0
pub live par = @tangle?.par() else 0
pub live score = @puzzle?.score()
pub live is_hinted = @puzzle?.is_hinted == true
pub live has_begun = (@puzzle?.trail.poses.size else 0) > 1 or @is_hinted

pub live can_go_back = @phase == :locked and @stags?.last_move_began() is not none

// Where Back is taking the antler. The other controls are ignored until it gets there.
pub live glide_goal = @stags?.glide?.end()
pub live can_steer = @phase == :locked and @glide_goal is none

// Play ends when the antlers are free, and not before.
tested claim if @phase == :locked { @puzzle?.is_free() == false }
tested claim if @phase is :parting | :free { @puzzle?.is_free() == true }

// Shows a visit in place of whatever is on show, or else the newest season as it was left.
pub fn go_to(visit: Visit?) {
  if @stags is none { return }
  if visit is not none or @purpose is not none {
    saving.save_without_waiting()
    celebrate.stop()
    if edit @stags is some(stags) and stags.go_to(visit) { @offers += 1 }
  }

  visits.save()
}

pub fn end_visit() {
  visits.stop_opening()
  go_to(none)
}

// Stops play, while the page is finding other stags.
pub fn leave(next: Phase) {
  end_visit()
  celebrate.stop()
  @newest_phase = next
}

// Puts other stags in place of these, with this as their newest season.
pub fn take_up(take newest: Puzzle) { @stags = Lifetime(newest) }

pub fn set_newest_phase(phase: Phase) { @newest_phase = phase }

// Keeps a draft for the next season. Returns false if it doesn't follow from the newest.
pub fn prepare(draft: Draft) -> Bool { edit @stags is some(stags) and stags.prepare(draft) }

// Makes that the newest season. Returns false if there's none.
pub fn take_up_prepared() -> Bool { edit @stags is some(stags) and stags.grow() }

// Opens the newest season for play. A visit stays on show.
pub fn offer() {
  if @purpose is none { @offers += 1 }
  @newest_phase = :locked
}

pub fn start_over() {
  if @phase == :locked and @has_begun and edit @stags is some(stags) {
    stags.start_over()
    saving.note_move()
  }
}

pub fn take_hint() -> Route? {
  if @phase == :locked and edit @stags is some(stags) {
    hint = stags.take_hint()
    saving.note_move()
    return hint
  }

  none
}

// Takes one frame's steps. Returns false if the antler didn't move.
pub fn steer(way: Route) -> Bool {
  if @phase != :locked { return false }
  if edit @stags is some(stags) {
    if not stags.steer(way) { return false }
    if stags.shown().is_free() { celebrate() } else { saving.note_move() }
  }

  true
}

pub fn end_move() {
  if edit @stags is some(stags) { stags.end_move() }
}

pub fn go_back() {
  if @phase == :locked and edit @stags is some(stags) { stags.go_back() }
}

pub fn glide_on(left: F64) {
  if @phase == :locked and edit @stags is some(stags) {
    stags.glide_on(left)
    saving.note_move()
  }
}

// The success is whole, and saved, before the stags are shown parting.
action celebrate() {
  restart if running

  keep_success()
  @parting = 0.0
  var last_frame: F64? = none, elapsed = 0.0
  while elapsed < parting_seconds {
    elapsed += await next_frame(edit last_frame)
    @parting = ease(elapsed / parting_seconds)
  }
}

fn keep_success() {
  saving.save_at_rest.stop()
  if edit @stags is some(stags) { stags.step_back() }
  if @purpose is none {
    @newest_phase = :free
    saving.save_season(is_solved: true)
  }

  escape = Best.of(@puzzle else return) else panic("stepping back keeps the antlers free")
  if book.enter(escape) and edit @stags is some(stags) { stags.note_new_best() }
  visits.save()
}
