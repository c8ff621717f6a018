# Reviews

Each is of the page as it then was. Their bugs have been fixed, and README.md gives the owner's answer
to each of their questions.

## 2027-01-09, of caf708c

I drove the built site in Chromium, with real mouse, touch and key events. I tried most of the Back
ticket's cases, a release outside the picture, keys behind a dialog, two tabs, each saved key cut
short, and full storage. Random play on pair 104 and the 14-season pair made 90 rounds of one to
three Backs, and each ended exactly where it should. In some 60 tries, on those and pair 106, my own
geometry found no overlap (the least gap was 0.34 mm) and the same travel, and a reload kept the
place. Holding Q freed none of 31 new first seasons, at a simulated 30, 60, 120 or 144 frames a second.

### Bugs

**1. Begin again erases more than its question says, if another tab has played since it was asked.**

- Input: open two tabs on an unsolved season 2, with one star in the book. In the first, press New
  stags, and leave the question open. In the second, solve season 2 with three stars, for "4 stars in
  all". Go back to the first, and press Begin again.
- Right: the question names four stars, or is asked again. The book's ticket has it say how many stars
  I'd lose, and README.md says that a success isn't lost unless I agree or have been told.
- Seen: it still says "you'll lose 1 star". All four are erased, with season 2's success and best.

**2. Back takes over two seconds after a long move on old antlers, and the page freezes first.**

- Input: save test/pair_106.json as the season (15), and let the machine go idle. With two fingers,
  follow the first 125 of its escape's 139 poses. Either stop there, or at once hold Q, so that it's
  all one move. Wait a second, and press Z.
- Right: the antler arrives within two seconds. The ticket allows "two seconds at most", and README.md
  counts them from the press.
- Seen, on four cores: the times below. It does end in the right place. Nine tenths of the escape in
  rules/full_grown.json took 2.1 to 2.2 seconds too.

| The move | It first stirs after | It arrives after |
|-|-|-|
| 125 poses | 0.9 s | 2.0 to 2.1 s |
| Those, and Q for 1.5 s | 1.2 s | 2.4 s |
| Those, and Q for 6 s | 1.8 to 1.9 s | 3.0 to 3.1 s |
| 111 poses, with Chromium's CPU slowed four times, as for a phone | 3.3 s | 4.5 s |

### For the owner to decide

README.md or the last closing note allows each of these. I saw them all, and each could hurt a player.

- **A damaged season costs the whole book.** With the `antlers` key cut short, the page began young
  stags and erased the sound best beside it, without a word.
- **One tab's Grow replaces another's season.** Two tabs were on solved season 1. One grew season 2,
  played and left. The other said that its own play wasn't being saved, but its Grow the next season
  then replaced that season 2, and its tries, without asking.
- **Full storage loses play in silence.** With no room left, a try at 90 mm of travel came back from a
  reload at 30 mm, in an earlier place. Nothing was said.
- **A second tab clears a hint.** With two tabs on one try, I pressed Hint in the first, tapped a key
  in the second, and reloaded the first. The try went on, and was offered three stars again.
- **Antlers that are plainly untangled may not count as free.** In bug 2's move, holding Q swings the
  pale antler right out and round behind the other, to 224 degrees, with no success. Travel runs on
  from 519 mm to 1392, past the 892 for three stars, and the pale head comes away from its neck.
- **At 390 by 800, the one-star notice is below the fold,** so pressing Hint shows no sign of its cost.

## 2027-01-09, a second review, of bd6ad9a

I looked where the first didn't: growth, hints, the replay, the map, the book, and controls that are
held still. With a throwaway caller I grew seeds 201 to 224 for their whole lives, each later season
from `seed * 100 + last season`. None of those 232 tangles broke a rule of growth. On the saved pairs
104 and full_grown, hints led out of all of 300 random places, in 12 or fewer.

In Chromium, some 1,100 random actions, with reloads, visits and 38 escapes, made no panic and lost no
star. My own geometry found no overlap in 6,875 drawn poses of replays, dead ends, partings and ghosts.
Holding Q freed none of 48 second and third seasons. Double clicks, New stags pressed twice while the
stars were being counted, blocked storage and picking each of 13 dead ends did no harm.

### Bugs

**1. Travel runs up while a wedged antler is held still, and that costs a star.**

- Input: save rules/full_grown.json as the season (14), and follow the first 27 poses of its escape,
  for a travel of 116 mm. With the mouse, drag 110 mm right and 70 mm up, which wedges the antler.
  Keep the button down, and don't move for ten seconds. Let go, press Back, and finish the escape.
- Right: travel stays at about 240 mm during the wait. It's the length of the ringed tip's path, and
  neither the pointer nor the tip on the screen moves. Without the wait, this same play ends at 906 mm
  and earns three stars.
- Seen: the antler is drawn at one and the same pose in every frame, while travel climbs from 240 to
  1044 mm. The escape ends at 1709 mm with two stars, which becomes the season's best. It happened
  all four times, with the drag made in 1, 5, 20 or 40 events.
- It's rare for any one drag, but isn't special to those antlers. Of 34,800 simulated drags from places
  along the escapes, 16 never came to rest, in 9 of the 24 pairs, at 72 to 114 mm a second. I tried
  four of those in the page, and all did it. One is `first_season(224)`, after 15 poses of its escape,
  with a drag in one event of 126.5 mm left and 52.6 mm up: 336 mm in three seconds.

**2. A letter key stays held if it's let go while a Mac's Option key is down.**

- Input: in season 1 of pair 104, hold Q for a tenth of a second, press Option, let go of Q, and let
  go of Option. I had no Mac, so I sent Chromium the release as a Mac gives it, with code `KeyQ` and
  key `œ`.
- Right: the antler stops within a few degrees, as it does without Option, since nothing is held.
- Seen: it twists on by itself, to 74 degrees and 317 mm of travel in three seconds. Later drags twist
  it too. No move ends, so after two drags a second apart, one Back went all the way to where they
  lock. S, let go as `ß`, sticks too.

### For the owner to decide

- **Two held keys earn three stars in nearly every first season.** README.md allows that mixed
  wriggling may free a tangle, but this needs no wriggling. Simulated at 60 frames a second, Q with one
  arrow, held from the start, earned three stars in 22 of 24 first seasons, and Q with Left in 17. In
  the page, Q with Left frees pair 104's in 2.4 seconds, in 466 mm against a par of 534. It earns three
  stars in season 9 of seed 209 too.
- **Pairs stop growing sooner than README.md's trial says.** It has 45 of 48 reaching season 8, and none
  stopping before 7. With one search a season, 16 of my 24 reached it, and seeds 201 and 219 stopped at
  season 5. The page then offers Search again, which I didn't try on these, or young stags, which
  empties the book.
- **The letter keys depend on the keyboard's layout.** With Q's key sent as on a Russian one, as `й`,
  the antler didn't move, and the keyboard has no other key that twists.
