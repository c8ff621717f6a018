# Reviews

## 2027-01-09, of caf708c

I drove the built site in Chromium, with real mouse, touch and key events. I tried most of the Back
ticket's cases, a release outside the picture, keys behind a dialog, two tabs, each saved key cut
short, and full storage. Random play on pair 104 and the 14-season pair made 90 rounds of one to
three Backs, and each ended exactly where it should. In some 60 tries, on those and pair 106, my own
geometry found no overlap (the least gap was 0.34 mm) and the same travel, and a reload kept the
place. Holding Q freed none of 31 new first seasons, at a simulated 30, 60, 120 or 144 frames a second.

### Bugs

**1. Begin again erases more than its question says, if another tab has played since it was asked.**

- Input: open two tabs on an unsolved season 2, with one star in the book. In the first, press New
  stags, and leave the question open. In the second, solve season 2 with three stars, for "4 stars in
  all". Go back to the first, and press Begin again.
- Right: the question names four stars, or is asked again. The book's ticket has it say how many stars
  I'd lose, and README.md says that a success isn't lost unless I agree or have been told.
- Seen: it still says "you'll lose 1 star". All four are erased, with season 2's success and best.

**2. Back takes over two seconds after a long move on old antlers, and the page freezes first.**

- Input: save test/pair_106.json as the season (15), and let the machine go idle. With two fingers,
  follow the first 125 of its escape's 139 poses. Either stop there, or at once hold Q, so that it's
  all one move. Wait a second, and press Z.
- Right: the antler arrives within two seconds. The ticket allows "two seconds at most", and README.md
  counts them from the press.
- Seen, on four cores: the times below. It does end in the right place. Nine tenths of the escape in
  rules/full_grown.json took 2.1 to 2.2 seconds too.

| The move | It first stirs after | It arrives after |
|-|-|-|
| 125 poses | 0.9 s | 2.0 to 2.1 s |
| Those, and Q for 1.5 s | 1.2 s | 2.4 s |
| Those, and Q for 6 s | 1.8 to 1.9 s | 3.0 to 3.1 s |
| 111 poses, with Chromium's CPU slowed four times, as for a phone | 3.3 s | 4.5 s |

### For the owner to decide

README.md or the last closing note allows each of these. I saw them all, and each could hurt a player.

- **A damaged season costs the whole book.** With the `antlers` key cut short, the page began young
  stags and erased the sound best beside it, without a word.
- **One tab's Grow replaces another's season.** Two tabs were on solved season 1. One grew season 2,
  played and left. The other said that its own play wasn't being saved, but its Grow the next season
  then replaced that season 2, and its tries, without asking.
- **Full storage loses play in silence.** With no room left, a try at 90 mm of travel came back from a
  reload at 30 mm, in an earlier place. Nothing was said.
- **A second tab clears a hint.** With two tabs on one try, I pressed Hint in the first, tapped a key
  in the second, and reloaded the first. The try went on, and was offered three stars again.
- **Antlers that are plainly untangled may not count as free.** In bug 2's move, holding Q swings the
  pale antler right out and round behind the other, to 224 degrees, with no success. Travel runs on
  from 519 mm to 1392, past the 892 for three stars, and the pale head comes away from its neck.
- **At 390 by 800, the one-star notice is below the fold,** so pressing Hint shows no sign of its cost.
