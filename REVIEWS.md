# Reviews

## 2027-01-09, of b1cdf69, after "Call a miss as it hits the lawn"

A toss is its arc, power and tumble. Games are new, for two players, in garden 1, unless it says otherwise. Times are from pressing Toss, on a real clock, with the built page in headless Chromium on an idle four-core machine. The worker had loaded.

### Tried

- The ticket's six cases, or tosses like them, on a real clock and with the sounds logged. They hold.
- 36,000 tosses in whole games, through the rules and physics, half in garden 1: at random, as Robin aims, and at the lowest branch. None panicked, every game could be saved and read back after every toss, and no snake was left in the air with no score. Then some 3,000 low misses at a branch with five snakes on it.
- Double clicks, held keys, a drag that spans a call, a dialog that's open as a round ends, repeated reloads in flight and as Robin aims, two tabs, odd links, a save cut short, full storage, a slow worker, no worker, and long news on small screens. None of these showed a bug.

### Bugs

**1. A low miss that runs into hanging snakes is called up to three seconds late, and the page stutters until then.**

- Input: 45 22 -13, 38 25 2, 42 39 1, 48 16 3 and 45 27 -11, which all hang from the 1. Then 15 11 -19.
- Right: it touches the lawn at 0.47 s, so the news and the summary are due by 0.72 s. The ticket and README.md's rules both give a quarter of a second.
- Seen: the thud at 0.47 s, and the call at 3.2, 3.1 and 3.0 s in three runs. From the thud to the call, the page drew about eight frames a second, with gaps of 0.2 s.
- After the same five, 15 0 0 is called 0.7 s after its thud, and 15 10 0 is called 0.9 s after. 80 0 0 is on time.
- A shorter one: 41 36 4, 43 36 -12, 44 22 11, and then 16 0 14. It touches at 0.56 s, and is called at 1.18.
- The worst seen: alone, at the oak, 39 32 11, 45 19 8, 40 25 11, 38 31 -6, 40 36 5, and then 21 17 -14. It touches at 0.66 s, and is called at 3.9.
- A snake that touches the lawn and goes on to score stutters too, for half a second: at the oak, 42 20 -10, 42 33 -2, 44 19 0, and then 17 5 -21.
- Going by how long the physics takes, it's rare among random tosses, at about 1 miss in 3,000. With five snakes on the lowest branch, it's about half of the low, soft misses. README.md had put this gap at a tenth of a second, and once half a second.

**2. A miss that touches nothing but the lawn can sound a knock in mid-air, and no thud.** This is small.

- Input: 50 25 5, and then 51 26 -14. The second snake passes close to the first, but touches neither it nor a branch.
- Right: a thud as it lands. The ticket says "Its thud is still heard", and README.md says "A snake's first landing is the one that's heard: a thud on the lawn, or a knock in the tree". At an empty tree, 51 26 -14 does thud.
- Seen: a knock at 1.1 s, while it's in the air, and silence as it lands and is called at 2.2 s. That was so of 120 of 20,159 misses.

### For the owner to decide

- **A snake that touches the lawn and still scores isn't called,** though the ticket calls at the first touch. After 45 26 -12, 18 37 -15 thuds at 0.6 s, and scores 1 at 5.3 s. That's 1 in 40 of the random tosses that touch the lawn, and 1 in 15 when the lowest branch is crowded.
- **Such a snake can score while it looks to be lying on the lawn.** At garden 51's oak, toss 42 40 8, 47 16 -2, 52 21 -16, 48 30 -19 and 49 20 19. Only the last one's head and neck are held up, by its jaws, but that's just over half its weight, so it scores 1.
- **A call can take away points that nobody sees fall.** After 45 26 -12, 52 32 -5 and 47 32 12, 23 7 -12 is called at 0.7 s, half a second before it would reach anything. Gold's first snake goes from the tree to the lawn between two frames. In bug 1's first input, all five do. About 1 miss in 16 changed another snake's score.
- **A miss that hits the tree first has no thud,** as in the ticket's case 3, 44 58 -6. It has only its knock.
- **A snake that lands on top of another isn't called,** since it never touches the lawn. After 45 26 -12, 26 13 -19 "ends on the lawn", and is watched to the end, at 3.5 s.
- **A slow double click can now toss the other player's snake.** 15 0 -24 is called at 0.4 s, so a second click on Toss at 0.45 s throws Berry's. One at 0.3 s does nothing.
- **Without the worker,** a lone miss is in time, and bug 1's first input is called 3.2 s after the touch.
