# Reviews

## 2027-01-09, of b1cdf69, after "Call a miss as it hits the lawn"

A toss is its arc, power and tumble. Games are new, for two players, in garden 1, unless it says otherwise. Times are from pressing Toss, on a real clock, with the built page in headless Chromium on an idle four-core machine. The worker had loaded.

### Tried

- The ticket's six cases, or tosses like them, on a real clock and with the sounds logged. They hold.
- 36,000 tosses in whole games, through the rules and physics, half in garden 1: at random, as Robin aims, and at the lowest branch. None panicked, every game could be saved and read back after every toss, and no snake was left in the air with no score. Then some 3,000 low misses at a branch with five snakes on it.
- Double clicks, held keys, a drag that spans a call, a dialog that's open as a round ends, repeated reloads in flight and as Robin aims, two tabs, odd links, a save cut short, full storage, a slow worker, no worker, and long news on small screens. None of these showed a bug.

### Bugs

**1. A low miss that runs into hanging snakes is called up to three seconds late, and the page stutters until then.**

- Input: 45 22 -13, 38 25 2, 42 39 1, 48 16 3 and 45 27 -11, which all hang from the 1. Then 15 11 -19.
- Right: it touches the lawn at 0.47 s, so the news and the summary are due by 0.72 s. The ticket and README.md's rules both give a quarter of a second.
- Seen: the thud at 0.47 s, and the call at 3.2, 3.1 and 3.0 s in three runs. From the thud to the call, the page drew about eight frames a second, with gaps of 0.2 s.
- After the same five, 15 0 0 is called 0.7 s after its thud, and 15 10 0 is called 0.9 s after. 80 0 0 is on time.
- A shorter one: 41 36 4, 43 36 -12, 44 22 11, and then 16 0 14. It touches at 0.56 s, and is called at 1.18.
- The worst seen: alone, at the oak, 39 32 11, 45 19 8, 40 25 11, 38 31 -6, 40 36 5, and then 21 17 -14. It touches at 0.66 s, and is called at 3.9.
- A snake that touches the lawn and goes on to score stutters too, for half a second: at the oak, 42 20 -10, 42 33 -2, 44 19 0, and then 17 5 -21.
- Going by how long the physics takes, it's rare among random tosses, at about 1 miss in 3,000. With five snakes on the lowest branch, it's about half of the low, soft misses. README.md had put this gap at a tenth of a second, and once half a second.

**2. A miss that touches nothing but the lawn can sound a knock in mid-air, and no thud.** This is small.

- Input: 50 25 5, and then 51 26 -14. The second snake passes close to the first, but touches neither it nor a branch.
- Right: a thud as it lands. The ticket says "Its thud is still heard", and README.md says "A snake's first landing is the one that's heard: a thud on the lawn, or a knock in the tree". At an empty tree, 51 26 -14 does thud.
- Seen: a knock at 1.1 s, while it's in the air, and silence as it lands and is called at 2.2 s. That was so of 120 of 20,159 misses.

### For the owner to decide

- **A snake that touches the lawn and still scores isn't called,** though the ticket calls at the first touch. After 45 26 -12, 18 37 -15 thuds at 0.6 s, and scores 1 at 5.3 s. That's 1 in 40 of the random tosses that touch the lawn, and 1 in 15 when the lowest branch is crowded.
- **Such a snake can score while it looks to be lying on the lawn.** At garden 51's oak, toss 42 40 8, 47 16 -2, 52 21 -16, 48 30 -19 and 49 20 19. Only the last one's head and neck are held up, by its jaws, but that's just over half its weight, so it scores 1.
- **A call can take away points that nobody sees fall.** After 45 26 -12, 52 32 -5 and 47 32 12, 23 7 -12 is called at 0.7 s, half a second before it would reach anything. Gold's first snake goes from the tree to the lawn between two frames. In bug 1's first input, all five do. About 1 miss in 16 changed another snake's score.
- **A miss that hits the tree first has no thud,** as in the ticket's case 3, 44 58 -6. It has only its knock.
- **A snake that lands on top of another isn't called,** since it never touches the lawn. After 45 26 -12, 26 13 -19 "ends on the lawn", and is watched to the end, at 3.5 s.
- **A slow double click can now toss the other player's snake.** 15 0 -24 is called at 0.4 s, so a second click on Toss at 0.45 s throws Berry's. One at 0.3 s does nothing.
- **Without the worker,** a lone miss is in time, and bug 1's first input is called 3.2 s after the touch.

## 2027-01-09, of 092a4f6, where the last review didn't look

The code is the same as above, so those two bugs stand. Tosses and games are as above too, with the built page in headless Chromium 156 on a real clock. Phones were emulated, and a size is the page's own, in CSS pixels.

### Tried

- Back and Forward, a link opened in the same tab, and leaving for another page in mid-flight. Twelve screen sizes at the final result, and turning the phone.
- Drags that end outside the garden or with a second button down, touch, keys in a dialog or on a slider, blocked storage, the sound setting after a best score, and a processor four times slower. None of these showed a bug.
- 31,644 tosses through the rules and physics, a third in garden 1, with each round aimed as Robin does, near one spot, or with one aim six times. Each score was set against where the snake lay and what lifted it, and some of the odd ones were thrown again in the page. None panicked, and I found no score that breaks README.md's rules.

### Bugs

**1. Back brings up an old copy of the game, which takes tosses back and then replaces the kept game.**

- Input: toss 45 26 8. In the same tab, open ?garden=7, and Cancel. Toss 80 0 0 and 54 58 6. Press Back.
- Right: three snakes thrown, with Berry's miss, and 8 at stake for Gold. README.md says "on a later visit, the game is as it was" and "No toss is taken back". With Chromium's back/forward cache turned off, that's what Back gives.
- Seen: one snake thrown, 4 at stake, and Berry to make its first toss again, with no warning. Berry's 54 58 6 then scores 4, and that's the game that a reload comes back to.
- **Against Robin, Back alone loses a game.** Toss 45 26 8, and open ?garden=7 while Robin aims. Choose Solo, and play into round 2. Press Back. The game that was given up returns, and Robin tosses at once, which replaces the kept one. Forward still shows the game in garden 7, but a reload there gives garden 1's, and the other is gone.
- It's the same if the second visit is to the plain address, as from a bookmark, and under `stet run`. It also happens if you leave for another page, play on in a second tab, close that, and press Back in the first.

**2. On a small phone that's on its side, the final result doesn't show who won.**

- Input: at 780 by 280, which is about what a browser's bars leave of a phone that's 360 wide, play a game against Robin to its end. 15 0 0 every time will do.
- Right: the heading is in sight. Here it was "Robin won, 36 to 0".
- Seen: the heading and round 1's row are cut off above the garden, and the rest of the result covers both cards, so neither total is on the screen. The top of the tree is pushed out of sight too. For two players, half of the heading is cut, and neither a swipe nor the wheel brings it back.
- Alone, "You scored 4" is lost in the same way at 780 by 280 and 568 by 320, and mostly at 800 by 300. It fits at 800 by 320 and 667 by 375. For two players, it's lost at 568 by 320.

### For the owner to decide

- **On a screen under 576 high, the summary covers the news and the circles.** At 375 by 553, nobody can read what a round's sixth toss did, though the ticket has both show for a miss. The style sheet means to do this.
- **A second tab takes back any toss.** Alone, toss 45 26 8, and open another tab. Miss in the first, and toss 54 58 6 in the second. The kept game has no miss. README.md's rule for tabs allows it.
- **A browser that's killed takes tosses back,** as README.md warns. Killed 12 seconds after a second toss, it came back with the first in the air, and no word of the loss.
- **A snake can be "knocked down" without falling.** At garden 18's willow, after six misses at the apple tree, toss 48 69 4 six times. The last news has "Gold’s second snake is knocked down, and loses 4." It has moved half a link, and still hangs by its jaws, with a little more of it on the lawn.
- **A score can change with nothing to see.** Toss 54 65 7 three times. The first snake goes from 6 to 7 and back, the second time as its turns go from 4.03 to 3.995. In all, 92 scores changed though no part of the snake ended as much as two thirds of a link from where it was. Eight of those changed what it scored for.
- **A forged save can set a best score,** as README.md allows. With a round edited to 48 and the checksum made again, the page said "Your best is 48."
