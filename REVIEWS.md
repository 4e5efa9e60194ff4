# Reviews

## 2027-01-08, of bf4c602

One small bug, in the picture. None was found in the game's rules, Back or the saved stars.

### Bug: on a desktop, a pair of jars' label hides a board's strength for the rest of the game

- **Input.** In a window of 1280 by 800, open `?quiz=197`. Hold from 2.6 s until he's 19.2 cm, and
  leave him. He shoves the pair of jars to the right wall, onto the pale board over the tank.
- **The right answer.** That board's label can be read, as "700 of 1,420 g". README.md says that a
  gold label gives a board's load and strength, and a pale board is marked nowhere else. The player
  needs that figure just then: he's 12 g short, and two more taps earn three stars.
- **What it did.** "✕ fits 19 cm" is drawn over the lower half of "1,420 g", and is still there a
  minute later.
- **Also seen** in quiz 993 (hold from 0.8 s to 17.2 cm), where it hides "910 g". By the labels'
  positions, it lasts in quizzes 260, 333, 541 and 949 too. It happens in passing in Between the Jars
  (hold from the start to 20 cm), as he shoves the pair onto the pale board.

### For the owner to decide

1. **Back can spoil a good game, since he keeps his length.** In Between the Jars, hold from 1 s to
   15 cm and from 8.5 s to 19.4 cm. Left alone, he earns three stars. Press B at 10.2 s and resume,
   and he's behind a pair of jars that he no longer fits, so he smashes both and earns two. Likewise,
   the "Wedged!" verdict offers Back, which can never lead to a splash. README.md asks this at its top.
2. **"Stuck? He can't shrink, but you can restart." is said in games that Back would win.** In Pick
   Your Moment, hold from the start to 18.1 cm and tap at 4.65 s. It's said by 16 s, yet B, B and
   Resume then earn three stars. Should the remark mention Back?
3. **A double click on the verdict's Back grows him.** The first click closes the card, so the second
   lands on the picture, which ends the pause and adds a millimeter that can't be taken off.
4. **"Back he goes. Resume when you're ready." stays after Resume,** until something else is remarked
   on. That can be the rest of the game, as in the ticket's case 3.
5. **A blue board can hold more than its label says.** In quiz 10, hold from 4 s to 16.5 cm. He shoves
   a pair of jars to the wall, and they then turn him back short of the board's end. So he paces at
   450 g over "tips at 430 g". The label is for the very end, but only lesson 4 tells the player so.

### What was tried

- **The rules,** in about 30,000 games over all the lessons and quizzes, with random holds and Backs.
  There was no panic, fall through a board, false landing or missing verdict, and no splash was found
  after "Stuck?" without Back.
- **The built page in Chromium,** by keys, mouse and touch: Back twice, on each card, in the water and
  in "Show me"; the keys after Back is disabled under the focus; Caps Lock and Ctrl; odd `?quiz=`
  addresses; saved stars that are cut short or out of range; full storage; and two tabs winning at once.
- **Sizes.** The lessons don't scroll as they're played at five sizes from 375 by 553 to 1280 by 800.
  All 999 quizzes open at 375 by 553 without scrolling, and with the same labels as in a native build.
- **The claims,** by planting four slips in a copy. All four passed `stet prove`: Back changing the
  lesson, each frame forgetting the landings and setting the count of turns, things that touch
  weighing as the heaviest of them, and no allowance for a blue board's rising end. The last passed
  `stet test` too, and the others weren't put to it. README.md no longer calls any of these proved.
- No other browser, real phone or sound was tried.
