# Reviews

## 2027-01-08, of bf4c602

One small bug, in the picture. None was found in the game's rules, Back or the saved stars.

### Bug: on a desktop, a pair of jars' label hides a board's strength for the rest of the game

- **Input.** In a window of 1280 by 800, open `?quiz=197`. Hold from 2.6 s until he's 19.2 cm, and
  leave him. He shoves the pair of jars to the right wall, onto the pale board over the tank.
- **The right answer.** That board's label can be read, as "700 of 1,420 g". README.md says that a
  gold label gives a board's load and strength, and a pale board is marked nowhere else. The player
  needs that figure just then: he's 12 g short, and two more taps earn three stars.
- **What it did.** "✕ fits 19 cm" is drawn over the lower half of "1,420 g", and is still there a
  minute later.
- **Also seen** in quiz 993 (hold from 0.8 s to 17.2 cm), where it hides "910 g". By the labels'
  positions, it lasts in quizzes 260, 333, 541 and 949 too. It happens in passing in Between the Jars
  (hold from the start to 20 cm), as he shoves the pair onto the pale board.

### For the owner to decide

1. **Back can spoil a good game, since he keeps his length.** In Between the Jars, hold from 1 s to
   15 cm and from 8.5 s to 19.4 cm. Left alone, he earns three stars. Press B at 10.2 s and resume,
   and he's behind a pair of jars that he no longer fits, so he smashes both and earns two. Likewise,
   the "Wedged!" verdict offers Back, which can never lead to a splash. README.md asks this at its top.
2. **"Stuck? He can't shrink, but you can restart." is said in games that Back would win.** In Pick
   Your Moment, hold from the start to 18.1 cm and tap at 4.65 s. It's said by 16 s, yet B, B and
   Resume then earn three stars. Should the remark mention Back?
3. **A double click on the verdict's Back grows him.** The first click closes the card, so the second
   lands on the picture, which ends the pause and adds a millimeter that can't be taken off.
4. **"Back he goes. Resume when you're ready." stays after Resume,** until something else is remarked
   on. That can be the rest of the game, as in the ticket's case 3.
5. **A blue board can hold more than its label says.** In quiz 10, hold from 4 s to 16.5 cm. He shoves
   a pair of jars to the wall, and they then turn him back short of the board's end. So he paces at
   450 g over "tips at 430 g". The label is for the very end, but only lesson 4 tells the player so.

### What was tried

- **The rules,** in about 30,000 games over all the lessons and quizzes, with random holds and Backs.
  There was no panic, fall through a board, false landing or missing verdict, and no splash was found
  after "Stuck?" without Back.
- **The built page in Chromium,** by keys, mouse and touch: Back twice, on each card, in the water and
  in "Show me"; the keys after Back is disabled under the focus; Caps Lock and Ctrl; odd `?quiz=`
  addresses; saved stars that are cut short or out of range; full storage; and two tabs winning at once.
- **Sizes.** The lessons don't scroll as they're played at five sizes from 375 by 553 to 1280 by 800.
  All 999 quizzes open at 375 by 553 without scrolling, and with the same labels as in a native build.
- **The claims,** by planting four slips in a copy. All four passed `stet prove`: Back changing the
  lesson, each frame forgetting the landings and setting the count of turns, things that touch
  weighing as the heaviest of them, and no allowance for a blue board's rising end. The last passed
  `stet test` too, and the others weren't put to it. README.md no longer calls any of these proved.
- No other browser, real phone or sound was tried.

## 2027-01-08, of f9bb265

A second review, of what the first left out. It found three bugs, each seen in the built page in
Chromium. None loses a saved star or breaks a rule of SPEC.md.

### Bug 1: never letting go passes at least 36 quizzes

- **Input.** Open `?quiz=7`, press Space at 0.85 s, and never let go. Any start from 0.6 s to 1.1 s
  will do.
- **The right answer.** "Wedged!" or "Plop.", and no star. README.md and the quizzes' ticket both say
  "Never letting go earns no star." Unlike their next sentence, that isn't limited to a hold from the
  very start, and a player takes a moment to press.
- **What it did.** "Splash!" at 23.6 cm. Two stars were saved, and the report counts the quiz as passed.
- **Also seen** in quizzes 201 and 205 (press at 1 s, one star) and 719 (at 3 s, two stars).
- **How many.** In a native build, with a press at each tenth of a second up to 11.9 s, these earn one
  or two stars: 7, 10, 52, 93, 107, 116, 118, 120, 186, 190, 201, 205, 218, 247, 254, 289, 302, 315,
  357, 377, 398, 500, 549, 551, 559, 560, 605, 684, 719, 759, 774, 813, 822, 853, 935 and 995. Twelve
  of them do so from a press in the first second, and none from one at 0 s.

### Bug 2: on a touch screen, the first hold is silent, and then all its sounds play at once

- **Input.** Load the page in a new browser that emulates a touch screen of 375 by 667. Touch nothing
  else first. Keep a finger on "Hold to grow" or the picture for 1.5 s, as lesson 1 asks, and lift it.
- **The right answer.** Each sound is heard as it happens, or not at all if the browser won't play it
  yet. The same hold by key or mouse, or a second one by touch, peaks at 0.19 of full scale.
- **What it did.** There was silence, and then 61 tones started together as the finger lifted. They
  peaked at 2.05, which is ten times as high and past where sound clips. A hold of 3 s peaked at 4.3,
  and one of 6 s at 8.2. All of Avalanche's "Show me" peaks at 0.76.
- These were measured at the page's audio output, and not heard on a real phone.

### Bug 3: the room isn't drawn again after the browser's graphics restart

- **Input.** With GPU drawing on, open the page and have Chromium restart its GPU process, as by
  DevTools' `Browser.crashGpuProcess`. Both canvases report that they were lost and then restored.
- **The right answer.** The whole picture comes back.
- **What it did.** The shelves, newt and pupils came back, but the wall, the floor and the cupboard's
  back stayed blank, even after Restart. The game can still be played.

### For the owner to decide

1. **One hold earns three stars in at least 36 of the hardest quizzes,** if it starts at 1, 2 or 3 s.
   In quiz 31, hold from 3 s to anything from 17.1 cm to 19 cm. README.md only rules out a hold from
   the very start, but the quizzes were asked for because one hold wins half of the lessons.
2. **Space on the report throws away the quiz in play.** In quiz 21, press L and then Space, which
   goes on from a pause. The focus is on "Pop Quiz 1", so that opens, and Back can't undo it.
   Likewise, a tap of Space just as a verdict opens presses its button before the stars are read.
3. **"Hold to grow" ignores a click that comes with no key or pointer press,** as `element.click()`
   gives. Some assistive tools press buttons that way, though none was tried. Should it add a millimeter?

### What was tried

- **"Show me" in all 999 quizzes, in Chromium.** Each splashed within the blackboard's length with no
  jar broken, and saved no star.
- **About 25,000 random games,** in a native build. No blue board tipped under less than its label
  gives. At a small phone's font, with made-up letter widths, no label or weight plate covered another
  and no label strayed far from its place. Nothing fell on a swinging blue board, so that gap in
  README.md is still untried.
- **Input.** Taps and a hold of a second grow him the same at eight frame rates from 30 to 240. A hold
  ends when the mouse is let go outside the window or with two buttons down, and after tabbing away.
- **Blocked storage.** The game plays, counts its stars and says that it couldn't save. Mute is silent.
- **Four lessons in about 400 window sizes.** No panel covers the cupboard. The only scrolling was by
  11 px at most, in windows 1,001 wide and 534 to 544 high.
- No other browser, real phone or screen reader was tried, and README.md's proofs weren't checked again.
