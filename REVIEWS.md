# Reviews

## 2027-01-08, at 088e4ec
One bug, which is rare: it takes a damaged diary. None was found in play.

### Bug: one damaged letter in the diary loses every win
- **Input.** Win mornings 1, 2 and 3 of the First lesson, so that its card says “3 matched”. In the text that localStorage keeps under `diary`, change `"won"` to `"wom"`, and reload. Deleting any one of that label’s five characters does the same.
- **The right answer.** The warning, and still “3 matched”. All three wins’ records are intact, and README.md says that “only what can’t be read is lost”, and that “every win that can be read” stays. The same damage to the label `"entries"` costs no morning.
- **What it did.** It warns, and the card shows no wins, though the three rows below it still say “won”. The next move saves `"won":[]`. After a reload the warning has gone, and the wins haven’t come back. Those mornings open at their verdicts, so they can’t be won again while they’re kept.

### For the owner to decide
README.md names each of these, and each was seen.
- **An unfinished row can give fewer matches than there are,** where the ticket asks how many match. In Two pairs, morning 1, sound pair 1, and swap the sun and leaf bells and the sun and drop middles. Both pairs match, and the row says “0 of 2 pairs known to match”. I’d keep that, since the true count would be a free trial.
- **The oldest morning is forgotten without a word, even if it’s unfinished and open.** With a hundred kept and the oldest open in one tab, a chalk mark on a new morning in another tab wipes its cloth and refills its tea.
- **Damage that leaves good records isn’t noticed.** A win whose record is there twice counts twice, with no warning.

### What was tried
All of it was on the built page, in Chromium.
- Over a hundred random mornings of the four lessons, against a separate model: swaps, laying out, repeated trials, cold tea, reloads, certain facts, the last hint, answers and their reasons, rows, verdicts, and looking back. They all agreed.
- Two tabs sounding and greeting the sunrise together, Back while the sunrise is being confirmed, digit keys under each dialog, and double clicks and taps on a row and on “Greet the sunrise”.
- Storage that’s full or blocked, a diary that’s cut short, and the loss of each single character of a diary with three wins.
- Odd morning numbers up to 2^63, and addresses that are partial or have extra parts.
- A hundred rows at 390 by 800, with up to 330 moves each. The chooser opened within 0.4 s, and within 0.8 s with the processor slowed four times. Nothing scrolled sideways on a fresh morning, at nine sizes from 360 to 1,920 wide.

No other browser, real phone or screen reader was tried, and nobody listened to the horns.

## 2027-01-08, at 4b9fdc1
No new bug was found. The code is as it was for the review above, so that bug is still open.

### For the owner to decide
Each was seen, and the worst is first. README.md names the gaps behind the first two.
- **Over cold tea, his guess can turn a sure win into a loss.** In Two pairs, morning 2, swap the moon and leaf middles, and sound pairs 1 and 2. Swap the sun and drop mouths, and sound 2. Swap the leaf and drop middles, and sound 1 and 2. Swap the sun and moon middles, and sound 1. Swap the leaf and drop middles, and sound 1 and 2. The rings are 2, 2, and then 1 six times. Now swap the moon and leaf mouths, and the sunrise gives “a sure win”. But if you first take his three hints and press “Lay them out”, he takes those horns apart, and his own lose. He then shows horns that “would have been a sure win”. He does call it a guess, and it’s rare: it took a directed search to find such a cloth. I’d have him offer a sure win whenever there’s one, since his guess already relies on no morning beginning matched.
- **One damaged digit can cost a morning whose own record is intact.** In Two pairs, sound pair 1 in morning 2, and then make three trials in morning 3. In the saved `diary`, change `"number":2` to `"number":3`, and reload. The page warns, morning 2 is gone, and morning 3 has morning 2’s one move in place of its own. The ticket of 5124f42 says that damage to one record “never costs another morning”, though the page can’t tell which of the two is the damaged one.
- **A double click on “Tell me more” can rearrange the horns,** with no undo. In the festival, morning 1, at 1,280 by 800, sound the three pairs, swap the sun and leaf mouths, and ask for a hint. Double-click “Tell me more”. The button becomes “Lay them out” between the clicks, and all three mats change before the hint can be read.
- **In a light high-contrast theme, the moon charm is all but invisible** on the cloth, in his reasons and in “Ask about sections”. It’s cream on white. This was with Chromium emulating forced colors. On the mats it can still be read.
- **With the browser’s text at twice its usual size, a phone scrolls sideways.** On a full festival cloth with chalk, at 390 wide, the page is 478 wide, and the “Sound pair” buttons stick out of their mats.

### What was tried
All but the last was on the built page in Chromium, with its own mouse, touch and key input.
- Dragging by mouse and by finger: slow and long presses, a section already in hand, the wrong kind, a drop on a button, and Escape or a digit on the way.
- Double clicks and taps on the hints, “Ask”, “Why?”, the lessons and the dialogs’ buttons, at three sizes. None reached a section, a chalk mark or a medallion that came under the pointer.
- The keyboard’s focus through hints, answers, dialogs and sunrise, a held Enter, and digits with Ctrl, Alt or Meta. Tabbing both ways at five small sizes never left the focus hidden, and every button in the accessibility tree has a name.
- A full, chalked festival cloth before and after sunrise, at eight sizes from 320 by 256 up. At the usual size of text, none scrolled sideways.
- Back to a cached page after another tab had played on, storage cleared during a note, and muting during a note and across a reload.
- Killing the browser. A win that was 8 s old was kept, and one that was 1 s old wasn’t, as Stet’s guide warns of this storage.
- His cold-tea guess on 38 cloths that allowed a sure win, against a separate model. It always stood a chance, as claimed.
- A 2 MB diary, with a hundred mornings of 300 moves and about 2,000 wins. A swap, a chalk mark or a hint took at most 0.12 s, or 0.7 s with the processor slowed four times.
- In a test that isn’t committed, 31,460 ways to change or insert one character of a diary. Outside the label `"won"`, none cost more than the record that it was in. Its numbers were such that no two mornings collided.

No other browser, real phone or screen reader was tried, and nobody listened to the horns.
