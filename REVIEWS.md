# Reviews

## 2027-01-08, at 088e4ec
One bug, which is rare: it takes a damaged diary. None was found in play.

### Bug: one damaged letter in the diary loses every win
- **Input.** Win mornings 1, 2 and 3 of the First lesson, so that its card says “3 matched”. In the text that localStorage keeps under `diary`, change `"won"` to `"wom"`, and reload. Deleting any one of that label’s five characters does the same.
- **The right answer.** The warning, and still “3 matched”. All three wins’ records are intact, and README.md says that “only what can’t be read is lost”, and that “every win that can be read” stays. The same damage to the label `"entries"` costs no morning.
- **What it did.** It warns, and the card shows no wins, though the three rows below it still say “won”. The next move saves `"won":[]`. After a reload the warning has gone, and the wins haven’t come back. Those mornings open at their verdicts, so they can’t be won again while they’re kept.

### For the owner to decide
README.md names each of these, and each was seen.
- **An unfinished row can give fewer matches than there are,** where the ticket asks how many match. In Two pairs, morning 1, sound pair 1, and swap the sun and leaf bells and the sun and drop middles. Both pairs match, and the row says “0 of 2 pairs known to match”. I’d keep that, since the true count would be a free trial.
- **The oldest morning is forgotten without a word, even if it’s unfinished and open.** With a hundred kept and the oldest open in one tab, a chalk mark on a new morning in another tab wipes its cloth and refills its tea.
- **Damage that leaves good records isn’t noticed.** A win whose record is there twice counts twice, with no warning.

### What was tried
All of it was on the built page, in Chromium.
- Over a hundred random mornings of the four lessons, against a separate model: swaps, laying out, repeated trials, cold tea, reloads, certain facts, the last hint, answers and their reasons, rows, verdicts, and looking back. They all agreed.
- Two tabs sounding and greeting the sunrise together, Back while the sunrise is being confirmed, digit keys under each dialog, and double clicks and taps on a row and on “Greet the sunrise”.
- Storage that’s full or blocked, a diary that’s cut short, and the loss of each single character of a diary with three wins.
- Odd morning numbers up to 2^63, and addresses that are partial or have extra parts.
- A hundred rows at 390 by 800, with up to 330 moves each. The chooser opened within 0.4 s, and within 0.8 s with the processor slowed four times. Nothing scrolled sideways on a fresh morning, at nine sizes from 360 to 1,920 wide.

No other browser, real phone or screen reader was tried, and nobody listened to the horns.
