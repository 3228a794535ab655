# Ripples in the Teacher’s Tea

This is a logic puzzle that you play in a web page. You’re a novice on a monastery’s roof, and you’ve mixed up the sections of the long horns while polishing them. By sunrise, the two horns of each pair must be equally long again. Your old teacher can’t hear them, but he can read the ripples that they make in his tea.

## Run it
    stet run             # serves the page at http://127.0.0.1:8080
    stet test --scripts  # runs the tests, which need Chromium and Python
    stet prove           # proves the claims in the code

The page is HTML and SVG, written in Stet, whose pages are experimental. It has been tried only in Chromium.

## Play a morning
One puzzle is called a **morning.** Each pair of horns lies on a mat, and each horn has three sections: a mouth, a middle and a bell. Sections of one kind look alike, so each has a charm tied to it, such as a sun or a moon. The **smith’s measures,** below the mats, say which lengths there are, but not which section has which.

Start the page, and open http://127.0.0.1:8080/?lesson=first&morning=2. The measures say that one mouth is 1 finger’s width longer than the other, one middle is 2 longer, and one bell is 3 longer.

1. Press “Sound pair 1”. The monks blow the horns, and the tea shows 6 rings, so one horn is 6 fingers longer than the other. That was a **trial,** and it’s stamped into the sky as a **medallion.** Together, the medallions make the **cloth.**
2. Six is 1 + 2 + 3, so one horn has all three long sections. You can’t tell which horn, but exchanging the bells will leave 1 + 2 in one and 3 in the other. Press the sun bell and then the moon bell to swap them, or drag one onto the other.
3. Press “Greet the sunrise”, and then “Blow the horns”. The page says “Matched in 1 trial: a sure win.”, and the teacher drinks his tea “while it’s still warm”.
4. “Another morning” now leads to morning 1 of the First lesson, and “Next: Two pairs” to morning 1 of the next lesson.

If you’re stuck, press “Ask for a hint”, or “Ask” on a mat. To keep track of a guess, press the “?” beside a section, which **chalks** a length there. The lesson’s name at the top opens the **chooser,** which has the other lessons and the mornings that you’ve played.

## Words for what can be known
- A pair **matches** when its two horns are equally long.
- A **muddle** is one way that the smith’s lengths could be shared out among the sections. Each morning has one, which is hidden.
- A muddle **fits** if it would have made every medallion on the cloth.
- Something is **certain** if it’s true in every muddle that fits. Horns are certain if all their pairs are certain to match, and the cloth is **enough** once it makes some horns certain.
- No morning begins with every pair matched, and you may rely on that. Horns are **sure** if they match in every muddle that fits and doesn’t begin matched. So horns that are certain are sure too.
- A win is **lucky** if its horns weren’t sure. It counts just the same.

## The rules
The rules under “Proved” hold for every input, because `stet prove` proves them of the code in site/src/rules. The rest are only tested. “How it’s checked”, below, says what the proofs rely on.

### Lessons and mornings
Each new trial cools the tea, and each lesson has tea for a fixed number of them.

| Lesson | Horns | Muddles, with those that begin matched | Trials of tea | The most trials that his hints need |
|-|-:|-:|-:|-:|
| First lesson | 2 | 8 | 3 | 1 |
| Two pairs | 4 | 216 | 8 | 4 |
| The festival | 6 | 8,000 | 14 | 7 |
| The old horns | 4 | 1,728 | 12 | 5 |

Proved:
- A morning begins before sunrise, with an empty cloth, the horns in the order of their charms, and a pair that doesn’t match. Its muddle is the one that its number deals from its lesson’s list.

Only tested:
- A number goes on dealing the same muddle, so an address gives everyone the same puzzle.
- Following the hints wins every morning before the tea is cold. Someone who spends trials badly can still run out.

### The horns and the tea
Proved:
- The rings are the difference between two horns’ lengths, so the tea is still just when they match. The same two horns always make the same rings, and would if the other were the longer.
- Sounding new horns over warm tea adds one medallion, and every medallion is true. Sounding the same two again costs nothing, and cold tea adds none.
- Each section is always in just one horn. Before sunrise, a swap has two sections of one kind change places, and moves no others.
- Before sunrise, laying out the two horns of a medallion or a hint brings them to one mat. The other mats give up only the sections that those horns need.
- Before sunrise, a morning tells nothing of its muddle but the rings of each trial. Two mornings that look alike still do after the same move, apart from a new medallion’s rings.

Only tested:
- Thinking doesn’t cool the tea.
- Pressing a medallion lays its horns out again. Once its six sections are chalked, it shows whether the chalk fits it.
- The horns’ two notes are 0.9 Hz apart for each ring, and in unison when the tea is still.

### Hints
Hints are free, and the teacher knows only what you do. He first says how the last rings could have been made, then what’s certain, and last what to do next.

Proved, of the facts and the horns that he picks:
- He rules out just the muddles that don’t fit. A fact that he picks as certain holds in all the rest, and so in the real morning.
- When he offers horns to end the morning with, no two of them need the same section. He takes them for certain just when they are, and for a guess just when they aren’t sure.
- Over warm tea he offers them only if they’re certain. So now and then he asks for a spare trial, though some horns are already sure. He asks for none once the cloth is enough.
- Over cold tea his last hint has horns for every mat, and they’re sure if any horns are. A guess matches in some muddle that fits and doesn’t begin matched, though it needn’t be the likeliest.
- He keeps your horns if they’re certain. Over cold tea he also keeps them if they’re sure and the cloth isn’t enough. Otherwise his hints don’t depend on how the horns lie.

Only tested:
- He tells a certain fact whenever he could. When his horns are sure but not certain, he says that they win because no morning begins matched, and when he’s guessing he says so.
- “Lay them out” puts all of his horns on the mats.
- From his second hint on, two arrows step back and forward through those that he has given. A trial begins the hints again, and so does a reload.
- A double click or tap on the hint button is one press. That is, a click or tap is ignored if it comes less than half a second after the one before it on that button. A key always counts.

### Questions
You can ask him about two sections of one kind or the pair on a mat, or press “Why?” beside a fact in a hint. That’s free too, over warm tea or cold. He goes by the cloth and the measures, and never by chalk.

Proved:
- He lists just the answers that some muddle that fits would give, smallest first. The real answer is always among them.
- If there’s only one, he gives its **reason:** the fewest medallions that make it certain, which is none if the measures do. Among equally small sets, he takes the one whose last medallion is earliest, then whose last but one is, and so on.

Only tested:
- A reason’s medallions are framed on the cloth, and repeated beside his words. He says every way that each one’s rings could have been made, using only the measures, that medallion and those before it in the reason.
- An answer names its sections or its horns, so it stays true through a swap. It takes the place of any hint, and of the hints’ buttons, until it’s closed. It also goes at the next question, at the next trial (even a repeated one), at sunrise, on a reload, and when the morning changes.
- He takes no questions while the monks are playing.

### Sunrise and looking back
You can greet the sunrise whenever you’re ready, even if the tea is cold. That ends the morning and shows the true lengths. Whether you won or lost, you can then look back through the medallions.

Proved:
- Any arrangement that matches every pair wins, and no other does. So hearing every pair match is all that you need.
- The monks sound each pair in turn, with its true rings, and stop at the first that doesn’t match. The tea ends still just when the morning is won.
- Nothing gives out the lengths or looks back before sunrise, and no move changes the morning after it.
- A win is judged lucky just when its horns weren’t sure.
- After a loss, he shows horns that would have won. He calls them certain, or sure, only if they were.

Only tested:
- Those horns are certain if any were, or failing that sure if any were. Yours stay as they lay.
- Each medallion shows its sections’ true lengths, the two totals, and how many muddles fitted before and after it, counting those that begin matched. If the counts are equal, it only confirmed what was known.
- He says after which medallion the cloth was first enough, or that it never was. A win can be sure though it never was, and he then says why.

### Saved play
The browser keeps a **diary,** with a record for each win, and one for each morning’s moves and chalk.

Proved:
- A move is added to a morning just when the tab has seen all of that morning’s earlier moves, and it goes after them. Chalking changes none of them.
- When the diary is read, each morning gets the whole of its first playable record, or else begins again. Leaving a record out costs no win, and always marks the diary as damaged.

Only tested:
- The diary keeps all your wins, and the last hundred mornings that you played. An older morning begins again with warm tea, even if it was lost and its lengths were shown.
- Two tabs on one morning share it. If a tab has missed the other’s move, its next move only brings it up to date.
- A record isn’t playable if it’s garbled, lacks a part, or has a move or a chalk mark that its lesson doesn’t. It costs just its own morning or win.
- One character that’s changed, lost or added never costs a win whose own record is intact. Between the records, it costs nothing and adds no win.
- The page warns that some saved play couldn’t be read, until the next move or chalk mark. A diary that isn’t damaged opens whole, with no warning.

### The chooser
Below the lessons, “Your mornings” has rows that give a morning’s lesson and number, how it stands, its trials, and how many pairs match as its horns were left.

Proved:
- The list has each morning in the diary just once, and no other. A move or a chalk mark puts its morning at the top.
- A row says won, lost or unfinished just as its morning is.
- After sunrise its count of matching pairs is the true one, and includes pairs that the monks never reached. Before sunrise that would be a free trial, so the count is the fewest in any muddle that fits. It’s given as exact just when all those muddles agree.

Only tested:
- An exact count reads “1 of 3 pairs match”, and any other “1 of 3 pairs known to match”.
- The chooser opens with only the current lesson standing out, and the open morning’s row marked “Open now”.
- Each row is about its own morning, and pressing it opens that morning as it was left. That doesn’t count as playing, so the rows keep their order. If a forgotten morning was begun again, its row is about the new attempt, even if the old one was won.
- While the monks are playing, the cloth, the verdict and the open morning’s row wait for them. So does the lesson’s card, which gives the count of wins that it had before the sunrise was greeted. The win itself is saved at once, so it’s kept through a reload, or if another morning is opened before they finish.

## Limits
- If the cloth is enough, his last hint goes by that alone. So it may exchange a sure win for horns that are certain.
- In a high-contrast theme, the frames round medallions and the marks on the sections that he points at don’t show.
- With text at twice its usual size, a phone may scroll sideways.
- The oldest of a hundred mornings is forgotten without a word, even if it’s unfinished.
- Damage that gives a morning the number of a later one costs the later one, since the first record stands.
- Damage that leaves good records may go unnoticed, as when it turns one morning’s win into another’s.
- Damage to more than one character can cost good wins, as when it spoils both the name of their list and one of them.

## How it’s checked
**The proofs** rely on four things that are only tested:
- Nothing panics or hangs.
- The page turns a press, or a saved move, into the right move, and shows the right answer in the right words.
- Each lesson’s list of muddles is complete. “Every muddle” means every one on that list.
- The records and the wins are found in the diary’s text, and rightly judged to be playable or not.

**The compiler** guards against these slips:
- A view can’t deal or list muddles, play on a copy of the morning, or ask a morning any question but those that package.stet lists. That doesn’t stop a cheat: game.stet may replay any moves, and anyone who rewrote the deal could work the lengths out from a morning’s number.
- The functions for hints, questions, looking back and opening a morning can’t save anything, so they can’t change the horns, the cloth, the chalk, the tea or the wins. That their buttons save nothing, and that nothing is saved as the list is read or a morning opens, are only tested.
- His answer depends only on the lesson, the cloth and the question. Before sunrise, a row’s count depends only on the lesson, the horns and the cloth.

**The tests** go about it in these ways:
- One plays all 9,952 muddles as real mornings, by his last hint. That’s where the table’s last column comes from.
- His hints, answers and reasons, looking back and the rows are compared with plain searches, on random mornings of each lesson. A hundred more cold cloths of each lesson are drawn so that a muddle that begins matched often still fits.
- To see that the page gives nothing away, two tabs make the same moves in muddles that give the same clues. Either long and short are reversed, which is tried in each lesson, or the same horns would win in one and lose in the other. Their words and labels are compared after each step, and their drawings and rows at a few moments of “Two pairs”.
- One character is lost, changed or added at every place of a diary.
- Page tests read back the rings, the charms, the totals, the smile and the words. They also use the keyboard, touch, a screen reader’s names and a phone’s screen.
- test/listen.py records the built page in Chromium, and measures the pitches. Nothing checks their tone.
- test/look.py measures pictures of it in light and dark high-contrast themes, where each charm or its outline must have a contrast of at least 3 to 1. Other colors, and the focus rings, were checked only by eye.

**Speed** was measured by hand, in Chromium, on a machine that’s faster than most phones. The hardest question that a search of festival cloths could find took 0.26 s. The chooser opened in 0.08 s with a hundred finished festival mornings, and in 0.25 s with a hundred that were barely begun, which is the slowest case found.

## The code
| In site/src | What it has |
|-|-|
| rules/ | The rules and their claims, with no state or views. certainty.stet defines “fits”, “certain” and “sure”, and proofs/ has the longer proofs |
| game.stet, address.stet | The morning that’s open, and its address |
| moves.stet, hand.stet, keys.stet | What the player can do, the section in hand, and the shortcuts |
| saving.stet, catching_up.stet | The diary in the browser, and keeping up with other tabs |
| sounding.stet, audio.stet, told.stet | The monks’ playing, its sound, and what the page may tell before they finish |
| hinting.stet, asking.stet, looking_back.stet | The hint, the answer and the medallion that are on show |
| story.stet, hint_words.stet, words.stet | What’s said on the roof, how hints are worded, and shared phrases |
| app.stet, views/, art/ | The page, its parts, and the drawings |

Most tests lie beside the file that they test. whole_mornings.tests, secrecy.tests and damage.tests each follow one theme through the page, and the page tests’ steps are in helpers.tests and chooser_helpers.tests. rules/by_hand.tests has the plain searches, which use none of the teacher’s reasoning.

The page uses Stet’s look, icons, dialog, tooltips and shortcuts, and the dragging from extra/sortable. It leaves sortable’s lists, since sections swap between fixed places. It leaves extra/data_table, since nothing is sorted or filtered, and toasts, since the warning of damage must last until the next move.
