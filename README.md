# Ripples in the Teacher’s Tea

A puzzle on a monastery’s roof, in HTML and SVG. You polished the long horns and muddled their sections, and by sunrise the two horns of each pair must be equally long. Your old teacher can’t hear them, but his tea can.

    stet run            # serves it at http://127.0.0.1:8080
    stet test --scripts # needs Chromium and Python
    stet prove

It’s written in Stet, whose pages are experimental. It has been tried only in Chromium.

## How to play
- **Sound a pair.** The tea shows one ring for each finger’s width between the two lengths, and the trial is stamped into the sky. Each new trial cools the tea. Thinking doesn’t.
- **Swap two sections** of one kind, by picking both or by dragging. The smith’s measures say which lengths there are, but not which section has which. Press a medallion to lay its horns out again.
- **Chalk a guess** by pressing a “?”. Once its six sections are chalked, a medallion shows whether they fit it.
- **Ask for a hint,** which is free. The teacher says how the last rings could have been made, then what’s certain, and then what to do next. He knows only what you do. From his second hint on, two arrows step back and forward through those that he has given. A trial begins the hints again, and so does a reload. Whenever every mat’s pair is certain to agree, his last hint keeps those horns. A double click or tap on the hint button is one press: a click or tap is ignored if it comes less than half a second after the one before it on that button. A key always counts.
- **Ask him** about two sections of one kind, or about the pair on a mat, or press “Why?” beside a fact that he calls certain. That’s free too, over warm tea or cold.
- **Greet the sunrise** when you’re ready, even if the tea is cold. That ends the morning, and shows the true lengths.
- **Look back** through the medallions, whether you won or lost.
- **Go back** to any morning that’s kept, from “Your mornings” in the chooser.

| Lesson | Horns | Ways to be muddled | Trials of tea | The most that the teacher’s advice needs |
|-|-:|-:|-:|-:|
| First lesson | 2 | 8 | 3 | 1 |
| Two pairs | 4 | 216 | 8 | 4 |
| The festival | 6 | 8,000 | 14 | 7 |
| The old horns | 4 | 1,728 | 12 | 5 |

No morning begins with every pair matched, and you may rely on that. The teacher uses it only for his last hint over cold tea, and after sunrise to say which horns were sure. What he calls certain, or enough, follows from the cloth and the smith’s measures alone, so that you can check it there. So now and then he suggests a spare trial, and the table counts the matched muddles too.

Over cold tea the cloth may not be enough, though some horns would be a sure win: they’d match in every muddle that fits and doesn’t begin matched. His last hint then gives such horns, or keeps yours if they’re such already, and says that they win because no morning begins matched. He guesses only when no horns are a sure win. If the cloth is enough, he goes by that alone, and keeps only horns that it makes certain.

A morning’s number is its seed, so an address such as `?lesson=festival&morning=12` deals the same puzzle to everyone. The browser keeps your wins, and the last hundred mornings that you played. A loss isn’t kept for good: an older morning begins again with warm tea, even if its lengths were shown. Two tabs on one morning share it. If a tab has missed the other’s move, its next move only brings it up to date.

If that diary is damaged, the page keeps what it can read. A morning begins again, whole, if its record is garbled, lacks a part, or has a move or a chalk mark that its lesson doesn’t. The other mornings stay. One character that’s changed, lost or added never costs a win whose own record is intact, and between the records it costs nothing and adds no win. Wider damage can cost good wins, as when it spoils both the name of their list and one of them. The page says that some saved play couldn’t be read, until the next move or chalk mark.

## His answers
He goes by the cloth and the smith’s measures, and never by chalk. If several answers are possible, he lists them all, smallest first. If only one is, he gives its **reason:** the fewest medallions that make it certain, which is none if the measures are enough. Among equally small sets he takes the one whose last medallion is earliest, then whose last but one is, and so on. He says every way that each one’s rings could have been made, using only the measures, that medallion and those before it in the reason. Those medallions are framed on the cloth, and repeated beside his words.

An answer names its sections or its horns, so it stays true through a swap. It takes the place of any hint, and of the hints’ buttons, until it’s closed. It also goes at the next question, at the next trial (even a repeated one), at sunrise, on a reload, and when the morning changes. He takes no questions while the monks are playing.

## Looking back
A win is **sure** if its horns match in every muddle that fits the cloth and doesn’t begin matched, and otherwise it’s **lucky.** Both count. Each medallion shows its sections’ true lengths, the two totals, and how many muddles fitted before and after it, counting those that begin matched. If those are equal, it only confirmed what was known.

He says after which medallion the cloth first held enough, by the rule of his last hint, or that it never did. So a win can be sure though the cloth never held enough, and he then says why. After a loss he shows horns that would have won, apart from yours, which stay as they lay. He takes horns that the cloth made certain, or failing that horns that would have been a sure win, or else any that match.

Asking and looking back never change the horns, the cloth, the chalk, the tea or the wins.

## Your mornings
The chooser opens with only the current lesson standing out. Below the lessons it has one row for each morning that’s kept, with the one played last at the top. A move or a chalk mark counts as playing, and opening a morning doesn’t. The open morning’s row is marked “Open now”. Pressing a row opens that morning as it was left. Neither that nor reading the list changes any morning’s horns, cloth, chalk or tea, or any win.

A row gives the lesson, the number, whether the morning is won, lost or unfinished, its trials, and how many of its pairs match as the horns were left. If a forgotten morning was begun again, the row is about the new attempt, even if the old one was won.

After sunrise the count is the true one, and includes pairs that the monks never reached. Before it, the count goes only by the cloth and the smith’s measures, as the teacher does, since the true count would be a trial that cost no tea. If it’s the same in every muddle that fits, the row says “1 of 3 pairs match”. Otherwise it gives the fewest, as “1 of 3 pairs known to match”. While the monks are playing, the open morning’s row waits for them, as the cloth and the verdict do. So does its lesson’s card, which gives the count of wins that it had before the sunrise was greeted. The win itself is saved at once, so it’s kept through a reload, or if another morning is opened before they finish.

## Limits
- Of two saved records that name one morning, the first stands. So damage that gives a morning the number of a later one costs the later one.
- Damage that leaves good records may go unnoticed, as when it turns one morning’s win into another’s.
- The oldest of a hundred mornings is forgotten without a word, even if it’s unfinished.
- With text at twice its usual size, a phone may scroll sideways.

## The rules that it keeps
The rules below are **proved,** of the code in site/src/rules. A *muddle* is one way that the lengths could be shared out among the sections, and it *fits* if it would have made every medallion on the cloth. Three things that all these rules rely on are only tested:
- that nothing panics or hangs;
- that the page turns a press into the right move, and shows the right answer in the right words;
- that each lesson’s list of muddles is complete. “Every muddle” means every one on that list.

**The horns and the tea**
- The rings are the difference between two horns’ lengths, so the tea is still just when they agree.
- The same two horns always make the same rings, and would if the other were the longer.
- A morning begins before sunrise, with no clues, the horns in the order of their charms, and a pair that doesn’t match. Its muddle is the one that its number deals from its lesson’s list.
- Each of a morning’s sections is always in just one horn.
- Before sunrise, a swap has its two sections change places, and moves no others.
- Before sunrise, laying out the two horns of a medallion or a hint brings them to one mat. The other mats give up only the sections that those horns need.
- Every clue is true. Sounding new horns over warm tea adds just that clue. Sounding the same two again costs nothing, and cold tea gives no clues.
- Before sunrise, a morning tells nothing of its muddle but the rings of each trial. Two mornings that look alike still do after the same move, apart from a new medallion’s rings.

**Sunrise**
- Any arrangement that matches every pair wins, and no other does. So hearing every pair agree is enough. A morning gives out its lengths only at sunrise, and no move changes it afterward.
- The monks sound each pair in turn, with its true rings, and stop at the first that disagrees. The tea ends still just when the morning is won.
- There’s no looking back before sunrise. A win is lucky just when its horns would lose in some muddle that fits and doesn’t begin matched.
- The horns that the teacher shows after a loss would have won. He calls them certain just when they match in every muddle that fits.

**The teacher**
- He rules out just the muddles that don’t fit. A fact that he picks as certain holds in all the rest, and so in the real morning. That his hint tells those facts, and that he finds one whenever he could, are only tested.
- Once the tea is cold, his last hint has a pair for every mat, and they stand a chance: they all match in some muddle that fits and doesn’t begin matched. It needn’t be the likeliest.
- If the tea is cold and any horns are a sure win, so are his last hint’s, however yours lie. If yours are a sure win and the cloth makes no horns certain, they’re the ones that he gives.
- If every mat’s pair is certain to agree, a hint that points at horns points at those. Apart from that and a sure win over cold tea, it doesn’t depend on how the horns lie.
- In those three rules, that no two of his pairs need the same section is only tested, and so is laying them all out to win.
- When he’s asked, he lists just the answers that some muddle that fits would give, smallest first. The real answer is always among them. If there’s only one, he gives a reason.
- A reason’s medallions, with the measures, make its answer certain. No fewer would, and no set of as many comes earlier.

**The diary of saved play, and “Your mornings”**
- A move is added to a morning just when the tab has seen all of that morning’s earlier moves, and it goes after them. Chalking changes none of those moves.
- When a saved diary is read, each morning gets the whole of its first playable record, or else begins again. Leaving a record out costs no win, and always marks the diary as damaged. Finding the records and the wins in the text, and judging which records are playable, are only tested.
- The list has each morning in the diary just once, and no other. A move or a chalk mark puts its morning at the top. That the diary keeps the last hundred mornings, and forgets only the oldest, is only tested.
- A row says won, lost or unfinished just as its morning is. After sunrise its count of matching pairs is the true one. Before sunrise it’s the fewest in any muddle that fits, so it’s never too high, and it’s given as exact just when all those muddles agree. Handing each row its own morning is only tested.

When he says that you know enough, his arrangement is **checked on every call** against all the muddles that fit.

The **compiler** guards against these slips:
- A view can’t deal or list muddles, play on a copy of the morning, or ask a morning any question but those that package.stet lists. That doesn’t stop a cheat: game.stet may replay any moves, and anyone who rewrote the deal could work the lengths out from a morning’s number.
- The functions that give a hint or step to one, ask a question or close its answer, step through the medallions, or open a morning from the chooser can’t save anything. So they can’t change the horns, the cloth, the chalk, the tea or the wins. That their buttons save nothing, and that the page saves nothing as a morning opens, are only tested.
- His answer and its reason depend only on the lesson, the cloth and the question. Before sunrise, a row’s count depends only on the lesson, the horns and the cloth.

These are **only tested:**
- Each morning can be reasoned out before the tea cools. One test plays all 9,952 muddles as real mornings: it takes the plainest hint, lays its horns out, sounds them, and wins at sunrise. That’s where the table’s last column comes from. Someone who spends trials badly can still run out, and he then says so if he’s guessing.
- What the teacher says. Random mornings of each lesson are played until the tea is cold, and after each trial his words are read back and compared with a plain search of the muddles. That covers the ways that the rings could have been made, what’s certain, and whether you know enough. A hundred more cold cloths of each lesson are drawn so that a muddle that begins matched often still fits. On those he must say rightly whether it’s enough, a sure win or a guess, and following him from many arrangements must give a sure win whenever there is one.
- The ways that he gives for a reason’s medallions, the counts of muddles in looking back, when the cloth first held enough, and that he finds certain horns after a loss whenever there are any. These are compared with plain searches, on random mornings of each lesson.
- Stepping back and forward gives the same words, reaches only the hints that he has given, and leaves the horns, the cloth and the tea alone.
- A double click or tap on the hint button leaves the page as one key would, whatever the button says.
- The page gives nothing away before sunrise. Two tabs make the same moves in muddles that give the same clues: either long and short are reversed, or the same horns would win in one and lose in the other. Their words and labels are compared after each step, and the reversal is tried in each lesson. Their drawings are compared at a few moments of “Two pairs”, by a list of attributes.
- The lists have every muddle, and a seed goes on dealing the same one.
- A record that can’t be read costs just its own morning or win, and brings the warning. A diary that isn’t damaged opens whole, without one. One character is lost, changed or added at every place of a diary, to see that no other win goes, and that nothing does if it’s between the records.
- Chalk, saving in the browser, replaying a saved move as the right one, and playing in two tabs at once.
- While the monks play at sunrise, the chooser reads as it did before, in each lesson, won or lost.
- That a row opens its own morning as it was left, that the other rows keep their order, and that what’s saved is the same afterward. Tests also use the list by keyboard and by touch, read its names as a screen reader would, and fit a hundred rows on a phone’s screen. Its rows are compared for the two tabs whose horns would win in one and lose in the other.
- All that’s drawn and said. Page tests read back the rings in the bowl and the medallions, the charms, the totals and the smile. Apart from the next line, colors and focus rings were checked only by eye.
- In light and dark high-contrast themes, each charm or its outline has a contrast of at least 3 to 1 with what’s behind it. test/look.py measures pictures of the built page in Chromium’s two such themes: the cloth, the horns, a reason, “Ask about sections” and looking back.
- The horns’ two notes are 0.9 Hz apart for each ring, and in unison when the tea is still. test/listen.py records the built page in Chromium, and measures the pitches. Nothing checks their tone.

His speed was **measured by hand.** The hardest question that a search of full festival cloths could find took 0.26 s in Chromium, on a machine that’s faster than most phones. There the chooser opened in 0.08 s with a hundred finished festival mornings, and in 0.25 s with a hundred that were barely begun, which is the slowest case found.

## The code
| In site/src | What it has |
|-|-|
| rules/ | Horns, lessons, a morning’s play, reasoning, hints, questions, hindsight, the diary and how a morning stands, with no vars or views |
| game.stet, hinting.stet, asking.stet, looking_back.stet | The page’s state |
| story.stet | What’s said on the roof |
| views/ | The cloth, the scene, the mats, his answers, looking back, the dialogs and the list of mornings |
| art/ | The drawings |

It uses Stet’s look, icons, dialog, tooltips and shortcuts, and the dragging from extra/sortable. It leaves that package’s lists, which insert a row and shift the others, because sections swap between fixed places. It leaves extra/data_table, because the cloth is a picture in the order of the trials, with nothing to sort or filter, as are the measured horns, and toasts, because the teacher’s line carries the news, and the warning of damage has to go at the next move, where a toast goes by the clock. “Your mornings” isn’t a data table either: its order is fixed, and each row is one button that reads as a phrase. At the chooser’s width a table’s rows would become cards, and without pages it draws only those in view, which hides the rest from a screen reader. His answer isn’t a dialog, since that would cover the framed medallions and stop the player from swapping.
