# Reviews

## 2027-01-08, at 0b50ebc
No bug was found.

### What was tried
All of it went through the built program, on a terminal.
- 48 random performances, played in real time, and drills of one slip in each, begun by Space, P and R. The counts, witnesses and reasons for 1,190 slips agreed with a separate model, and no practice changed its performance's review.
- Keys that arrive together, Esc just before another key, Tab, a paste and Ctrl-Z. Also 4,200 random keys and resizes, at sizes from 1 by 1 to 300 by 70. Nothing panicked.
- Emoji, flags, Hindi, Thai, Hebrew, escape codes, CR LF, and text that looks like the game's own symbols.
- Files that are cut short, empty, linked, given twice, oddly named, replaced during play or read from a slow pipe, and 5,000 files with one name.
- A 20 MB line, 9 million blank lines, a million flags, and a letter with a million accents. Each loaded in under a second, and its review opened in under two. Only the million accents slowed the beat.

### For the owner to decide
NOTES.md allows each of these, but a player could be misled or lose a review.
1. **Should a practice be compared with letters that the performance never reached?** Play "bxxxxxxxxxxmop bump" and 30 x's, walk off after the first b, and practice that slip with no gestures. The review says "Practice: 6 slips, where the performance had 1." The play was no worse, and that screen doesn't say that the performance stopped early.
2. **Should a second Enter throw away the performance's review?** Enter in a practice's review returns to the performance's, and another 0.15 s later goes on to the menu. The review can't be brought back. Esc does the same two jobs, but waits a second between them.
3. **Should Space wait out a review's first second?** It does nothing then, though the footer names it and the ticket says that it does what P does. This is the open question in NOTES.md.
4. **Should slips count while the terminal is frozen?** With "xb" 200 times at the brisk pace, a terminal that stopped reading for 10 s got 9 slips that the player couldn't have seen coming, before the script began to wait.

## 2027-01-08, a second review, at ab14b4f
No bug was found. This one looked where the first didn't, and its four questions still stand.

### What was tried
All but the last went through the built program, on a terminal.
- Timing, at each pace. Beats kept within 5 ms of their length. A replay's first beat came one beat after Space, after 1 to 40 s in the review. No beats were made up after the process was stopped for 3 s, and an idle review used no processor time.
- Ctrl-C and four signals, in the menu, the act, a pause and the review. Each time the game ended and restored the terminal. It also ended when the terminal closed, even with hangups ignored.
- Keys pressed while the terminal was frozen. None was lost, and Q didn't close the review that opened meanwhile.
- 36 odd keys and terminal replies in a review, such as F1 to F4, mouse reports and bytes that aren't UTF-8. Also a held Space, and Space in the menu and in a scrolling review without slips.
- Bad options, a folder, /dev/tty as the script, redirected output, the game piped into itself, NO_COLOR, a terminal that reports no size, and wide and joined characters in tmux.
- A performance of 300,000 beats and about 41,000 slips, in a test that isn't committed. It, its review, 20 of its last reasons and a practice took under two seconds together.

### For the owner to decide
An owner could have wanted each of these.
1. **Should Alt and a key throw away the review?** After a performance's review has been up for a second, send Esc and f together, as some terminals do for Option-→. The game takes that for Esc and goes to the menu, and the review can't be brought back. Esc b and Esc → do the same. A player who's choosing slips with the arrows could easily try these.
2. **Should a practice say when its slip can't be hidden?** Play 80 x's, "b" and 5 x's, and mash J, K and L until character 50 is next. The reason is "It needed a fresh gesture.", but the practice starts with that boredom, and all three gauges are still empty at the b. J, K and L together just before it give "L was stale.", and everyone sees it. The practice is faithful, but no drilling can clear it.
3. **Should resizing keep my place in a review?** Load 300 lines such as "Line 150 is a sentence that runs to forty.", walk off, and scroll line 150 to the top at 80 columns. At 70 columns the top shows line 75.
4. **Is a slip in view if its row of gestures isn't?** Play "xab ab" and 40 more lines with J at 6, walk off, and press ↓ once. Both slips and their witnesses are in view, yet →, or returning from a practice, scrolls up a row to show the J. That does no harm, but NOTES.md says that the review stays where it was "if the slip is in view".
5. **Should a script have a size limit?** A file is read whole before it's checked, so one that never ends isn't refused. Given /dev/zero, the game had taken 12 GB after 3 s, when it was killed.
