# Reviews

## 2027-01-08, at 0b50ebc
No bug was found.

### What was tried
All of it went through the built program, on a terminal.
- 48 random performances, played in real time, and drills of one slip in each, begun by Space, P and R. The counts, witnesses and reasons for 1,190 slips agreed with a separate model, and no practice changed its performance's review.
- Keys that arrive together, Esc just before another key, Tab, a paste and Ctrl-Z. Also 4,200 random keys and resizes, at sizes from 1 by 1 to 300 by 70. Nothing panicked.
- Emoji, flags, Hindi, Thai, Hebrew, escape codes, CR LF, and text that looks like the game's own symbols.
- Files that are cut short, empty, linked, given twice, oddly named, replaced during play or read from a slow pipe, and 5,000 files with one name.
- A 20 MB line, 9 million blank lines, a million flags, and a letter with a million accents. Each loaded in under a second, and its review opened in under two. Only the million accents slowed the beat.

### For the owner to decide
NOTES.md allows each of these, but a player could be misled or lose a review.
1. **Should a practice be compared with letters that the performance never reached?** Play "bxxxxxxxxxxmop bump" and 30 x's, walk off after the first b, and practice that slip with no gestures. The review says "Practice: 6 slips, where the performance had 1." The play was no worse, and that screen doesn't say that the performance stopped early.
2. **Should a second Enter throw away the performance's review?** Enter in a practice's review returns to the performance's, and another 0.15 s later goes on to the menu. The review can't be brought back. Esc does the same two jobs, but waits a second between them.
3. **Should Space wait out a review's first second?** It does nothing then, though the footer names it and the ticket says that it does what P does. This is the open question in NOTES.md.
4. **Should slips count while the terminal is frozen?** With "xb" 200 times at the brisk pace, a terminal that stopped reading for 10 s got 9 slips that the player couldn't have seen coming, before the script began to wait.
