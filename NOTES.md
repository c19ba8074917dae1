# Notes

## Open questions
None.

## Rules that must always hold
1. **Fair slips.** I get a slip exactly when I speak a marked letter while someone is watching me, and its witnesses are exactly the people who were watching.
2. **No luck.** Where a spectator looks follows only from the gestures that they have seen, and how recently.
3. **Gestures help, but wear thin.** A gesture never turns anyone's eyes onto me. A fresh one draws everyone, and one that I repeat too soon holds them for less time.
4. **My script, all of it.** Every character is spoken once, in order and as written, whatever I press.
5. **The right letters.** Every B, M and P is marked, in either case, and nothing else is.
6. **A full account.** Afterward I'm shown the whole script, with every slip and its witnesses.
7. **Time to see it.** A key that I press to pause or to walk off never closes my review before it has been up for a second.
8. **Nothing vanishes.** Nothing in my script is left off the screen without a mark in its place.

## Other rules
- Every character takes one beat, including a space, a punctuation mark or a line break. A letter with its accents is one character.
- Silent letters count, as in "lamb" and "phone".
- Other alphabets have no marked letters, so Cyrillic М and Greek π aren't marked. Of the other forms of B, M and P, only those with accents are, and not Ｂ, 𝐁, ƀ or ɓ.
- Everyone sees every gesture, wherever they were looking.
- A beat lasts 125 ms at the slow pace, 90 ms at steady and 70 ms at brisk. The audience keeps time in beats, so the pace changes only how quick the player has to be.
- The letter under the ▼ has been spoken, so a gesture made then is too late for it.
- There are 30 silent beats before the script and 12 after it. Gestures work in them, and holds and boredom fade as usual.
- A gesture takes 4 beats, during which its own key is ignored and its gauge is empty. The other two still work.
- A pause stops everything, and gestures are ignored in it. Esc and Q pause too.
- While the terminal takes no output, the script waits. Keys aren't lost, but may not be answered until it takes output again. Missed beats are never made up for.
- The script doesn't wait for output that's only buffered, and the terminal isn't asked to confirm frames. So about 30 characters on Linux, and perhaps many more on a remote connection, can be spoken unseen and slip.
- Walking off before the last character earns no verdict. The review shows the slips so far, and dims what wasn't said. Leaving in the silence after it only skips the wait.
- Q and Esc do nothing in a review's first second. They aren't saved for later, and don't start the second again. R, Enter, scrolling and Ctrl-C work at once, and the review never asks before it closes.
- That second begins when the terminal has taken the review's first frame, so a long script or a frozen screen doesn't use it up. A frame that's only buffered counts as taken.
- A short screen gives up the stage, and below 14 rows the seats. Below 58 columns the names on the stage may be cut off.
- The review has the whole account on a screen of 22 by 8 or more. On a short one its summary is cut, so that three rows are left for the script.
- The verdict is an ovation for no slips, warm for up to a fifth of the marked letters, polite for up to half, and silence beyond that.
- A tab is drawn as →, and a control or zero-width character as ·. A line break scrolls past as ↵.
- A character that's shown with a · for what can't be drawn (README.md has the limit) still takes one beat, and is marked by what I wrote. Its slip's pointer runs to the character, and not to the ·.
- A character that's wider than the review's whole panel is shown there as ….
- A script is titled with its file's name, wherever it's named. Files that share a name each get the fewest of their folders, as typed and counting from the right, that tell it from the others, or all that was typed if no fewer do.
- Paths are compared as typed. So the same path given twice isn't another file, but ./act.txt and act.txt are two. A doubled slash isn't a folder.
- A title that's too long for its place ends in …, as it does beyond 24 columns during the act.
- A file's byte-order mark isn't part of its script. A file that's blank, unreadable or not UTF-8 is refused with exit code 1, before the game starts.
- If standard input isn't the terminal, the game refuses to start with exit code 1, even if the script is in a file. It says that keys are read from there, and that a script has to come from a file.
