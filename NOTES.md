# Notes

## Open questions
None.

## Rules that must always hold
1. **Fair slips.** I get a slip exactly when I speak a marked letter while someone is watching me, and its witnesses are exactly the people who were watching.
2. **No luck.** Where a spectator looks follows only from the gestures that they have seen, and how recently.
3. **Gestures help, but wear thin.** A gesture never turns anyone's eyes onto me. A fresh one draws everyone, and one that I repeat too soon holds them for less time.
4. **My script, all of it.** Every character is spoken once, in order and as written, whatever I press. In a practice, that's every character of the passage.
5. **The right letters.** Every B, M and P is marked, in either case, and nothing else is.
6. **A full account.** Afterward I'm shown the whole script, with every slip and its witnesses. After a practice, it's the whole passage.
7. **Time to see it.** A key that I press to pause or to walk off never closes my review before it has been up for a second.
8. **Nothing vanishes.** Nothing in my script is left off the screen without a mark in its place.
9. **A faithful practice.** If I make the same gestures on the same beats, a practice has exactly the slips and witnesses that my performance had there.
10. **Practice leaves no trace.** No practice changes my performance's review, or the next practice.
11. **True reasons.** Had I put right just what a reason names, that letter wouldn't have slipped.
12. **Any way in.** With the same gestures on the same beats, a practice has the same slips and witnesses whether Space, P or R began it.
13. **One press, one thing.** One press of Space does one thing. The press that opens a practice doesn't also start it or pause it.
14. **No slip of the finger.** Alt and a key never closes my performance's review. Nor does Enter or Esc within a second of my return from a practice.
15. **A fair comparison.** A practice is only compared with a performance that spoke every marked letter of its passage.
16. **My place.** Resizing never loses my place in a review.

## Other rules
- Every character takes one beat, including a space, a punctuation mark or a line break. A letter with its accents is one character.
- Silent letters count, as in "lamb" and "phone".
- Other alphabets have no marked letters, so Cyrillic М and Greek π aren't marked. Of the other forms of B, M and P, only those with accents are, and not Ｂ, 𝐁, ƀ or ɓ.
- Everyone sees every gesture, wherever they were looking.
- A beat lasts 125 ms at the slow pace, 90 ms at steady and 70 ms at brisk. The audience keeps time in beats, so the pace changes only how quick the player has to be.
- The letter under the ▼ has been spoken, so a gesture made then is too late for it.
- There are 30 silent beats before the script and 12 after it. Gestures work in them, and holds and boredom fade as usual.
- A gesture takes 4 beats, during which its own key is ignored and its gauge is empty. The other two still work.
- A pause stops everything, and gestures are ignored in it. Esc and Q pause too.
- While the terminal takes no output, the script waits. Keys aren't lost, but may not be answered until it takes output again. Missed beats are never made up for.
- The script doesn't wait for output that's only buffered, and the terminal isn't asked to confirm frames. So about 30 characters on Linux, and perhaps many more on a remote connection, can be spoken unseen and slip.
- Walking off before the last character earns no verdict. The review shows the slips so far, and dims what wasn't said. Leaving in the silence after it only skips the wait.
- Space, Q and Esc do nothing in the first second of either review, also when I return to one from a practice. On that return, Enter waits with them. They aren't saved for later, and don't start the second again. The other keys work at once, and the review never asks before it closes.
- The key behind an Esc may be any key, so off stage two Escs within 50 ms do nothing, and nor do Esc and Ctrl-C. On stage that key works as usual. Anywhere, Esc, then [ or O, then a third key within 50 ms is read as one special key, such as an arrow.
- That second begins when the terminal has taken the review's first frame, so a long script or a frozen screen doesn't use it up. A frame that's only buffered counts as taken.
- A short screen gives up the stage, and below 14 rows the seats. Below 58 columns the names on the stage may be cut off.
- The review has the whole account on a screen of 22 by 8 or more. On a short one its summary is cut, so that three rows are left for the script.
- A row above a line of the review shows J, K or L over the character that was next to be spoken, or + for several. A line break's place is just after its line. Ignored keys aren't shown, nor are gestures in the silence around the script or the passage. A line without gestures gets no row.
- A review opens with its first slip chosen. → and ← stop at the ends. Without slips they do nothing, and nor do P and Space in a performance's review.
- Choosing a slip, or returning from a practice, leaves the review where it was if the slip is in view, and otherwise scrolls to the slip's line. A slip is in view if its letter and its witnesses are, and its line's row of gestures too, where the panel has room for that. If its letter and its witnesses are too far apart for the panel, the letter is shown. Resizing doesn't change the chosen slip or scroll to it.
- My place in a review is the first character of the line at the top of the panel, even if only its gestures or pointers show. After a change of width, the line that holds that character goes to the top, with its row of gestures. A change of height alone keeps the very row.
- Resizing again keeps to the same character, even if the end of the script kept it from the top. Any key in that review, other than Alt and a key, takes my place afresh from the line that's then at the top.
- If I resize during a practice, the performance's review keeps its place, and then goes to the chosen slip only if that's out of view.
- The chosen slip's letter, its own row of the pointer and its witnesses are cyan.
- A review's footer is one row from 48 columns up. From 80 it names Space, if Space has a practice to open, and does so in the first second too. Below 63 it lists the arrows without saying what they do.
- The reason is on the panel's bottom border, so that it takes no row from the script or the summary. At 48 columns it's whole while its two numbers have 11 digits between them. It's the first of these that fits, and gestures in the silences count too:
  1. Late: the first gesture in the 4 beats after the letter that would have hidden it, if made just before it. One made with the letter under the ▼ is 1 beat late. One whose key would have been ignored then doesn't count.
  2. Stale: the last earlier gesture that would have hidden it, if nobody had been bored with that one showing.
  3. Early: my last gesture before it, if made up to 8 beats later without passing a marked letter. The fewest beats are given.
  4. Otherwise it needed a fresh gesture.
- A reason is about gestures, in the order that I made them, even within a beat. An ignored key isn't a gesture, so it's never named.
- A passage starts 30 beats before the chosen letter, perhaps in the opening silence, and ends with the 20th character after it, or with the script. The usual 12 silent beats follow. Nothing on either side of it is drawn.
- Space in a practice's review plays the same passage again without a pause, whichever slip is chosen, if any, and even if I'd walked off. Its first beat comes one whole beat after the press, and gestures count from the press on. Any other practice opens paused.
- A practice has the performance's pace. Gestures from before the passage still hold and bore the audience, and their keys are still ignored for their 4 beats. A practice's reasons may name them, though its review doesn't show them.
- A practice's review has no verdict. It counts the performance's slips within the passage, even if I'd walked off, so long as only unmarked characters of the passage were left. If I walk off the practice, it just says that.
- The verdict is an ovation for no slips, warm for up to a fifth of the marked letters, polite for up to half, and silence beyond that.
- A tab is drawn as →, and a control or zero-width character as ·. A line break scrolls past as ↵.
- A character that's shown with a · for what can't be drawn (README.md has the limit) still takes one beat, and is marked by what I wrote. Its slip's pointer runs to the character, and not to the ·.
- A character that's wider than the review's whole panel is shown there as ….
- A script is titled with its file's name, wherever it's named. Files that share a name each get the fewest of their folders, as typed and counting from the right, that tell it from the others, or all that was typed if no fewer do.
- Paths are compared as typed. So the same path given twice isn't another file, but ./act.txt and act.txt are two. A doubled slash isn't a folder.
- A title that's too long for its place ends in …, as it does beyond 24 columns during the act.
- A file's byte-order mark isn't part of its script. A file that's blank, unreadable, not UTF-8 or over 25 MB is refused with exit code 1, before the game starts. One that's too large isn't read to its end, and the message names it and says "25 MB".
- If standard input isn't the terminal, the game refuses to start with exit code 1, even if the script is in a file. It says that keys are read from there, and that a script has to come from a file.
