# Notes

## Rules that must always hold
The points under a rule give the details that README.md doesn't.

1. **Fair slips.** I get a slip exactly when I speak a marked letter while someone is watching me, and its witnesses are exactly the people who were watching.
2. **No luck.** Where a spectator looks follows only from the gestures that they have seen, and how recently.
3. **Gestures help, but wear thin.** A gesture never turns anyone's eyes onto me. A fresh one draws everyone, and one that I repeat too soon holds them for less time.
4. **My script, all of it.** Every character is spoken once, in order and as written, whatever I press. In a practice, that's every character of the passage.
5. **The right letters.** Every B, M and P is marked, in either case, and nothing else is.
   - Silent letters count, as in "lamb", and so do letters with accents. Other forms and other alphabets don't, such as Ｂ, 𝐁, ƀ, ɓ, Cyrillic М and Greek π.
6. **A full account.** Afterward I'm shown the whole script, or a practice's whole passage, with every slip and its witnesses. Nothing in my script is left off any screen without a mark in its place.
7. **Time to see it.** A key that I press to pause or to walk off never closes my review before it has been up for a second. Nor does Enter or Esc within a second of my return from a practice.
   - The second begins when the terminal has taken the review's first frame, even if only into a buffer, so a long script or a frozen screen doesn't use it up. A key that's ignored isn't saved for later, and doesn't start the second again.
8. **No slip of the finger.** Alt and a key never closes my performance's review.
   - The key behind the Esc may be any key, even Esc or Ctrl-C. On stage it counts as a key of its own. Anywhere, Esc, then [ or O, then a third key within 50 ms is read as one special key, such as an arrow.
9. **My place.** Resizing never loses my place in a review.
   - My place is the first character of the line at the top of the panel, even if only its gestures or pointers show. It lasts through any number of resizes, even if the end of the script keeps it from the top.
   - A change of width puts that line at the top with its row of gestures, and a change of height alone keeps the very row. Neither changes the chosen slip or scrolls to it.
   - Any key in that review, other than Alt and a key, takes my place afresh from the line that's then at the top, if the panel has room for one.
10. **True reasons.** Had I put right just what a reason names, that letter wouldn't have slipped.
11. **A faithful practice.** If I make the same gestures on the same beats, a practice has exactly the slips and witnesses that my performance had there, whether Space, P or R began it.
    - It has the performance's pace. Gestures from before the passage still hold and bore the audience, and their keys are still ignored for their 4 beats. Its reasons may name them, though its review doesn't show them.
    - Playing it again plays the same passage, whichever of its slips is chosen, if any, and even if I'd walked off.
12. **Practice leaves no trace.** No practice changes my performance's review, or the next practice.
13. **One press, one thing.** One press of Space does one thing. The press that opens a practice doesn't also start it or pause it.
14. **A fair comparison.** A practice is only compared with a performance that spoke every marked letter of its passage.

## Other rules

### Files
- A file's byte-order mark isn't part of its script. A file that's blank, unreadable, not UTF-8 or too large is refused with exit code 1, before the game starts. One that's too large isn't read to its end, and the message names it and says "25 MB".
- If standard input isn't the terminal, the game refuses to start with exit code 1, even if the script is in a file. It says that keys are read from there, and that a script has to come from a file.
- A script is titled with its file's name. Files that share a name each get the fewest of their folders, counting from the right, that tell it from the others, or all that was typed if no fewer do. Paths are compared as typed, so the same path twice is one file, but ./act.txt and act.txt are two. A doubled slash isn't a folder.

### On stage
- There are 30 silent beats before the script, and 12 after it or after a passage. Gestures work in them. A passage may start in the opening silence, and nothing on either side of it is drawn.
- While a gesture is under way its gauge is empty, and the other two still work. A pause stops everything.
- Walking off before the last character earns no verdict or comparison. The review says that I walked off, shows the slips so far, and dims what wasn't said. Leaving in the silence after that character only skips the wait.
- While the terminal takes no output, the script waits, and missed beats are never made up for. Keys aren't lost, but may not be answered until then. Output that's only buffered counts as taken, so about 30 characters on Linux, and perhaps many more on a remote connection, can be spoken unseen and slip.

### The review
- A line without gestures gets no row for them. Ignored keys aren't shown there, nor are gestures in the silences. A line break's place in that row is just after its line.
- A review opens with its first slip chosen, and that slip's letter, its own row of the pointer and its witnesses are cyan. → and ← stop at the ends. Without slips they do nothing, and nor do P and Space in a performance's review.
- Choosing a slip, or returning from a practice, leaves the review at my place if the slip is in view from there, and otherwise scrolls to the slip's line. A slip is in view if its letter and its witnesses are, and its line's row of gestures too, where the panel has room for that. If its letter and its witnesses are too far apart for the panel, the letter is shown.
- The reason is the first of these that fits. Gestures count in the order that I made them, even within a beat or in the silences. An ignored key isn't a gesture, so it's never named.
  1. Late: the first gesture in the 4 beats after the letter that would have hidden it, if made just before it. One made with the letter under the ▼ is 1 beat late. One whose key would have been ignored then doesn't count.
  2. Stale: the last earlier gesture that would have hidden it, if nobody had been bored with that one showing.
  3. Early: my last gesture before it, if made up to 8 beats later without passing a marked letter. The fewest beats are given.
  4. Otherwise it needed a fresh gesture.
- A practice's review has no verdict.

### Fitting the screen
- A short screen gives up the stage, and below 14 rows the seats. Below 58 columns the names on the stage may be cut off.
- A title that's too long for its place ends in …, as it does beyond 24 columns during the act.
- The review has the whole account on a screen of 22 by 8 or more. On a short one its summary is cut, so that three rows are left for the script. At 48 columns the reason is whole while its two numbers have 11 digits between them.
- A review's footer is one row from 48 columns up. From 80 it names Space, if Space has a practice to open, even in the first second. Below 63 it lists the arrows without saying what they do.
- A tab is drawn as →, and a control or zero-width character as ·. A line break scrolls past as ↵. A character that's wider than the review's whole panel is shown there as ….
- A character that's shown with a · still takes one beat, and is marked by what I wrote. Its slip's pointer runs to the character, and not to the ·.
