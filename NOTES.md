# Notes

## Open questions
- Do silent letters count, as in "lamb" and "phone"? The spec speaks of letters and not of sounds, so they do.
- Do other alphabets have marked letters? The spec names only B, M and P, so Cyrillic М and Greek π aren't marked.
- Can a spectator miss a gesture? Here the dummy sits on the performer's knee, so everyone sees every gesture, wherever they were looking.

## Rules that must always hold
1. **Fair slips.** I get a slip exactly when I speak a marked letter while someone is watching me, and its witnesses are exactly the people who were watching.
2. **No luck.** Where a spectator looks follows only from the gestures that they have seen, and how recently.
3. **Gestures help, but wear thin.** A gesture never turns anyone's eyes onto me. A fresh one draws everyone, and one that I repeat too soon holds them for less time.
4. **My script, all of it.** Every character is spoken once, in order and as written, whatever I press.
5. **The right letters.** Every B, M and P is marked, in either case, and nothing else is.
6. **A full account.** Afterward I'm shown the whole script, with every slip and its witnesses.
