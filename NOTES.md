# Notes

## Rules that must always hold
1. My prediction is counted with yours exactly when the same variables reach the same values with the same sharing, whatever we called our boxes and wherever we put them.
2. The edits that I get at the reveal bring my copy exactly to the teacher's diagram.
3. Before the reveal, nothing that I'm sent depends on the answer or on a classmate's guess. So my `WHO` has no ideas, not even my own, since the numbers would show who agrees with whom, and who had an idea first.
4. The teacher's count has each submitted prediction once, as it stands now, however often its seat reconnects. A guest who joins again is a new student.
5. Only the teacher changes the board, and between questions everyone's copy is the board.
6. No arrow points to a box that isn't there.
7. A slow, broken or flooding client doesn't hold up the class.
8. If I apply the edits that I'm sent, my screen is the copy that the server counts and corrects. Each teacher's is the board.
9. The idea that the teacher is told was right is held by exactly those who predicted the answer.
10. No diagram grows past the limits, whether it's the board, the answer or a copy.
11. However many students have joined, and however many old, refused or stalled connections are still open, a teacher or a seat with its key gets in at the first try. There are three exceptions:
    - When more connect at one moment than the machine has room for, some may have to try again. All are in within ten seconds.
    - A public address is refused if it already holds half of the machine's connections, once three quarters of them are taken.
    - When teachers' own connections fill the machine, newcomers are refused until a lost one is noticed. The owner has decided that no teacher is put out on a guess, since one whose network has gone looks like a projector that only listens.
12. The last count that a teacher gets before a question ends is the true final one.
13. Losing my connection never changes my seat's copy, prediction or score, and only my key gets them back. That key is only ever sent to me, when I join, and is never in the list of who is in class.
14. Asking who is in class changes nothing: no copy, prediction, score or count. The list has every seat exactly once, with its true score.

## Other rules
README.md has the protocol and the limits, and these add to it. The owner has decided the first three.
- A box that no variable reaches isn't part of a prediction's structure. A student who unlinks a box and one who also deletes it have the same idea.
- A variable that's null differs from one that isn't there.
- Joining takes no class code, since everyone in the class would know it and could still vote twice.
- Values are compared as text, so 7 and 07 differ. Boxes and variables have separate names, and case matters.
- Runs of ASCII whitespace in a question become one space.
- Ideas are numbered from 1 in each question. One that nobody holds any more disappears, and its number isn't used again. `COUNT` lists the most popular first, and the older of two that tie.
- A count that students cause is sent 600 ms after the first thing that any of them did since that teacher was last up to date. Other lines can overtake it.
- A student's command is run as it arrives, or once their last reply has been held for its 5 ms.
- A correction removes before it adds, so it stays within a diagram's limits. When two boxes have to trade names, one is briefly called `spare1`, or the next such name that's free.
- A guest or a new seat that joins during a question starts from the board.
- A key is in lower case, and has to be given exactly. `DROP` with a name that breaks the rules for names is `ERR bad_command`.
- A first line that reads as an HTTP request, such as `TEACH / HTTP/1.1`, closes the connection with no reply, even if that's the token.
- A client that's far behind and takes its lines in steps that are over half a minute apart may be taken for one that has stopped.
