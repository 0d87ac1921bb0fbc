# Notes

## Rules that must always hold
1. My prediction is counted with yours exactly when the same variables reach the same values with the same sharing, whatever we called our boxes and wherever we put them.
2. The edits that I get at the reveal bring my copy exactly to the teacher's diagram.
3. Before the reveal, nothing that I'm sent depends on the answer or on a classmate's guess. So my `WHO` has no ideas, not even my own, since the numbers would show who agrees with whom, and who had an idea first.
4. The teacher's count has each submitted prediction once, as it stands now, however often its student reconnects.
5. Only the teacher changes the board, and between questions everyone's copy is the board.
6. No arrow points to a box that isn't there.
7. A slow, broken or flooding client doesn't hold up the class.
8. If I apply the edits that I'm sent, my screen is the copy that the server counts and corrects. Each teacher's is the board.
9. The idea that the teacher is told was right is held by exactly those who predicted the answer.
10. No diagram grows past the limits, whether it's the board, the answer or a copy.
11. However many students have joined, and however many old, refused or stalled connections are still open, a teacher or a seat with its key gets in at the first try. There are three exceptions:
    - When more connect at one moment than the machine has room for, some may have to try again. All are in within ten seconds.
    - A public address is refused if it already holds half of the machine's connections, once three quarters of them are taken.
    - When teachers' own connections fill the machine, newcomers are refused until a lost one is noticed. The owner has decided that no teacher is put out on a guess, since one whose network has gone looks like a projector that only listens.
12. The last count that a teacher gets before a question ends is the true final one.
13. Losing my connection never changes my seat's copy, prediction or score, and only my key gets them back. That key is only ever sent to me, when I join, and is never in the list of who is in class.
14. Asking who is in class changes nothing: no copy, prediction, score or count. The list has every seat exactly once, with its true score.

## Other rules
The owner has decided these:
- A box that no variable reaches isn't part of a prediction's structure. A student who unlinks a box and one who also deletes it have the same idea.
- A variable that's null differs from one that isn't there.
- A copy counts as a prediction only once the student submits it.
- A box's arrows are `next` and `prev`.
- A guest's copy and prediction end with their connection. Seats, the board and an open question outlast any connection, but not the server.
- No command is refused for coming too fast. Instead, students' replies are held and teachers' counts are spaced out, as README.md says.
- Joining takes no class code, since everyone in the class would know it and could still vote twice.
- Any student, even a guest, may see each seat's name and score, whether it's connected, and how many guests there are.

And SPEC.md is silent on these:
- A guest or a new seat that joins during a question starts from the board.
- One person can take several seats, or join as several guests, until the teacher locks the class.
- A first line that reads as an HTTP request, such as `TEACH / HTTP/1.1`, closes the connection with no reply, even if that's the token.
- A key is in lower case, and has to be given exactly. `JOIN` with a name that breaks the rules for names is `BYE bad_greeting`, with or without a key, and `DROP` with one is `ERR bad_command`.
- A seat is connected until the server notices that its connection has ended, so one whose network has silently gone can still take part in a question that's open before then.
- A connection that's replaced or dropped gets the lines that were already on their way to it, and then its `BYE`, unless room is short as README.md says.
- A client that's far behind and takes its lines in steps that are over half a minute apart may be taken for one that has stopped.
- A student who falls 1 MiB behind leaves the class at once, though their connection may still be getting the lines before its `BYE too_slow`.
- A `DROP` or `PRUNE` that changes the count sends every teacher the new count, and skips any older one that they hadn't had.
- Values are compared as text, so 7 and 07 differ. Boxes and variables have separate names, and case matters.
- A student who never submits still gets a verdict and a correction, for their copy as it stands.
- Any accepted edit or RESET withdraws a prediction, even one that changes nothing.
- A student's command applies to the question that's open when it's run. That's as it arrives, or once their last reply has been held for its 5 ms.
- Ideas are numbered from 1 in each question. One that nobody holds any more disappears, and its number isn't used again. COUNT lists the most popular first, and the older of two that tie.
- A count that students cause is sent 600 ms after the first thing that any of them did since that teacher was last up to date. Other lines can overtake it.
- A correction removes before it adds, so it stays within a diagram's limits. When two boxes have to trade names, one is briefly called `spare1`, or the next such name that's free.
- Teachers may be connected several times, and all share one board and one question. Students can't take the last eight connections that the machine has room for, or the last half if that's fewer, and get `BYE class_full` instead. Away seats count toward that lower limit too.
- Once a client has signed in, a line that isn't a command gets an error and doesn't close the connection, so that a typo doesn't cost a student their guess.
- A client that has signed in may be silent for any time, but only for a minute before that or partway through a line. Each piece of a line starts that minute again.
- Runs of ASCII whitespace in a question become one space. Control characters are refused in questions and values.
