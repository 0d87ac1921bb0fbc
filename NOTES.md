# Notes

## Open questions
SPEC.md is silent on these, and each is decided as follows until the owner says otherwise.
- **Does a box that no variable reaches belong to a prediction's structure?** No. A student who unlinks a box and one who also deletes it have the same idea. A lesson on memory leaks would want otherwise.
- **Is a variable that's null the same as one that isn't there?** No, since "the same variables" have to be in both.
- **When does a copy count as a prediction?** When the student submits it, so that half-made edits don't show up as ideas.
- **Which arrows does a box have?** `next` and `prev`, which is enough for singly linked, doubly linked and circular lists.
- **Does anything outlast a connection or a restart?** A student's copy and prediction end with their connection. The board and an open question outlast the teacher's connection, but not the server.
- **Should a student's commands be paced?** They aren't. Whether a classmate shares a guess still changes a SUBMIT's time by up to about 2%. A script on the server's machine, with 400 tries at each of five guesses, picked out the classmate's about one time in three, where chance is one in five, and more tries would do better. Timing also shows roughly how many have submitted. A few SUBMITs a second would make that much harder, and would stop one student from flooding the teacher with counts.
- **Should joining take a class code?** It doesn't. Anyone who can reach the port sees the board, and one person can vote many times or take every seat. A limit for each address would shut out a class that shares a tunnel.

## Rules that must always hold
1. My prediction is counted with yours exactly when the same variables reach the same values with the same sharing, whatever we called our boxes and wherever we put them.
2. The edits that I get at the reveal bring my copy exactly to the teacher's diagram.
3. Before the reveal, nothing that I'm sent depends on the answer or on a classmate's guess.
4. The teacher's count has each submitted prediction once, as it stands now.
5. Only the teacher changes the board, and between questions everyone's copy is the board.
6. No arrow points to a box that isn't there.
7. A slow or broken client doesn't hold up the class.
8. If I apply the edits that I'm sent, my screen is the copy that the server counts and corrects. Each teacher's is the board.
9. The idea that the teacher is told was right is held by exactly those who predicted the answer.
10. No diagram grows past the limits, whether it's the board, the answer or a copy.
11. However many students have joined, a teacher can still connect.

## Other rules
- Students have no names or accounts. Each connection that joins is one student, and one who joins during a question starts from the board.
- Values are compared as text, so 7 and 07 differ. Boxes and variables have separate names, and case matters.
- A student who never submits still gets a verdict and a correction, for their copy as it stands.
- Any accepted edit or RESET withdraws a prediction, even one that changes nothing.
- A student's command applies to the question that's open when it arrives.
- Ideas are numbered from 1 in each question. One that nobody holds any more disappears, and its number isn't used again. COUNT lists the most popular first, and the older of two that tie.
- A teacher who is behind gets only the latest of several counts in a row.
- A correction removes before it adds, so it stays within a diagram's limits. When two boxes have to trade names, one is briefly called `spare1`, or the next such name that's free.
- Teachers may be connected several times, and all share one board and one question. Students can't take the last eight connections that the machine has room for, or the last half if that's fewer, and get `BYE class_full` instead.
- Once a client has signed in, a line that isn't a command gets an error and doesn't close the connection, so that a typo doesn't cost a student their guess.
- A client that has signed in may be silent for any time, but only for a minute before that or partway through a line. Each piece of a line starts that minute again. One that falls 1 MiB behind, or reads nothing for a minute once the network's buffers are full, is disconnected.
- Runs of ASCII whitespace in a question become one space. Control characters are refused in questions and values.
