# Notes

## Open questions
SPEC.md is silent on these, and each is decided as follows until the owner says otherwise.
- **Does a box that no variable reaches belong to a prediction's structure?** No. A student who unlinks a box and one who also deletes it have the same idea. A lesson on memory leaks would want otherwise.
- **Is a variable that's null the same as one that isn't there?** No, since "the same variables" have to be in both.
- **When does a copy count as a prediction?** When the student submits it, so that half-made edits don't show up as ideas.
- **Which arrows does a box have?** `next` and `prev`, which is enough for singly linked, doubly linked and circular lists.
- **Does anything outlast a connection or a restart?** A student's copy and prediction end with their connection. The board and an open question outlast the teacher's connection, but not the server.

## Rules that must always hold
1. My prediction is counted with yours exactly when the same variables reach the same values with the same sharing, whatever we called our boxes and wherever we put them.
2. The edits that I get at the reveal bring my copy exactly to the teacher's diagram.
3. Before the reveal, nothing that I'm sent depends on the answer or on a classmate's guess.
4. The teacher's count has each submitted prediction once, as it stands now.
5. Only the teacher changes the board, and between questions everyone's copy is the board.
6. No arrow points to a box that isn't there.
7. A slow or broken client doesn't hold up the class.
