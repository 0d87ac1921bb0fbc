# Reviews

## 2027-01-08, at df8c039
One bug was found. All of this was seen in the built server, over the loopback. To play a lost network, a client's socket was given a filter that drops every packet (`SO_ATTACH_FILTER`), so that it stays open and acknowledges nothing.

### Bug: when a large class returns after an outage, seats and the teacher get `BYE full`
**Input.** Start the server with `STET_MEMORY=2048M` and 1,024 open files, which README.md says is enough for 500. s1 to s500 take seats, and all lose their network. Each then sends `JOIN name key` on a new connection, as soon as the one before has had its reply. At the first refusal, a teacher sends `TEACH token`.

**The right answer.** Every seat gets `SEAT … OK`, since README.md says that a key returns to its seat "even if the class is locked or full". The teacher gets in too, by rule 11 of NOTES.md. Its exception for public addresses doesn't apply.

**What happened.** The 45th seat got `BYE full`, and so did the teacher. In all, 153 of the 500 were refused, over 16 s. Nothing was lost, and each got in on a later try.

| Memory | Seats | How they return | Seats refused | The teacher |
|-|-|-|-|-|
| 2 GiB | 500 | one after another | 153 | `BYE full` |
| 2 GiB | 500 | 20 ms apart | 31 | `BYE full` |
| 512 MiB | 120 | one after another | 32, in each of three runs | `BYE full` |
| 512 MiB | 100 | one after another | 12 | `BYE full` |
| 512 MiB | 120 | 100 ms apart | 0 | |
| 512 MiB | 60 | one after another | 0 | |
| 4 GiB, with 8,192 files | 500 | one after another | 0 | |

It can be seen without the filter, in two ways:
- The old connections have a 2 KB receive buffer, and don't read the teacher's 600 `MOVE`s before the seats return. That refused 75 of 500, and the teacher.
- The old connections are healthy, and all the seats connect and send `JOIN name key` before any reads its reply. That refused 225 of 500. A teacher who came afterward got in.

### For the owner to decide
README.md or NOTES.md allows each of these, but each could hurt someone.
1. **A student whose wifi has dropped is still `here`.** `WHO` said so for 192 s in a quiet class. Where the teacher went on with the lesson, it still did after 7 minutes, when the trial ended. Meanwhile the seat went from 0/0 to 0/2, and the second of those questions was asked after it had gone. The ticket for `WHO` wants it to show whether a partner has got back in, and it can't tell them from one who hasn't.
2. **A guest who loses their network and joins again is counted twice,** until the server notices. One guest who submitted before and after gave `1:2` in the `COUNT`. Rule 4 says "once, however often its student reconnects", which only holds for seats.
3. **One stranger can fill an unlocked class.** With one real seat, 499 `JOIN`s that each closed at once left the next student with `BYE class_full`. `PRUNE` made room, but also ended the real seat, which was away, and its score. The same stranger can read every name and score.
4. **A student who misses the `SEAT` line can't get their name back.** After `JOIN cy` and a close, `JOIN cy` got `BYE name_taken`. A teacher has to end the seat.
5. **A late guess counts for the next question.** A student's `VALUE a 7` and `SUBMIT`, sent without having read the teacher's `REVEAL` and next `ASK`, became their prediction for the new question and were marked.
6. **Timing may give away a classmate's guess,** as README.md says. With 30 s of bursts for each lesson, the classmate's value was the slowest of five in 5 of 15 lessons. Chance is 3, so this neither confirms the leak nor rules it out.

### Tried, with nothing wrong
- 400 random questions with six seats, some taken over partway, against a separate model of the grouping, verdicts, corrections, scores and recaps. The names and values included `OK`, `spare1`, `null` and `é`.
- Lines of 1,024 and 1,025 bytes with either ending, half a line before a close, half-closed connections, odd numbers and Unicode, wrong keys and tokens, a teacher's commands from a student, and a shutdown.
- 500 seats on the largest diagram, through ten complete redraws: each reveal took 0.5 s, and memory stayed near 255 MB. With boxes named `spare1` to `spare200` that trade names in pairs, a reveal took 0.85 s, against README.md's 0.6 s.
- A teacher's burst of 50,000 edits, which dropped no student in the 15 s that it was watched, and 200 students flooding `RECAP`, which delayed the teacher by about 50 ms.
- A small machine filled with connections that send one byte, or that keep sending after they're refused. A teacher still got in.

`BYE try_later` and the limit for one address weren't tried, since they need a public address.
