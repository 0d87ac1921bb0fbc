# Reviews

## 2027-01-08, at df8c039
One bug was found. All of this was seen in the built server, over the loopback. To play a lost network, a client's socket was given a filter that drops every packet (`SO_ATTACH_FILTER`), so that it stays open and acknowledges nothing.

### Bug: when a large class returns after an outage, seats and the teacher get `BYE full`
**Input.** Start the server with `STET_MEMORY=2048M` and 1,024 open files, which README.md says is enough for 500. s1 to s500 take seats, and all lose their network. Each then sends `JOIN name key` on a new connection, as soon as the one before has had its reply. At the first refusal, a teacher sends `TEACH token`.

**The right answer.** Every seat gets `SEAT … OK`, since README.md says that a key returns to its seat "even if the class is locked or full". The teacher gets in too, by rule 11 of NOTES.md. Its exception for public addresses doesn't apply.

**What happened.** The 45th seat got `BYE full`, and so did the teacher. In all, 153 of the 500 were refused, over 16 s. Nothing was lost, and each got in on a later try.

| Memory | Seats | How they return | Seats refused | The teacher |
|-|-|-|-|-|
| 2 GiB | 500 | one after another | 153 | `BYE full` |
| 2 GiB | 500 | 20 ms apart | 31 | `BYE full` |
| 512 MiB | 120 | one after another | 32, in each of three runs | `BYE full` |
| 512 MiB | 100 | one after another | 12 | `BYE full` |
| 512 MiB | 120 | 100 ms apart | 0 | |
| 512 MiB | 60 | one after another | 0 | |
| 4 GiB, with 8,192 files | 500 | one after another | 0 | |

It can be seen without the filter, in two ways:
- The old connections have a 2 KB receive buffer, and don't read the teacher's 600 `MOVE`s before the seats return. That refused 75 of 500, and the teacher.
- The old connections are healthy, and all the seats connect and send `JOIN name key` before any reads its reply. That refused 225 of 500. A teacher who came afterward got in.

### For the owner to decide
README.md or NOTES.md allows each of these, but each could hurt someone.
1. **A student whose wifi has dropped is still `here`.** `WHO` said so for 192 s in a quiet class. Where the teacher went on with the lesson, it still did after 7 minutes, when the trial ended. Meanwhile the seat went from 0/0 to 0/2, and the second of those questions was asked after it had gone. The ticket for `WHO` wants it to show whether a partner has got back in, and it can't tell them from one who hasn't.
2. **A guest who loses their network and joins again is counted twice,** until the server notices. One guest who submitted before and after gave `1:2` in the `COUNT`. Rule 4 says "once, however often its student reconnects", which only holds for seats.
3. **One stranger can fill an unlocked class.** With one real seat, 499 `JOIN`s that each closed at once left the next student with `BYE class_full`. `PRUNE` made room, but also ended the real seat, which was away, and its score. The same stranger can read every name and score.
4. **A student who misses the `SEAT` line can't get their name back.** After `JOIN cy` and a close, `JOIN cy` got `BYE name_taken`. A teacher has to end the seat.
5. **A late guess counts for the next question.** A student's `VALUE a 7` and `SUBMIT`, sent without having read the teacher's `REVEAL` and next `ASK`, became their prediction for the new question and were marked.
6. **Timing may give away a classmate's guess,** as README.md says. With 30 s of bursts for each lesson, the classmate's value was the slowest of five in 5 of 15 lessons. Chance is 3, so this neither confirms the leak nor rules it out.

### Tried, with nothing wrong
- 400 random questions with six seats, some taken over partway, against a separate model of the grouping, verdicts, corrections, scores and recaps. The names and values included `OK`, `spare1`, `null` and `é`.
- Lines of 1,024 and 1,025 bytes with either ending, half a line before a close, half-closed connections, odd numbers and Unicode, wrong keys and tokens, a teacher's commands from a student, and a shutdown.
- 500 seats on the largest diagram, through ten complete redraws: each reveal took 0.5 s, and memory stayed near 255 MB. With boxes named `spare1` to `spare200` that trade names in pairs, a reveal took 0.85 s, against README.md's 0.6 s.
- A teacher's burst of 50,000 edits, which dropped no student in the 15 s that it was watched, and 200 students flooding `RECAP`, which delayed the teacher by about 50 ms.
- A small machine filled with connections that send one byte, or that keep sending after they're refused. A teacher still got in.

`BYE try_later` and the limit for one address weren't tried, since they need a public address.

## 2027-01-08, at 36d2b28
The code hasn't changed since the review above, so this one looked elsewhere: memory, timers, floods, shutdown and settings. Two bugs were found, both in the built server, over the loopback.

### Bug 1: students who stop reading can make the server panic, and shut everyone out
**Input.** Start the server with `STET_MEMORY=512M`, which README.md says takes 120 students. The teacher sends `NEW a 1 0 0` and `VAR head a`. 120 students take seats, and all but one then stop reading. They have an 8 KB receive buffer and a segment size of 1,000, as `is_narrow` gives in test/harness.py. The teacher sends `MOVE a 0 0`, `MOVE a 1 0` and so on to `MOVE a 9 0`, over and over, 100 at a time, and reads every reply.

**The right answer.** Each student who falls 1 MiB behind is disconnected, and everyone else carries on. Rule 7 of NOTES.md says that a slow client doesn't hold up the class, and rule 11 that a teacher can still connect.

**What happened.** After about 107,700 edits, which took 10 to 14 s, the server logged `Panic … "the shared state can't grow, because the process is near its memory limit"` and reset the teacher's connection, with no `BYE`. It then reset each `TEACH token` too, so no teacher could get in to `DROP` anyone. That lasted until the stalled connections ended. The board and the seats were all there afterward.

| Memory | Students | The stalled ones | Edits before the panic | Teachers shut out for |
|-|-|-|-|-|
| 512 MiB | 120 | read nothing | 107,700, in each of two runs | 53 s |
| 512 MiB | 120 | have lost their network, by the filter above | 106,800 | 55 s |
| 512 MiB | 120 | read 4 KB every 5 s | 149,900 | all 5 minutes that it was watched |
| 1 GiB | 248 | read nothing | 98,500 | not timed |
| 2 GiB | 500 | read nothing | 90,300 | 4 s |

In the third row, the student who had kept up sent `SHOW` and was reset, and so was their `JOIN name key`.

It takes a script or an animation to send that many edits, and a nearly full class that stalls, which one stranger's connections could be. There was no panic in 200,000 edits with 60 students on 512 MiB, or with 120 on a 24 GiB machine. Nor was there with longer lines, such as `MOVE a 11 11` and `MOVE a 101 101`, though the server warned that it was using up to 379 of its 512 MB.

### Bug 2, a small one: a token with a space is taken at startup, and can never sign in
**Input.** Start the server with `TEACHERS="t:correct horse battery staple"`, and send `TEACH correct horse battery staple`.

**The right answer.** The teacher gets in, since README.md says that the token "is the part after the colon", and doesn't limit it to a word. Or else the server refuses to start and says why, as it does for other mistakes in `TEACHERS`.

**What happened.** It started with no warning, and the teacher got `BYE bad_greeting`.

### For the owner to decide
These are in addition to the six above. README.md or NOTES.md allows each.
1. **A teacher can't put a guest out.** One client's 499 guests stayed through `LOCK` and `PRUNE`, and `DROP` needs a name. The next student got `BYE class_full`, and the guests' votes made the count `COUNT 500/500 1:499 2:1`. The only cure at the server is a restart, which ends every seat and score.
2. **A second teacher's late `REVEAL` ends the next question.** One teacher sent `REVEAL` and `ASK r`, and the other then sent `REVEAL` without having read those. A seat went from 1/1 to 1/2 with no time to answer, and its `RECAP` of the first question was gone. No command undoes a reveal.
3. **Moving a box after `SUBMIT` costs a student the mark.** ann submitted the right answer, and then sent `MOVE a 1 0`, which changes no structure. She got `WITHDRAWN`, and at the reveal `VERDICT right`, but her score was 0/1.
4. **A guest whose connection ends in a locked class can't come back,** until the teacher unlocks it for everyone.
5. **A question with a right-to-left mark (U+200F) is `ERR bad_command`.** Hebrew or Arabic text that's pasted in can have one, and the teacher can't see it. NOTES.md only says that control characters are refused.

### Tried, with nothing wrong
- 40 seats acting at once, with 273,000 commands split at random bytes, while one teacher ran 300 questions and another listened. Every verdict, score, final count and right idea agreed with what the students had been sent, and no student's `WHO` had an idea.
- Twelve ways for half a line to meet a count that's on its way, a push or a minute's silence, including a server that was paused for 65 s.
- 450 connections flooding `SHOW` on the largest diagram. A teacher's command, a new teacher and a returning seat each took under 0.1 s, and the count came within a second. Floods of `WHO` and of empty lines did less.
- 120 seats on 512 MiB, each with a largest diagram and a recap of its own, stalled through 16 complete redraws.
- 60,000 seats taken and dropped over 6,000 questions, with memory steady at 4 MB.
- Guests who half-close or overrun a line with replies unread, and greetings that arrive a byte a second, on a small machine. A teacher still got in.
- `JOIN name key`, an edit and `SUBMIT` in one write, followed at once by a close. All 100 were counted.
- A shutdown while 200 students were submitting, where each got `BYE shutting_down`, and a restart on the same port.
- Ten other values of `TEACHERS`, an HTTP request as a greeting, and the ticket's cases 1 and 5.

`BYE try_later` and the limit for one address are still untried, since they need a public address.
