# Predict The Pointer Board

This is a TCP server for teaching linked lists. It mirrors the teacher's diagram of variables, boxes and arrows, called the board, to a class. When the teacher asks a question, each student edits a private copy to show what they expect. The server groups predictions that have the same structure into ideas, and the teacher sees a live count of each. At the reveal, every student gets the edits that turn their guess into the true diagram.

## Teaching one question
Build the server, and start it with a teacher's name and secret token:

    stet build
    TEACHERS="ms-lee:correct horse battery staple" tmp/main --listen 127.0.0.1:7000

Open two more terminals, for the teacher and a student, and run `nc 127.0.0.1 7000` in each. Type the lines that follow a `>`, from top to bottom. The rest is everything that the server sends.

The teacher signs in and draws a list with one box. Then the student joins.

    Teacher                                 Student
    > TEACH correct horse battery staple
    CLEAR
    OK
    > NEW a 1 0 0
    NEW a 1 0 0
    OK
    > VAR head a
    VAR head a
    OK
                                            > JOIN
                                            CLEAR
                                            NEW a 1 0 0
                                            VAR head a
                                            OK

The teacher asks what pushing 0 will do, and draws the answer in secret.

    Teacher                                 Student
    > ASK push(0)
    ASKED push(0)                           ASKED push(0)
    COUNT 0/1
    OK
    > ANSWER NEW b 0 -1 0
    ANSWER NEW b 0 -1 0
    OK
    > ANSWER LINK b next a
    ANSWER LINK b next a
    OK
    > ANSWER VAR head b
    ANSWER VAR head b
    OK

The student makes a new head, but forgets to link it to the old one. The teacher's count then says that one student of one has submitted, and that idea 1 is held by one.

    Teacher                                 Student
                                            > NEW mine 0 5 5
                                            NEW mine 0 5 5
                                            OK
                                            > VAR head mine
                                            VAR head mine
                                            OK
                                            > SUBMIT
                                            OK
    COUNT 1/1 1:1

At the reveal, the teacher learns that no idea was right, and each gets three edits that lead to the answer.

    Teacher                                 Student
    > REVEAL
    VERDICT no_idea                         VERDICT wrong
    REVEALED 3                              REVEALED 3
    NEW b 0 -1 0                            RENAME mine b
    LINK b next a                           MOVE b -1 0
    VAR head b                              LINK b next a
    OK

### Before a real class
Choose your own token, such as the output of `openssl rand -hex 16`, and listen on an address that the class can reach. The connection isn't encrypted, so use a network that you trust, or a tunnel. Seats, the board and an open question outlast any connection, but nothing is saved when the server stops.

For more teachers, add more `name:token` pairs to `TEACHERS`, with commas between them. A token that has a comma or a quote needs the form `{"token":"name"}`. All teachers share one board and one question, and each may connect several times. The server exits with code 2 if a setting is missing or malformed, and with 1 if it can't listen.

## The protocol
Lines are UTF-8, and only ASCII whitespace separates their words. The reply to each command ends with `OK`, or is just `ERR reason` if the command was refused and changed nothing. Other lines can arrive between replies. `BYE reason` means that the server is closing the connection.

### Signing in
A client's first line is one of these, and is answered as `SHOW` is.

| First line | Meaning |
|-|-|
| `TEACH token` | Signs in as a teacher. The token is the rest of the line, without the whitespace around it, and has to match exactly. |
| `JOIN` | Joins as a guest, whose copy and prediction end with the connection. |
| `JOIN name` | Takes a new [seat](#seats). |
| `JOIN name key` | Returns to a seat, even if the class is locked or full. |

### Edits
A client keeps one diagram, and applies each edit line that it *receives*. Its own edits are echoed back when they're accepted.

| Edit | Meaning |
|-|-|
| `NEW box value x y` | Adds a box, whose two arrows are null. |
| `VALUE box value`, `MOVE box x y` | Changes a box's value, or its place. |
| `LINK box next target`, `LINK box prev target` | Points an arrow at a box, or at `null`. |
| `RENAME box name` | Renames a box. Whatever pointed to it still does. |
| `DELETE box` | Removes a box. Whatever pointed to it becomes null. |
| `VAR variable target`, `UNVAR variable` | Adds or changes a variable, or removes it. |

### Commands
| From | Command | Meaning |
|-|-|-|
| anyone | `SHOW` | Sends `CLEAR`, the edits that draw your diagram, and any open question. A teacher also gets its answer and count. |
| anyone | `WHO` | Sends a `STUDENT` line for each seat, in ASCII order of name, and then `GUESTS n`. |
| teacher | an edit | Changes the board for everyone. It's refused while a question is open. |
| teacher | `ASK text` | Opens a question. The answer and each student's copy start as the board. |
| teacher | `ANSWER edit` | Changes the hidden answer. Teachers get the same line, which isn't for the board. |
| teacher | `IDEA n` | Sends `IDEA n edit` for each edit from the board to one student's drawing of that idea. |
| teacher | `REVEAL` | Ends the question, and makes the answer the board. |
| teacher | `CANCEL` | Ends the question, and throws the answer away unseen. |
| teacher | `DROP name`, `PRUNE` | Ends that seat, or every seat that's away, with its prediction, score and key, and frees the name. |
| teacher | `LOCK`, `UNLOCK` | Refuses new seats and guests, or takes them again. |
| student | an edit, `RESET` | Changes your copy, or takes it back to the board, while a question is open. |
| student | `SUBMIT` | Makes your copy your prediction. Until then it isn't counted. |
| student | `RECAP` | Repeats the latest revealed question that your seat took part in. |

### What the server sends
| Line | Meaning |
|-|-|
| `CLEAR` | Empty your diagram. |
| `SEAT name key` | This comes first in the reply to a seat's `JOIN`. Keep the key, to return with. |
| `SUBMITTED` | This comes just before that reply's `OK`, if your prediction is counted. |
| `STUDENT ann here 2 3/5` | Ann is `here` and not `away`, holds idea 2 (`-` is none), and was right in 3 of 5 questions. A student gets `-` for every idea, even their own. |
| `RECAP line` | This is a line of what `SHOW` would have sent just before that reveal, or of your verdict and correction. It isn't for your diagram. |
| `ASKED text` | A question is open. |
| `COUNT 5/8 2:4 1:1` | Teachers are told that 5 of 8 students have submitted, of whom four hold idea 2 and one holds idea 1. The 8 are those who are connected, and away seats that have submitted. |
| `WITHDRAWN` | Your prediction isn't counted until you submit it again. Any accepted edit or `RESET` withdraws it, even one that only moves a box or changes nothing. |
| `VERDICT right`, `VERDICT wrong` | At the reveal, each student is told whether their copy has the answer's structure, even if they didn't submit it. |
| `VERDICT idea n`, `VERDICT no_idea` | At the reveal, teachers are told which idea was right. |
| `REVEALED n`, `CANCELED n` | The question is over, and the next n lines are the edits that take your diagram to the board. |

### Errors and goodbyes
An `ERR` leaves the connection open. Its reason is `bad_command`, `name_taken`, `no_such_box`, `no_such_variable`, `no_such_idea`, `no_such_student`, `no_recap`, `no_question`, `question_open`, `too_many_boxes` or `too_many_variables`.

| `BYE` | Why the connection ends |
|-|-|
| `bad_greeting` | The first line wasn't a `TEACH` or a `JOIN`, or its name broke the rules for names. |
| `wrong_token`, `try_later` | The token was wrong, or too many wrong ones have come from that address. |
| `class_locked`, `name_taken`, `class_full` | A new student was refused, for the first of these that applies. |
| `wrong_key` | No seat has that name and key. |
| `replaced`, `dropped` | Another connection took the seat over, or a teacher ended it. Nothing more from this one is run. |
| `line_too_long`, `idle`, `too_slow`, `full` | The client or the machine reached one of the [limits](#limits). |
| `shutting_down` | The server is stopping. |

### Seats
A seat has a name, and a key of 32 random hex digits. It lasts until a teacher ends it, or the server stops. While it's away, its prediction stays counted and its copy follows the lesson.

A seat takes part in a question if it's connected at any time while that's open. It counts as connected until the server [notices](#silent-and-slow-clients) that it has gone. Its score is `right/asked`. It was asked the revealed questions that it took part in, and was right where its submitted prediction had the answer's structure.

### When counts and replies arrive
No command is refused for coming too fast. Instead, the server paces what it sends.
- The reply to a student's command is held for 5 ms. Commands that are sent together share that delay, and nobody else waits for it.
- Counts that students cause reach each teacher at least half a second apart, and the latest arrives within a second. Those in between are skipped, and so is one that's the same as the last.
- `ASK` and `SHOW` give their count at once. If `DROP` or `PRUNE` changes the count, every teacher gets the new one at once, and skips any older one.
- A teacher who hasn't had the latest count gets it before any `OK` or `ERR`, and before the `VERDICT` or `CANCELED` that ends the question.

## Limits
### Sizes
| What | Limit |
|-|-|
| A class | 500 students, including seats that are away |
| A diagram | 200 boxes and 100 variables |
| The name of a box, a variable or a seat | 1 to 32 ASCII letters, digits or underscores, and not `null` |
| A value | One word of up to 64 bytes, which may hold a no-break space |
| A box's x and y | 32-bit integers |
| A client's line | 1,024 bytes, which leaves 1,018 for a token |

The server's `ASKED` and `COUNT` lines can be longer than a client's. Control characters, direction marks and Unicode's line and paragraph separators are refused in questions and values. Pasted Hebrew or Arabic text can hide such a mark.

With everything at its limit, a `RECAP` took about 2 ms of work, and any other command of a student's about 1 ms at most. A reveal took 0.6 to 0.85 s, during which other clients wait.

### Silent and slow clients
When a student is disconnected, a seat is away and a guest is gone.

| A client that | Is disconnected |
|-|-|
| has signed in, and only listens | never |
| is silent before it has signed in, or partway through a line | with `BYE idle`, a minute after the last piece that it sent |
| takes nothing that's sent to it | after 60 to 75 seconds |
| loses its network while nothing is being sent to it | within 200 seconds |
| falls 1 MiB behind | at once, though the lines before its `BYE too_slow` may still arrive |

### Memory and connections
A class of 500 needs a machine or container that allows 2 GiB of memory and 1,024 open files, though it uses far less memory while its clients keep up. A smaller machine takes fewer students, such as 120 with 512 MiB, counting seats that are away. Students can't take its last eight connections, or the last half if that's fewer, and get `BYE class_full` instead.

A connection that has been refused, replaced or put out is normally given time to get its last lines and its `BYE`. While fewer than eight connections are free, it's closed at once, and may miss them.

So teachers and returning seats get in at the first try, except in these cases:
- **Too many connect at one moment.** With a full class and one teacher, 11 connections are free with 2 GiB, and 7 with 512 MiB. Any more get `BYE full` or a reset. If they try again every tenth of a second, all are in within ten seconds.
- **Teachers' connections take all that the students leave.** A teacher's new connection doesn't replace their old one, so newcomers get `BYE full` until a lost one is noticed. Meanwhile, any client that takes nothing for about five seconds is disconnected.
- **The class shares a public address.** Once three quarters of the machine's connections are taken, a public address that holds half of them gets `BYE full`, even for a teacher. With 2 GiB that's from 384 connections on, so allow 3 GiB for a class of 500 there. Local and private addresses have no such limit.

### What the server doesn't prevent
- A guest who joins again is a new student, and is counted twice until their old connection is noticed to have gone. A teacher can't put a guest out.
- One person can take several seats or join as several guests, so one stranger can fill a class that isn't locked. `PRUNE` ends the stranger's seats once they're away, but it also ends real seats that are away.
- A student who misses the `SEAT` line has no key, and needs a teacher to free the name with `DROP`.
- A command applies to whichever question is open when it's run. So a late guess, or a second teacher's late `REVEAL`, applies to the next question.

### What timing gives away
A `SUBMIT` takes the same steps whether or not a classmate agrees, and its reply is held for a fixed time. But the work doesn't take exactly constant time. A student can still see it through a second connection that has to wait for the server, or through a burst of commands that outlasts the delay. Both ways also show roughly how many have submitted.

A script on the server's own machine tried to pick a classmate's value out of five. Given three seconds, it did no better than chance. Given 18, it was right in 7 of 15 lessons, and longer would do better. slow/spy.py has the measurements.

## What's proved
The proofs are about the class's rules: what each command changes, and what each client is to be told. Apart from the last two items, they don't cover connections or the text of a line, which are [only tested](#whats-only-tested). They hold for every input, but don't rule out a crash. In them, a student is connected until the server notices that they aren't.
- **Grouping.** Two submitted predictions are one idea exactly when they have the same variables, every path such as `head.next.prev` finds the same value in both, and two paths that meet in one also meet in the other.
- **Counting.** Each student who has submitted is counted once, for their copy as it stands, and nobody else holds an idea. The 8 in `COUNT 5/8` is the number who are connected or have submitted. While a question is open, `SUBMIT` makes a copy a prediction, and any accepted edit or `RESET` withdraws it.
- **Corrections.** At a reveal, every student has a true verdict, and edits that take their copy exactly to the answer, including names and places.
- **The right idea.** The teachers' verdict names the idea of exactly those who submitted the answer's structure, or no idea if nobody did.
- **Screens.** A client that applies the edits meant for it, in order, shows exactly the copy that the server has for it, or for a teacher, the board. The reply to `SHOW` or a student's `JOIN` gets there from any diagram.
- **Mirroring.** Between questions, every copy is the board.
- **Edits.** An edit to the board between questions, or to the answer or a copy during one, is accepted exactly when it fits and stays within the limits, and is then applied. A refused command changes nothing. A student's commands, joining and leaving never change the board, the question, the answer or a classmate's copy.
- **Arrows.** No arrow or variable points to a missing box. Those that pointed to a box follow its `RENAME`, or become null at its `DELETE`, and no others change.
- **Questions.** `ASK` is accepted exactly when no question is open, and the answer starts as the board. A teacher's `SHOW` and `IDEA` change nothing, `ANSWER` changes no copy or prediction, and `CANCEL` leaves the board as it was.
- **Seats.** Going away and returning leave a seat's copy, prediction, idea, score and recap as they were. Only a seat's name and key get it back, and they always do once the server has taken the connection. That it has room for the connection isn't proved. A refused `JOIN` changes nothing, and no two seats have one name.
- **Scores and recaps.** Only a reveal changes them, and only for the seats that were connected during that question. Each of those has been asked once more, and is right once more exactly if it submitted the answer's structure. Its `RECAP` then draws its copy as it was, with a true verdict and edits that lead to that answer.
- **Dropping.** `DROP` ends just the seat with that name, and `PRUNE` just those that are away. No other command ends a seat.
- **Who is in class.** Anyone's `WHO` is accepted and changes nothing. It lists each seat exactly once, with its name, its score and whether it's connected, and has the number of guests. A student's list has no ideas.
- **Secrecy.** Until the reveal, nothing that a student is told depends on the answer, or on what a classmate draws or submits. That includes their refusals, `WHO`, `RECAP` and the reply when they return. It doesn't cover [how long a reply takes](#what-timing-gives-away), or a classmate who has got hold of the student's key.
- **Limits.** The board, the answer and each copy never have more than 200 boxes or 100 variables. A new student is accepted exactly when the class is unlocked, they haven't asked for a name that's taken, and there are fewer than 500, or than a small machine's lower limit.
- **Signing in.** Nobody becomes a teacher unless the server library has found their token valid, and a teacher's command is only run for a teacher.
- **No counting for students.** Running a student's command, or their joining or leaving, never works out the teachers' count, since the time that takes could give away guesses. The proof leaves out the code that then sends the reply or the `ERR`.

## What's only tested
Tests check these on some inputs, and no proof covers them:
- Parsing and printing lines, including the n of `REVEALED n` and the order of a `COUNT`, and delivering each line to the right clients in order.
- When counts are sent, including that each teacher's last is the true final one, and how long a student's reply is held.
- That the right token gets in.
- Which connection speaks for a seat: that the seat is away once that ends, and that nothing more is run from one that was replaced or dropped.
- That each seat gets a fresh key, which no teacher is sent and no `WHO` has.
- The order of `WHO`'s lines, and the ideas in a teacher's.
- The timeouts, the limit on a line, noticing a lost network, and dropping a slow client before it costs too much memory.
- Which edits fit a diagram, the reason in an `ERR`, the numbering of ideas, and the `ASKED`, `ANSWER`, `IDEA`, `WITHDRAWN`, `SEAT` and `SUBMITTED` lines.
- That the server allocates the same memory for a student's command whatever the answer and the classmates' guesses are, and that a `SUBMIT` takes about as long whether or not anyone agrees.
- A small machine's limit on students, and that it keeps memory for the reveal and room for teachers and returning seats. That includes a full class that stalls or returns after an outage, and connections that stay open after their `BYE`.
- That partway through a correction, a copy stays within the limits and a right guess stays right.

No test reaches `BYE try_later` or the limit for one address, since both need a public address.

## Running the checks
These two commands take a minute or two each, and have to pass before a change lands:

    stet prove --thorough
    stet test --thorough --scripts

The second runs the tests in src/, which include random lessons that are checked against a plain model, and the scripts in test/, which try the built server at its limits. Those in slow/ take minutes, so run each by hand after `stet build`, as in `PROGRAM=tmp/main PORT=7000 slow/lost_network.py`.

[AGENTS.md](AGENTS.md) says what each module does, and which file tests what.
