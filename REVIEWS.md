# Reviews

## 2027-01-08, at 1692904

Two bugs, both of which can cost a player their seat. None in blends, turns, scores or privacy.

### 1. On a full server, a stranger can throw out an accepted connection before it resumes

**Input.** Start the server under `ulimit -n 200`, which gives it 125 places. ann and bob join den
and start, and ann's connection drops. 123 other connections each send a line. ann connects again,
takes the last place, and is sent `Welcome…`. She takes 6 seconds over her `resume` line, having
sent nothing or just `resume den `. Then a stranger connects.

**Right answer.** The stranger gets `Goodbye: the server is full.`, and ann can resume. Rule 14 in
NOTES.md, as the owner settled it in the ticket, says that once the server has accepted my
connection, nobody without my key can stop me from resuming. README.md says that a full server
turns away every new connection.

**What it did.** The stranger was welcomed. ann got `Goodbye: the server is full.` and was closed,
and her next connection was turned away. When her hold ran out, bob got `ann left.`

The same happened with 14,936 places (`ulimit -n 20000`). It needn't take 6 seconds, either. With
116 connections that had sent a line and 8 that hadn't, and then ann's, the third stranger to
connect threw her out, 0.03 seconds after her welcome.

### 2. Talk can cost a slow reader their seat

**Input.** With the default settings, four people with 16-character names join den, then ann, and
they start. ann reads 200 bytes a second without a break, and would type `draw` on seeing
`Your turn.` The first player sends 120 `say`s of 200 characters. Then each of the four sends three
more a second, for 130 seconds of that player's turn. After that they just `draw` in their turns.

**Right answer.** ann keeps her seat. Rule 8 says that nothing that others type can cost me it, as
long as I keep reading. The open question in NOTES.md counts being told of my turns too late as
breaking that rule, and README.md says that "a flood can't cost a slow reader their seat".

**What it did.** Her time was up at 311, 491 and 671 seconds, and then the room got `ann left.` She
had read 134 KB by then, and hadn't yet reached her first `Your turn.`

README.md's list of tests speaks only of a reader of 2 KB a second, but they aren't safe either:
- With `--turn-seconds 3`, one opponent's single burst of 120 `say`s unseated such a reader in
  9 seconds.
- Four strangers can keep up more than the 2 KB a second that the tests allow. Each second, all four
  talked, dropped out and resumed, and one of them left and joined again. Every fourth second they
  dealt again, and drew until it was the fifth player's turn. With every allowance already spent,
  and 16-character names, she was sent 2,370 bytes a second for 41 seconds. I didn't run that for
  long enough to unseat her.

### For the owner to decide

Each of these is as README.md or NOTES.md says, but could hurt a player.

- **Should one stranger be able to use up all the kept seats?** One client joined 5,000 rooms and
  dropped each connection, in half a second. ann, in another room, then lost her connection. Her
  seat went at once, and her key was refused. Those 5,000 rooms also crowd real ones out of `rooms`.
- **Is there a slowest reader, or a shortest turn, for which rule 8 holds?** Bug 2 can be met in the
  rule or in the program. As it stands, the rule has no such limit.

### What else I tried, on the built server

- 200 whole rounds with two to five players, against a separate judge that uses fractions: 3,650
  plays accepted, 16,522 refused, 120 wins and 80 blocked rounds. Each turn had a move out of turn,
  a refused rearrangement, talk and an `undo`, and 169 had a resume in mid-rearrangement.
- `say` at 200 and 201 characters, with control bytes, bad UTF-8, each kind of white space, and text
  that looks like a command or a reply. News that arrives while a line is half typed.
- Huge, signed and zero costume numbers, the longest line, bad flags, a first line that looks like
  HTTP, a half-closed connection, `quit` just before closing, and a shutdown in mid-line.
- The clock while up to 10,000 connections flooded the server, and with about 7,400 rooms running
  out of time together. No turn that I timed was over 0.03 seconds too long.

I didn't try the hour of silence, or the known leak in the time that a reply takes.

### What's called proved

In a scratch copy, `stet prove` still passed with all four of these slips, so README.md now says
that those parts are only tested:
- every `resume` with a key of the right length is refused as too soon
- an accepted `say` is recorded as an hour later than it was
- every message goes to the newest connection, whoever it was worded for
- most lost connections give up their seats at once

## 2027-01-08, at 6e68706

The same code as above, tried where that review didn't look. One more bug, which breaks the same
rule as its bug 2, but with no talk at all. I didn't run its two bugs again.

### 1. Others' play alone can cost a slow watcher their seat

**Input.** With the default settings, four people with 16-character names join den and start. Then
ann joins, and watches. She reads 100 bytes a second without a break, and would type `draw` on
seeing `Your turn.` The four draw until the pile is empty. Then they add a ribbon or two at a time,
in small costumes, with about two passes between plays. That round took 196 turns, 49 of them plays,
in 0.4 seconds. One of them types `start`, which deals ann in, and they just `draw` in their turns.
Nobody talks, comes or goes.

**Right answer.** ann keeps her seat. Rule 8 says that nothing that others type in my room can cost
me it, as long as I keep reading. The open question in NOTES.md counts being told of my turns too
late as breaking that rule.

**What it did.** Her time was up at 180, 360 and 541 seconds, and then the room got `ann left.` She
had read 54 KB by then, and her first `Your turn.` was at 65 KB.

Fifteen such rounds each put 49 to 70 KB ahead of that line, all within about a second. The tests'
bound for a player who waits is 32 KB at once, or 62 KB with talk. Faster readers suffer too:
- With the default settings, a reader of 200 bytes a second missed one turn, six times out of six.
- A reader of 2 KB a second lost her seat with `--turn-seconds 5` or `8`. She missed two turns with
  `10`, and one with `15`.

### For the owner to decide

Each of these is as the ticket or NOTES.md says, but could hurt a player.

- **Should someone who is waiting for the next round be closed for silence?** cy watched ann and bob
  take a turn a minute, and read everything. After an hour, with the round still going, he got
  `Goodbye: you were silent for too long.`, and 120 seconds later his seat was gone. He had no turn
  to take and no warning, and neither `help` nor README.md gives the hour.
- **Should a stranger be able to keep everyone out of a room that has space?** ann sat alone in den,
  and one connection typed `join den eve` and `leave` over and over. bob tried to join about once a
  second, and was told `Try again in a second.` 30 times out of 30. `rooms` still listed `den: ann`.
- **Should a stranger be able to unseat people who are taking a break?** ann and bob sat in den with
  no round going. eve joined, typed `start` and drew in her turns, and each lost their seat at their
  third missed turn. I used 2-second turns. By default, the first would go after 15 minutes.
- **Should talk be able to look like someone else's?** bob typed `say hi`, 68 spaces and
  `ann says: I give up`. It's sent as one line, with `ann` at column 81, so a terminal that's 80
  wide would show `ann says: I give up` on a row of its own.

### What else I tried, on the built server

- The hour of silence, in real time: outside a room, seated, and with half a line typed. Each was
  closed on time, whatever news it had been sent. A blank line or more of a line put that off, and
  `resume` worked afterwards.
- 900 clients in 150 rooms for 90 seconds, with turns and holds of one second. They typed at random,
  took each other's seats by key and dropped out, over 19,821 connections. Nothing panicked, no key
  or talk strayed, talk had one order, and no room was left at the end.
- A million rooms made and closed, and 100,000 rounds dealt, with no growth in memory. The order of
  `rooms` as people come and go, and its speed with 18,900 rooms.
- A player's `look` and `resume` while up to 10,000 connections flooded the server with blank lines,
  the longest lines, `rooms` or `help`. The slowest reply took 1.6 seconds.
- 20,000 deals with people coming and going. The right player always began, and ribbons and
  festivals came up evenly.
- A restart after SIGTERM and after SIGKILL, old keys after it, a second server on the same port,
  a server paused for five turns' time, and the warning with `--turn-seconds 31`.
- Odd spellings of ribbons, telnet's bytes, a line sent a byte at a time, the longest line split at
  its carriage return, `quit` with news unread, and seated players' half lines on a full server.
- The known leak in the time of a reply. 48 costumes slowed a refusal by 0.6 microseconds, which is
  within what README.md says.
- Clients that asked for `help` 5,000 times at once. One that read nothing was closed after 61
  seconds, and one that read 2 KB a second after 77. The listener's documentation says that it does
  that, and I don't count it as a bug.

I didn't try a real network, where a connection can die without a word, or a server that's short of
memory. As the issue asked, I didn't check what README.md calls proved.
