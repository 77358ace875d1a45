# Reviews

## 2027-01-08, at 1692904

Two bugs, both of which can cost a player their seat. None in blends, turns, scores or privacy.

### 1. On a full server, a stranger can throw out an accepted connection before it resumes

**Input.** Start the server under `ulimit -n 200`, which gives it 125 places. ann and bob join den
and start, and ann's connection drops. 123 other connections each send a line. ann connects again,
takes the last place, and is sent `Welcome…`. She takes 6 seconds over her `resume` line, having
sent nothing or just `resume den `. Then a stranger connects.

**Right answer.** The stranger gets `Goodbye: the server is full.`, and ann can resume. Rule 14 in
NOTES.md, as the owner settled it in the ticket, says that once the server has accepted my
connection, nobody without my key can stop me from resuming. README.md says that a full server
turns away every new connection.

**What it did.** The stranger was welcomed. ann got `Goodbye: the server is full.` and was closed,
and her next connection was turned away. When her hold ran out, bob got `ann left.`

The same happened with 14,936 places (`ulimit -n 20000`). It needn't take 6 seconds, either. With
116 connections that had sent a line and 8 that hadn't, and then ann's, the third stranger to
connect threw her out, 0.03 seconds after her welcome.

### 2. Talk can cost a slow reader their seat

**Input.** With the default settings, four people with 16-character names join den, then ann, and
they start. ann reads 200 bytes a second without a break, and would type `draw` on seeing
`Your turn.` The first player sends 120 `say`s of 200 characters. Then each of the four sends three
more a second, for 130 seconds of that player's turn. After that they just `draw` in their turns.

**Right answer.** ann keeps her seat. Rule 8 says that nothing that others type can cost me it, as
long as I keep reading. The open question in NOTES.md counts being told of my turns too late as
breaking that rule, and README.md says that "a flood can't cost a slow reader their seat".

**What it did.** Her time was up at 311, 491 and 671 seconds, and then the room got `ann left.` She
had read 134 KB by then, and hadn't yet reached her first `Your turn.`

README.md's list of tests speaks only of a reader of 2 KB a second, but they aren't safe either:
- With `--turn-seconds 3`, one opponent's single burst of 120 `say`s unseated such a reader in
  9 seconds.
- Four strangers can keep up more than the 2 KB a second that the tests allow. Each second, all four
  talked, dropped out and resumed, and one of them left and joined again. Every fourth second they
  dealt again, and drew until it was the fifth player's turn. With every allowance already spent,
  and 16-character names, she was sent 2,370 bytes a second for 41 seconds. I didn't run that for
  long enough to unseat her.

### For the owner to decide

Each of these is as README.md or NOTES.md says, but could hurt a player.

- **Should one stranger be able to use up all the kept seats?** One client joined 5,000 rooms and
  dropped each connection, in half a second. ann, in another room, then lost her connection. Her
  seat went at once, and her key was refused. Those 5,000 rooms also crowd real ones out of `rooms`.
- **Is there a slowest reader, or a shortest turn, for which rule 8 holds?** Bug 2 can be met in the
  rule or in the program. As it stands, the rule has no such limit.

### What else I tried, on the built server

- 200 whole rounds with two to five players, against a separate judge that uses fractions: 3,650
  plays accepted, 16,522 refused, 120 wins and 80 blocked rounds. Each turn had a move out of turn,
  a refused rearrangement, talk and an `undo`, and 169 had a resume in mid-rearrangement.
- `say` at 200 and 201 characters, with control bytes, bad UTF-8, each kind of white space, and text
  that looks like a command or a reply. News that arrives while a line is half typed.
- Huge, signed and zero costume numbers, the longest line, bad flags, a first line that looks like
  HTTP, a half-closed connection, `quit` just before closing, and a shutdown in mid-line.
- The clock while up to 10,000 connections flooded the server, and with about 7,400 rooms running
  out of time together. No turn that I timed was over 0.03 seconds too long.

I didn't try the hour of silence, or the known leak in the time that a reply takes.

### What's called proved

In a scratch copy, `stet prove` still passed with all four of these slips, so README.md now says
that those parts are only tested:
- every `resume` with a key of the right length is refused as too soon
- an accepted `say` is recorded as an hour later than it was
- every message goes to the newest connection, whoever it was worded for
- most lost connections give up their seats at once
