# Notes

## What must always hold
1. A server claims to be in the core only when everyone it can reach can also reach it, and says
   that it's outside only when someone can't.
2. Contact lists that produce separate cores are rejected with every core named, and lists that
   produce one core are accepted.
3. Every server that decides chooses the same baseline, and a member of the core proposed it. Servers
   outside the core have no say, by their proposals or their fallbacks.
4. A baseline that more than half of the core proposed wins, whatever the fallbacks, and there's a runoff
   only if there's no such baseline. After a runoff, no baseline that a member proposed can be run by more
   members than the choice, counting each member once.
5. The votes that a server cites are a true count, out of the whole core.
6. A server can run just its proposal and its fallbacks. The report lists a server in the run as unable to
   run the choice exactly when its line names that baseline as neither.
7. A server learns another's fallbacks only from its first-round vote. With the same options, a run has
   the same times and counts of messages as it has with its fallbacks removed.
8. A server never takes back or changes its decision, even across a restart. While it's down, it has
   forgotten its discoveries, its votes and the others' fallbacks, and it hears and sends nothing.
9. Once the restarts stop, every server finds out where it stands, and decides.
10. The roster is read just as it's written, with every fallback and contact of every server. So a server
    whose line has a contact list is never taken to know nobody, and no invisible character makes a
    commented-out line count as a server.
11. No accepted roster has two baselines, or two names, that differ only by case, their kind of dash,
    invisible characters or how an accent was typed, in any mix. Proposals and fallbacks are both
    baselines. The one exception is README.md's Greek iota subscript.
12. No accepted roster has a comma in a name, a proposal or a fallback. Nor has it a control character,
    a direction mark or one of README.md's six blanks there.
13. With `--without`, the trace and the report are those of a roster that never mentioned the servers
    that are left out, but for the `Left out:` line. So they have no say in the choice, no message goes to
    them or comes from them, and rules 1 to 9 are about the servers that remain.
14. Leaving servers out never empties a contact list, and never turns a server that knew another into one
    that knows nobody else.

## Other rules

### Reading a roster
- A roster is rejected if it's empty, isn't UTF-8 or lists a server twice.
- A line ends at LF or CR LF. Any other line break in the middle of a line, such as a CR by itself, is
  rejected, even in a comment.
- A server or a proposal may be called `knows`, but a fallback can't. Any of them may be called `or`,
  and after `knows` that word is always a contact.
- A server may list itself as a contact, or list a contact twice, and neither changes the choice.
- A contact with a comma is reported as having no line.
- A roster gets one complaint. A bad or repeated line comes first, then a name's second spelling, then
  a baseline's, in reading order, and then a contact that has no line. Within a line, an odd line break
  comes first, then a character that can't be printed, a wrong shape, a comma, and last a repeated name.

### Leaving servers out
- `--without` takes the next argument as one name, even if it starts with a dash or has a comma.
- `--without` is checked before the cores. The first name that has no line comes first, then leaving no
  servers, and then the first server in the roster that's left knowing nobody else.

### A run
- The command rejects separate cores before any server starts. The servers couldn't: no member of one
  core ever hears of the other.
- The time to the next crash, and the time that a server stays down, are each from 1 ms to four times
  `--max-delay`. A crash that picks a server that's already down is put off by another such time.
- A run goes on until every restart has happened and every server is back, even if everyone has already
  decided.

### The trace and the report
- The trace gives a vote's fallbacks as they're written, even one that repeats another or the proposal.
  Such a fallback is also enough to add the report's two lines on who can run what.
- A member cites just the votes that made its majority, so a unanimous core of five reports "3 of 5".
- The report gives the time when a server decided, and the discoveries that it made after its last
  restart.
- On a full disk, a trace runs to its end before the command exits with 3, and `--help` exits with 101.
