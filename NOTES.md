# Notes

## What must always hold
1. A server claims to be in the core only when everyone it can reach can also reach it, and says
   that it's outside only when someone can't.
2. Contact lists that produce separate cores are rejected with every core named, and lists that
   produce one core are accepted.
3. Every server that decides chooses the same baseline, and a member of the core proposed it.
4. A baseline that more than half of the core proposed wins, whatever the fallbacks. Servers outside
   the core have no say, by their proposals or their fallbacks.
5. A server never takes back or changes its decision, even across a restart.
6. Once the restarts stop, every server finds out where it stands, and decides.
7. The roster is read just as it's written, with every fallback and contact of every server.
8. A server that's down has forgotten its discoveries, its votes and the others' fallbacks, and hears
   and sends nothing.
9. The votes that a server cites are a true count, out of the whole core. There's a runoff only if no
   baseline has a majority.
10. No accepted roster has two baselines, or two names, that differ only by case, their kind of dash,
    invisible characters or how an accent was typed, in any mix. Proposals and fallbacks are both
    baselines. The exception is the Greek iota subscript: `ᾴ` and `αί` are accepted together, though a
    chain of such changes links them.
11. A server whose line has a contact list is never taken to know nobody, even with `--without`.
    Leaving servers out never turns one that knew another server into one that knows nobody else.
12. After a runoff, no baseline that a member proposed can be run by more members than the choice,
    counting each member once. A server can run just its proposal and its fallbacks.
13. The report lists a server in the run as unable to run the choice exactly when its line doesn't name
    that baseline as its proposal or a fallback.
14. A server learns another's fallbacks only from its first-round vote. With the same options, a run
    has the same times and counts of messages as it has with its fallbacks removed.
15. No accepted roster has a comma in a name, a proposal or a fallback. Nor has it a control character,
    a direction mark or one of README.md's six blanks there.
16. A server that's left out has no say in the choice, and no message goes to it or comes from it.
17. With `--without`, the trace and the report are those of a roster that never mentioned the servers
    that are left out, but for the `Left out:` line. Rules 1 to 6 are about the servers that remain.
18. No invisible character makes a commented-out line count as a server.

## Other rules
- Among proposals that equally many members can run, the runoff goes to the one that more proposed, and
  then to the first in byte order, so `1.10` beats `1.9`.
- The trace gives a vote's fallbacks as they're written, even one that repeats another or the proposal.
  Such a fallback is also enough to add the report's two lines on who can run what.
- Every stopped server comes back, and finds the core again from its own contacts.
- The command rejects separate cores before any server starts. The servers couldn't: no member of one
  core ever hears of the other.
- A server that knows nobody is a core by itself.
- A server or a proposal may be called `knows`, but a fallback can't. Any of them may be called `or`,
  and after `knows` that word is always a contact.
- A contact with a comma is reported as having no line.
- A server may list itself as a contact, or list a contact twice, and neither changes the choice.
- A roster is rejected if it's empty, isn't UTF-8 or lists a server twice.
- A roster gets one complaint. A bad or repeated line comes first, then a name's second spelling, then
  a baseline's, in reading order, and then a contact that has no line. Within a line, an odd line break comes
  first, then a character that can't be printed, a wrong shape, a comma, and last a repeated name.
- `--without` is checked after the whole roster, and before the cores. The first name that has no line
  comes first, then leaving no servers, and then the first server in the roster that's left knowing
  nobody else.
- `--without` takes the next argument as one name, even if it starts with a dash or has a comma.
- Any of Unicode's spaces separates words, including a no-break space.
- A byte-order mark is ignored only at the very start of a line. After a space it's an invisible
  character like any other.
- A line of the roster ends at LF or CR LF. Any other line break in the middle of a line, such as a CR
  by itself, is rejected, even in a comment.
- A member decides on the vote that makes a majority, so a unanimous core of five reports "3 of 5".
- The time to the next crash, and the time that a server stays down, are each from 1 ms to four times
  `--max-delay`. A crash that picks a server that's already down is put off by another such time.
- A run goes on until every restart has happened, even if everyone has already decided.
- The report gives the time when a server decided, and the discoveries that it made after its last
  restart.
- Rosters of thousands needn't be faster than README.md says.
- On a full disk, a trace runs to its end before the command exits with 3, and `--help` exits with 101.
