# Notes

## Open questions
- **Is the Greek iota subscript an accent or a letter?** Unicode makes it both: it can be typed as an
  accent, and its capital is `Ι`. So `ᾳ` and `αι` are refused together, as are `ᾴ` and `άι`. But `ᾴ`
  and `αί` are accepted, though a chain of retypings and changes of case leads from one to the other.
  Refusing every such chain would make one word of `άι` and `αί`, which accent different letters.

## What must always hold
1. A server claims to be in the core only when everyone it can reach can also reach it, and says
   that it's outside only when someone can't.
2. Contact lists that produce separate cores are rejected with every core named, and lists that
   produce one core are accepted.
3. Every server that decides chooses the same baseline, and a member of the core proposed it.
4. A baseline that more than half of the core proposed wins. Servers outside the core have no say.
5. A server never takes back or changes its decision, even across a restart.
6. Once the restarts stop, every server finds out where it stands, and decides.
7. The roster is read just as it's written, with every contact of every server.
8. A server that's down has forgotten its discoveries and votes, and hears and sends nothing.
9. The votes that a server cites are a true count, out of the whole core. There's a runoff only if no
   baseline has a majority.
10. No accepted roster has two baselines, or two names, that differ only by case, invisible characters
    or how an accent was typed, in any mix.
11. A server whose line has a contact list is never taken to know nobody.

## Other rules
- Among baselines with equally many votes, the runoff goes to the first in byte order, so `1.10` beats
  `1.9`.
- Every stopped server comes back, and finds the core again from its own contacts.
- The command rejects separate cores before any server starts. The servers couldn't: no member of one
  core ever hears of the other.
- A server that knows nobody is a core by itself.
- A server or a baseline may be called `knows`.
- A server may list itself as a contact, or list a contact twice, and neither changes the choice.
- A roster is rejected if it's empty, isn't UTF-8, lists a server twice, or has a control character in
  a word.
- A roster gets one complaint. A bad or repeated line comes first, then a name's second spelling, then
  a baseline's, and then a contact that has no line.
- Any of Unicode's spaces separates words, including a no-break space.
- A line of the roster ends at LF or CR LF. Any other line break in the middle of a line, such as a CR
  by itself, is rejected, even in a comment.
- A member decides on the vote that makes a majority, so a unanimous core of five reports "3 of 5".
- The time to the next crash, and the time that a server stays down, are each from 1 ms to four times
  `--max-delay`. A crash that picks a server that's already down is put off by another such time.
- A run goes on until every restart has happened, even if everyone has already decided.
- The report gives the time when a server decided, and the discoveries that it made after its last
  restart.
- Rosters of thousands needn't be faster than README.md says.
- On a full disk, a trace runs to its end before the command exits with 3, and `--help` exits with 101.
