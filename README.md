# Consensus Among Strangers

This program simulates community servers that have no membership list, yet have to choose one
compatibility baseline. Each server starts with a few contacts, asks them for theirs, and works out
whether it's in the *core*: the group whose members all reach each other, and whose contacts never lead
outside it. The core votes, and the rest hear the result. Meanwhile the simulator delays messages and
restarts servers.

## An example
A *roster* says what each server proposes, and whom it knows. This is examples/modders.txt:

    # The core. Each of these leads to all the others, and to nobody else.
    alder    proposes forge-47   knows birch
    birch    proposes fabric-15  knows cedar dogwood
    cedar    proposes forge-47   knows alder
    dogwood  proposes quilt-23   knows elm
    elm      proposes forge-47   knows cedar

    # These know each other, but nobody in the core knows them.
    fern     proposes fabric-15  knows gorse
    gorse    proposes fabric-15  knows fern elm
    heather  proposes fabric-15  knows fern

Build the program, and run it on that roster:

    stet build
    tmp/main examples/modders.txt

It prints a paragraph for each server, and then the result:

    alder is in the core
      found birch, cedar, dogwood, elm
      chose forge-47 at 1330 ms, on 3 of 5 votes in the first round
      restarted 1 time

    birch is in the core
      found alder, cedar, dogwood, elm
      chose forge-47 at 1278 ms, on 3 of 5 votes in the first round

    cedar is in the core
      found alder, birch, dogwood, elm
      chose forge-47 at 1305 ms, on 3 of 5 votes in the first round

    dogwood is in the core
      found alder, birch, cedar, elm
      chose forge-47 at 1363 ms, on 3 of 5 votes in the first round

    elm is in the core
      found alder, birch, cedar, dogwood
      chose forge-47 at 1166 ms, on 3 of 5 votes in the first round
      restarted 1 time

    fern is outside the core: it reaches alder, which can't reach it
      found alder, birch, cedar, dogwood, elm, gorse
      chose forge-47 at 1518 ms, as told by gorse

    gorse is outside the core: it reaches alder, which can't reach it
      found alder, birch, cedar, dogwood, elm, fern
      chose forge-47 at 1326 ms, as told by elm
      restarted 1 time

    heather is outside the core: it reaches alder, which can't reach it
      found alder, birch, cedar, dogwood, elm, fern, gorse
      chose forge-47 at 1767 ms, as told by fern

    Messages: 219 sent, 20 lost to a server that was down
    Core: alder, birch, cedar, dogwood, elm
    Proposals in the core: forge-47 (3), fabric-15 (1), quilt-23 (1)
    Choice: forge-47

Half of the servers proposed fabric-15, but only the core votes, and three of its five members proposed
forge-47. The times are simulated, so you'll get the same ones.

## Running it
The command is `tmp/main [OPTIONS] [FILE]`. It reads the roster from the file, or else from standard
input.

| Option | Meaning | Default |
|-|-|-|
| `--seed N` | Decides every delay and restart, so the same seed repeats a run | 1 |
| `--max-delay MS` | Each message takes from 1 ms to this long, which can be up to a day | 100 |
| `--restarts N` | How many times a random server goes down and comes back | 3 |
| `--trace` | Also prints each message as it arrives, and each restart | off |
| `--without NAME` | Leaves this server out of the run, and may be given several times | none |

Restarts come one after another from the start. So in a long run the default three are over before the
vote, and it takes a larger `--restarts` to reach it. On a ring of 20, three restarts reached the vote
in none of 100 seeds, and twenty did in all 100.

These examples show a runoff with its trace, fallbacks, and leaving a server out:

    tmp/main examples/split-vote.txt --seed 7 --restarts 10 --trace
    tmp/main examples/fallbacks.txt
    tmp/main examples/modders.txt --without dogwood

A roster with separate cores is rejected, since each would make its own choice. For
examples/two-cores.txt, the program prints:

    strangers: the contact lists produce 2 separate cores: {alder, birch} and {cedar, dogwood}

The program exits with 0 after a choice, 1 for separate cores, 2 for a wrong option or roster, and 3 if
the report or the trace couldn't be written. A closed pipe ends it quietly, with 141.

## Writing a roster
A roster has a line for each server, and every contact needs a line of its own. A line has this form:

    NAME proposes BASELINE [or BASELINE]... [knows NAME...]

Names and baselines are single words, and any of Unicode's spaces separates words. Spell each word one
way, since a roster that proposes both `forge` and `Forge` is refused. [Spelling](#spelling) has the
details.

A word that starts with `#` always begins a comment, so `knows b #c` knows only `b`.

The baselines after `or` are the server's *fallbacks*. A server *can run* just its proposal and its
fallbacks. Their order means nothing, and a repeat counts once.

A server that knows nobody leaves out `knows`, since a contact list with no names in it is refused. Such
a server is a core by itself.

    alder proposes forge-47 knows birch cedar
    birch proposes fabric-15 or forge-47 knows alder
    cedar proposes forge-47   # knows nobody, so it's the whole core

So take care that a line doesn't lose its whole contact list, which happens if a file is cut short
before `knows`, or if you type `#knows b`. That server then knows nobody, so it can become the core, and
choose for everyone.

## How fallbacks change the choice
A proposal from more than half of the core always wins. Otherwise there's a *runoff*, which goes to the
baseline that the most members can run, among those that a member proposed. A tie goes to the one that
more members proposed, and then to the first in byte order, so `1.10` beats `1.9`. This is
examples/fallbacks.txt:

    alder    proposes forge-47   or neo-21               knows birch
    birch    proposes forge-47   or quilt-23  or neo-21  knows cedar
    cedar    proposes quilt-23   or neo-21               knows dogwood
    dogwood  proposes fabric-15  or neo-21  or quilt-23  knows elm
    elm      proposes paper-1    or quilt-23  or neo-21  knows alder
    fern     proposes neo-21     or forge-47             knows elm

Without its fallbacks it would choose forge-47, which only two of the five members can run. With them,
the report ends like this:

    Proposals in the core: forge-47 (2), fabric-15 (1), paper-1 (1), quilt-23 (1)
    Can run in the core: neo-21 (5, not proposed), quilt-23 (4), forge-47 (2), fabric-15 (1), paper-1 (1)
    Can't run the choice: alder, fern
    Choice: quilt-23

The middle two lines appear if any server has a fallback. The first counts the members that can run each
baseline. All five can run neo-21, but only fern proposed it, and fern is outside the core, so that's
just a hint for next time. The second lists every server that can't run the choice, in the core or not,
or else says `no server`. Those servers still choose it.

## Leaving out a server that has closed
With `--without NAME`, that server takes no part, and the others drop it from their contact lists. The
core is found among those that remain, so it may move, or split into separate cores. The trace and the
report are those of a roster that never mentioned the server, but for one line, which names those left
out in the roster's order. For examples/modders.txt with `--without heather --without dogwood`, the
report ends like this:

    Left out: dogwood, heather
    Core: alder, birch, cedar
    Proposals in the core: forge-47 (2), fabric-15 (1)
    Choice: forge-47

The whole roster is read first, so a mistake is refused even on the line of a server that's left out.
Then each NAME has to be spelled just as its server is, and some server has to remain.

A server that remains also has to keep a contact other than itself, if its line names one. Otherwise it
would be a core by itself, and might choose for everyone. There's no exception, even if it would be the
only server left. In that roster alder knows only birch, so `--without birch` is refused, with exit code 2:

    strangers: --without leaves alder with no contacts

Leave that server out too, or edit its line: give it another contact, or take out its `knows` if it
really knows nobody.

## What each server does
1. **Discover** (src/discovery.stet). It asks everyone it hears of for their contacts. When all have
   answered, it's in the core if they can all reach it.
2. **Vote** (src/election.stet). A member votes for its own proposal, and sends its fallbacks with that
   vote. It collects the others' votes, and decides once more than half of the core backs one baseline.
   If all have voted and none has a majority, they all back the proposal that the most can run in a
   runoff (src/runoff.stet).
3. **Hear the choice** (src/node.stet). A server outside the core asks its contacts what was chosen.

It repeats each question until it's answered. While it's down, messages to it are lost, and it comes
back with only its own line of the roster and its decision.

## What's proved
These hold for every roster, and for any delays and restarts.

**Reading the roster.** If it's read without a complaint, there's one server for each line that isn't
blank or a comment, with just the name, the proposal, the fallbacks and the contacts written there. A
server knows nobody only if its line has no contact list. No two servers have the same name, no name or
baseline has a comma, and no two names, or two baselines, differ only by case, or only by their kind of
dash. No name starts with `#`, even after invisible characters, so those can't make a server of a line
that's commented out. The proof takes lines, words, case and dash punctuation as the library defines
them, and "invisible" to mean what Unicode calls "default ignorable".

**Leaving servers out.** No server that `--without` names is in the roster that's simulated, and every
message is between two servers of that roster. The others keep their order, their proposals, their
fallbacks and just the contacts that remain. Leaving servers out is refused exactly when a name has no
line, no server would remain, or one that remains knew another server and would know nobody else. So a
server that knew another still does, whether or not it also lists itself.

What follows is about the servers that remain.

**Separate cores.** Every roster has at least one core. It's accepted if it has just one, and rejected
if it has several, and that check always ends. The rejection names every member of every core.

**Discovery.**
- A server says that it's in the core only if everyone it can reach can also reach it. If it says
  that it's outside, it does reach the server that it names, and that one can't reach it.
- A server asks nobody that it can't reach.
- At the end, each server has found exactly the servers that it can reach.

**The choice.**
- Every server that decides chooses the same baseline, which a member of the core proposed. If more
  than half of the core proposed one, it's that one, whatever the fallbacks.
- There's a runoff only if no baseline has such a majority. Then no baseline that a member proposed can
  be run by more members than the choice, counting each member once, and ties are broken as above.
- A server that decides on a count of votes is in the core, has the core's size right, and has
  counted more than half of it. In the first round it counts no more votes than members proposed that
  baseline.
- A server counts another's vote and fallbacks only when a message from that server brings them.

**Who can't run the choice.** The list of who can't run a baseline names just the servers that have it
neither as a proposal nor as a fallback, in the roster's order. That the report gives this list for the
chosen baseline is only tested.

**Restarts.**
- No rule of a server and no step of the simulator, not even a crash, takes back or changes a
  decision, or the time that was noted for it.
- From when a server goes down until it comes back, it holds no discoveries, no votes and no other
  server's fallbacks, and it sends nothing. What it sent earlier can still arrive, and show in the trace.

**Keeping at it.** Until a server knows where it stands and has decided, it asks something whenever
it's prompted to. It answers any question that it's handed, if it knows the answer. A round of votes
can't be completed without a winner or a runoff.

The proofs don't cover printing, and those about a run stop before its findings are put into words.

## What's only tested
- A run ends, with every server decided. It's proved that servers keep asking, but
  not that the answers get them there. The tests compare generated rosters with a slow model, which
  doesn't use the parser, while messages are reordered, lost and duplicated and servers restart.
- A well-formed roster is read without a complaint, and a bad one gets the right complaint.
- A roster means what it looks like. Any kind of space separates words, and an odd line break hides no
  server. Two spellings that differ by invisible characters or how an accent was typed are refused, as
  is any mix of those, case and dashes.
- Direction marks and the six blanks are refused outside a comment, and so is a baseline that starts
  with invisible characters and then `#`.
- A run with `--without` prints just what a roster that never mentioned those servers would, plus the
  `Left out:` line, and a refusal gets the right complaint.
- Fallbacks change no time and no count of messages.
- Going from 125 servers to 250 multiplies the messages by at most eight, in five shapes of core. The
  counts of messages for 250 and 500 in the table below are tested too, but its other figures were
  measured by hand.
- The network delivers just the messages that were sent, once each. It's proved that any contact list,
  vote or choice that it delivers is correct.
- The report and the trace have the right words and numbers. Every line of the report is compared with
  the model.
- The command passes on its input and options, prints the results, and exits with the right code.
- The simulator keeps delays in range, and restarts servers as asked. It records the right counts of
  messages and restarts, when each server decided, and who told it the choice.

## What's checked as it runs
If a bug ended a run before every server had settled, or put an index or a sum out of range, the
program would stop with an error and print no report.

## How long it takes
The work can grow with the cube of the roster's size, even with just a few contacts each. Twice the
servers can then send nearly eight times the messages, and take more than ten times as long.

Every server collects the contact list of everyone that it can reach, in the core or not. That alone takes
the square of the size, times the length of a list, and a ring stays near it. But a member that
finishes long before the others asks them all for their votes, again and again, until they finish too.

These cores were measured with the default options. The servers are numbered from 0, and propose three
baselines in turn. In the *ring*, each knows the next. In the *tree*, server i knows i − 1, 2i + 1 and
2i + 2, where they exist. The times and the memory are from one machine.

| Shape | Servers | Messages | Time | Memory |
|-|-:|-:|-:|-:|
| ring | 250 | 665,355 | 0.3 s | 16 MB |
| ring | 500 | 2,772,704 | 2 s | 57 MB |
| ring | 1,000 | 12,683,865 | 15 s | 270 MB |
| ring | 2,000 | 54,042,055 | 74 s | 840 MB |
| tree | 250 | 1,794,334 | 0.6 s | 16 MB |
| tree | 500 | 12,368,791 | 7 s | 71 MB |
| tree | 1,000 | 89,206,008 | 78 s | 220 MB |
| tree | 2,000 | 678,756,234 | 14 minutes | 880 MB |

A core where the founder knows everyone, and each newcomer knows only the one before, is as slow as the
tree. Without `--trace`, nothing is printed until the end.

Other cores with a few contacts each have taken 350 MB for 1,000, and 1.2 GB for 2,000. A core of 400 who
all know each other takes 560 MB. Rejecting a roster of 8,000 can take half a minute. Each member also
collects all the others' fallbacks. In a core of 1,000, two each add about 90 MB, and twenty each add
about 850 MB.

## Spelling
A second spelling could split a vote, or give a server two. So a roster is refused if two names, or two
baselines, differ only by case, by their kind of dash, by invisible characters or by how an accent was
typed, even outside the core. Fallbacks count as baselines here. A word may have any of those if it's
always spelled the same, and it's printed as written. A contact has to be spelled just as its server is,
and names are never compared with baselines.

- **Case** is Unicode's, letter for letter: `É` matches `é`, but `ß` doesn't match `ss`, and `é` doesn't
  match `e`.
- **Dashes** all count as the hyphen, one for one. They are the minus sign (U+2212) and all of Unicode's
  dash punctuation. So `forge–47`, with an en dash, is a second spelling of `forge-47`, but `forge--47`
  and `forge47` aren't.
- **Invisible characters** are just those that Unicode calls "default ignorable". Byte-order marks at the
  very start of any line are ignored, so files can be joined. After a space, one is an invisible
  character like any other.
- **The Greek iota subscript** is an exception, since Unicode makes it both an accent and a case of `ι`.
  So `ᾳ` and `αι` are refused together, as are `ᾴ` and `άι`. But `ᾴ` and `αί` are accepted as two words,
  though a chain of retypings and changes of case leads from one to the other.

Some words are refused even if they're always spelled the same.

- **A comma** is refused in a name or a baseline, since `quilt-23,` would be another baseline than
  `quilt-23`.
- **Control characters, direction marks and six blanks** are refused in any word outside a comment, with
  `there's a character that can't be printed`. The blanks are the braille blank (U+2800), U+FFF9 to
  U+FFFC, and U+1D159. A word that's pasted from a right-to-left page may have a direction mark, such as
  U+200E, and need retyping.
- **A word that starts with invisible characters and then `#`** gets the same complaint, since it only
  looks like a comment.

**Other look-alikes can split a vote, with no complaint.** Turkish dotted and dotless capitals don't match
their small letters, so `İzmir` and `izmir` are two baselines, as are `IŞIK` and `ışık`. Another script's
comma, as in `forge，`, isn't refused, and makes another baseline. So does a Cyrillic `о` in `forge`, or
any other look-alike that isn't named above.

## Working on the code
`stet prove --thorough` proves the claims, and `stet test --thorough --scripts` runs the tests. NOTES.md
has the rules that must always hold.

| Files in src/ | What they do |
|-|-|
| main, report | They read the options, and put a run into words. |
| roster, offer | They hold the servers, and what each can run. |
| parser, lexer, spelling, mistake | They read a roster, or complain about it. |
| without | It leaves servers out. |
| reach, community | They define a core, and reject separate ones. |
| node, discovery, election, poll, runoff, message | They are the rules that each server follows. |
| simulation, network | They delay messages and restart servers. |

A file's tests are beside it, with the runs of the whole command that are about its topic.
src/fallbacks.tests has the runs with fallbacks, and src/model.tests has the slow model. The scripts in
test/ run the built program, and test/growth.sh checks it against "How long it takes".
