# Reviews

## 2027-01-08, after `--without`

Two small bugs, both in reading invisible characters. None was found in discovery, the vote, restarts
or `--without`.

### Bugs
1. **Some invisible characters still split a majority, with no complaint.** Here b's `forge` ends in
   U+2800, the braille blank, which people paste into chat as an invisible character:

       printf 'a proposes forge knows b\nb proposes forge\342\240\200 knows c\nc proposes fabric knows a\n' | tmp/main

   It should be refused with exit code 2, as it is with a zero-width space. README.md and rule 10 of
   NOTES.md refuse baselines that differ only by invisible characters, and their one exception is the
   iota subscript. It exits with 0, and forge loses though two of the three proposed it:

       Proposals in the core: fabric (1), forge (1), forge⠀ (1)
       Choice: fabric

   U+FFF9 to U+FFFB (annotation marks) and U+1D159 (the null notehead) are accepted too. So are two
   names that differ by U+2800, and each gets a vote.

2. **Joining two files can bring back a server that was commented out.** The second file starts with a
   byte-order mark and then a comment, and is read correctly by itself:

       printf 'a proposes x knows c\n' > one
       printf '\357\273\277#b proposes y\nc proposes x\n' > two
       cat one two | tmp/main

   It should choose x, with c as the core, or else complain about line 2. That line shows as a comment,
   and README.md says that a roster means what it looks like. It's read as a server, and the roster is
   rejected with exit code 1: `the contact lists produce 2 separate cores: {#b} and {c}`, with the mark
   before the `#`. If that line ends in `knows a`, `#b` takes part and gets a paragraph. It stays outside
   the core, so the choice doesn't change.

### For the owner to decide
README.md or NOTES.md allows each of these, but each could hurt a user.

- **A server that lists itself gets past the refusal in `--without`, and can choose for everyone.**

      a proposes x knows a z
      b proposes y knows c a
      c proposes y knows b
      z proposes y knows b

  This chooses y. With `--without z` it gives `Core: a` and `Choice: x`, with no warning, though two of
  the three that remain proposed y. If a's line ends in just `knows z`, the run is refused to prevent
  that very result. NOTES.md gives this case, but also says that listing oneself doesn't change the choice.
- **`--without` refuses runs that the ticket asks for** (the open question in NOTES.md). In
  examples/modders.txt, five of the eight servers can't be left out alone, and the ticket's own pair,
  birch and fern, is refused. So is leaving out one of two servers that know each other, where there's
  nobody else for the other to choose for. This and the case above should be settled together.
- **A line that loses its whole contact list can take over.** A file that's cut short at
  `a proposes x knows b`, `b proposes x knows c`, `c proposes fabr` gives `Core: c` and `Choice: fabr`.
  Typing `#knows b` also leaves a server knowing nobody. Both are well-formed rosters.
- **Look-alikes that can be seen split a vote.** README.md warns of other alphabets. A word processor's
  non-breaking hyphen (U+2011) in `forge-47` does it too: with two for forge-47 and one for fabric,
  fabric wins. A full-width comma, as in `x， or y`, also makes another baseline.

### What was tried
- 8,000 random rosters of up to ten servers, against a separate model, with ties, fallbacks, repeated
  contacts, servers that list themselves, names such as `knows` and `--trace`, up to 100 restarts, and
  delays of 1 ms to a day. The cores, discoveries, choices, refusals and counts of restarts and lost
  messages all agreed. Each run with `--without` printed the edited roster's trace and report, plus its line.
- `--without` with a name that's missing, empty, repeated, in the wrong case, not UTF-8 or like an option.
- Control, format and space characters in a baseline, CR LF, a roster given twice, a link, a folder, the
  program's own output as input, a full disk and a closed pipe.
- Cores of 1,000 as a ring, a hub and a sparse graph (13 to 21 s, at most 351 MB), 400 who all know each
  other (6 s, 562 MB), 30,000 left out of 200,000 (1.4 s), and 20,000 restarts. They fit README.md's figures.

## 2027-01-08, a second look

One new bug, in how long some rosters take. No new wrong choice, lost data or panic was found. The code
hasn't changed since the review above, so its two bugs and four questions are still open.

### Bug
1. **A core with a few contacts each can take five times as long as README.md says, and its work grows
   with the cube of its size.** Here each server knows the one before it, and up to two later ones:

       awk -v n=2000 'BEGIN { for (i = 0; i < n; i++) {
         printf "s%d proposes mod%d knows", i, i % 3
         if (i > 0) printf " s%d", i - 1
         for (j = 2 * i + 1; j <= 2 * i + 2 && j < n; j++) printf " s%d", j
         print ""
       } }' | tmp/main

   README.md says that with a few contacts each, a core of 1,000 takes about 20 seconds and one of 2,000
   about two minutes, and that the work grows with the square of the size. NOTES.md makes those figures
   the standard. This takes over ten minutes, with the default options, and prints nothing until the
   end. The choice is right, and the memory is within README.md's figures.

   | Servers | This roster | A ring, with the same proposals |
   |-|-|-|
   | 500 | 5 s, 12 million messages | 2 s, 3 million |
   | 1,000 | 53 s, 89 million | 12 s, 13 million |
   | 2,000 | 631 s, 679 million | 60 s, 54 million |

   A roster where the founder knows everyone, and each newcomer knows only the one before, does the same
   (54 s for 1,000). If all propose one baseline, the roster above sends half as many messages.

### For the owner to decide
- **Turkish capitals split a vote, with no complaint.** On a ring of three that proposes `İzmir`, `izmir`
  and `fabric`, fabric wins. `IŞIK` and `ışık` are accepted together too. README.md's "Unicode's, letter
  for letter" allows it, but to a Turkish reader these differ only by case.
- **A direction mark is refused even in a word that's always spelled the same.** README.md says that such
  a word may have invisible characters. But a baseline that ends in U+200E, as text copied from a
  right-to-left page can, gets `line 1: there's a character that can't be printed`. The refusal is safe,
  and NOTES.md's "control character" may be meant to cover it, so perhaps only README.md should change.

### What was tried
- 4,000 random rosters of up to nine servers, with up to 40 restarts and delays of 1 to 100 ms. The 3,149
  that had one core had their traces replayed by a separate script. Every answer had a question, every
  cited vote had arrived since the last restart, and each time of decision and "as told by" fitted the
  trace. Just the messages that reached a downed server were lost. `--trace` never changed the report.
- 3,929 pairs of spellings, from Unicode 14's one-letter cases and its decompositions, except Hangul's.
  All were refused but `I` with `ı`. A word with 400,000 accents, UTF-16 and a DOS end-of-file mark.
- Options that are repeated, misspelled or out of range, two files, `-`, and a file name that isn't UTF-8.
- Closed standard streams, non-blocking pipes, input that comes a byte at a time, a trace that hits a limit
  on file size (exit code 3), and a report appended to its own roster.
- README.md's sample outputs, and its figures for restarts on a ring of 20, which all hold.
- Rejecting a sparse roster of 8,000 (26 s), 10,000 servers outside a core of 100 (2 s), and 20,000
  restarts among 50,000 servers that know only a hub (18 s).
