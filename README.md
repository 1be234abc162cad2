# Lodgers in Six Decades

You own one boarding house in six decades at once, from the 1920s to the 1970s, and have one
toolbox. Each turn you get three repairs, leases, evictions or plantings, in any decades you like.
After each, later history is replayed, and a report says what changed and why. You have seven turns
to leave a happy lodger in all three rooms of every decade.

A job stands until you undo it, which you can do in any turn. An undo is one of the turn's three
jobs, and costs the job's price again. History is then as if you'd never done that job, but nothing
is refunded, and rent stays collected. Your other jobs go on standing, even if they've become
pointless. Of two leases for one room and decade, the one that you gave first wins. You can't undo
an undo, but you can do the job again.

A granddaughter comes by herself if her grandparent was happy here to the end. Whether or not they
were, you can give her an ordinary lease for any decade that she's in town, though `hint` never
suggests it. But while her grandparent's eviction stands, she takes no lease, and any that she
already has is cancelled. `people` then lists her as their "barred heir", unless she's evicted too.

    stet build
    tmp/main       # plays house No. 1
    tmp/main 42    # each number is a different house

Type one command on each line. In house No. 1, `repair boiler 1930` gives:

    You repair the boiler in the 1930s, for £4.
      1930s-70s  The boiler works, because of your repair.
      1930s      Vera is happy, because the boiler works in the 1930s.
      1940s-70s  The parlour walls are dry, because the boiler works in the
                 1930s-60s.
      1960s      Vera's granddaughter Penny moves into the parlour, because Vera is
                 happy in the 1930s. Mood: short of birds to watch.
      Rent book  Now due: 1930s parlour £4.

| Command | What it does |
|-|-|
| `repair roof 1930` | or the boiler, drains, ceiling, walls or floor |
| `plant apple 1940` | or roses, or a poplar |
| `lease oskar 1930`, `evict vera 1930` | lets a room, or empties it |
| `undo plant apple 1940`, `undo` | undoes that job, or the latest that still stands |
| `imagine plant poplar 1920`, `imagine undo` | shows what any job or undo would rewrite, for free |
| `jobs` | lists the jobs that stand, with their prices, and says which make no difference now, or only bar leases |
| `house`, `look 1930`, `people`, `book` | shows the house, a decade, the lodgers or the rent book |
| `end` | ends the turn early, and collects the rent |
| `hint` | suggests a next step |
| `rules`, `help`, `quit` | |

If a job that you can pay for would win at once, and isn't a granddaughter's lease, `hint` names
such a job. Failing that, it names an undo that you can pay for and that would win at once. It may
miss a win that takes more than one step.

## What's proved
A *fact* is one thing about one decade: what's planted or growing, whether a part is broken, who has
a room, or their mood.

History:
- Doing or undoing a job never changes a fact in a decade before the job's.
- An undo takes out just its own job, and leaves the others in their order. All six decades are then
  exactly as if the standing jobs were the only ones that you'd ever done.
- A fact only changes if the job bears on it directly, or a fact that it depends on has changed.
- Each report is made from a list of every fact that changed, and no others. Each has a cause, which
  is your job or undo, or an earlier changed fact that it depends on.
- A changed mood is put down to a change of lodger, or else to a fact that really brings the
  complaint about or really cures one. For other facts, picking the right cause is only tested.

Lodgers:
- While an eviction stands, the lodger is out of their room from that decade on, and their
  granddaughter has no room in any decade, even with a lease.
- A lease comes before any other claim to a fit room, if its holder is in town and no eviction
  cancels it. That goes for a granddaughter too. It's proved of the rule that picks the lodger. That
  every lease reaches that rule, and which of two leases wins, is only tested.

Hints:
- If you can do a job now that wins at once, other than a granddaughter's lease, the hint's step is
  such a job. If you can undo one now and win at once, its step is a job or an undo that does.
- No hint's step gives a granddaughter a lease. Nor does any plan behind a hint, or behind the
  dealing of a house.

Money and turns:
- No room's rent is collected twice for one decade, and no receipt is ever lost. Ending a turn
  collects from every happy room that has no receipt, and from no other.
- Your purse is your savings plus the rent collected, less the price of each job and each undo. It's
  never below zero.
- A report's "Rent book" lines are made from exact lists of the rents that are now due, that are no
  longer due, and that would now be due if they hadn't been collected before.
- You never get more than three jobs a turn, counting undos.
- Only ending a turn, or a job or an undo that isn't refused, changes the game.
- A line with a room's name in it is never read as `end` or `quit`. It only ends your turn or your
  game if it's read as a job or an undo.
- A job stands until you give a command that's read as undoing it.
- The game counts as won just when every room is happy in every decade. That it stops then, or after
  the seventh turn, is only tested.

The proofs stop before anything is put into words, and don't rule out a crash. They take as given
the prices, the rents, which facts a job bears on, and the rules in src/rules.stet, which say what
each fact depends on and what each lodger complains of. The proofs about money, and about an evicted
lodger's granddaughter, don't cover what `imagine` shows.

## What's only tested or checked
The random games here mix undos in with their jobs.

- That the rules tell the right story, and so that a granddaughter does come when she should.
  They're compared with a plain model in random games, which includes that the first of two leases
  wins.
- That a job can't be done again while it stands, so that one undo is always rid of it.
- That a number's house hasn't changed, for the first hundred numbers.
- What `jobs` lists, and which step a hint names if none wins at once, or several do.
- That `people` marks just those whom an eviction keeps out, that a job that "makes no difference"
  bars no lease, and that undoing a lodger's evictions lifts a refusal that blames them. Each is
  tried in random games.
- That the printed report is true. In random games, its lines are read back and compared with the
  facts before and after each job, whether it's done or imagined. Every change has to be told, and
  nothing else, and each cause has to bring its news about by a plain account of the rules. That a
  lodger's coming or going isn't put down to a third person is only tested in this way.
- That the printed report words a cure as a cure, and a complaint as a complaint. In random games,
  each line about a mood is compared with a plain account of what stood in the lodger's way.
- The printed "Rent book" lines, prices, rent rounds and status line, and that the third job ends
  the turn. In random games, they're compared with accounts that the test keeps for itself.
- That `look` and `house` show an earlier decade just as before a job, and that `look` shows a
  decade's lodgers, damage and garden as they are. Both are tried in random games.
- Which jobs are refused, the reading of commands, that the job that's done or undone is the one
  that you typed, and all else that's printed.
- That a house can be won is checked each time one is dealt, by playing it to a win in five turns.
  It's proved that you get the house that passed, but only tested that the search for one ends.
  Unless one step wins, a hint comes from the same planner, which can miss a longer win.
