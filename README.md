# Lodgers in Six Decades

This is a puzzle game for the terminal. You own one boarding house in six decades at once, from the
1920s to the 1970s, and have one toolbox. Whenever you do a job in one decade, the later ones are
replayed, and a report says what changed and why. You win by leaving a happy lodger in all three
rooms of every decade, and you lose if your seven turns run out first.

## Starting a game
Build the game and run it from this folder, and then type one command on each line.

    stet build
    tmp/main

That plays house No. 1. Each number is a different house, so `tmp/main 42` is another puzzle.

This example starts a game and does one job:

    echo 'repair boiler 1930' | tmp/main

It prints the house as you find it, and then all that the repair has changed:

    LODGERS IN SIX DECADES

    You have inherited No. 1, Lantern Street, six times over: its doors open onto
    every decade from the 1920s to the 1970s. You have one toolbox, 3 jobs a turn
    and 7 turns before the doors close. Leave a happy lodger in every room of every
    decade.

           Attic      Parlour  Cellar   Broken              Garden
    1920s  :) Walter  :) Vera  :) Saul
    1930s  :( Walter  :( Vera  empty    roof boiler drains
    1940s  ruined     ruined   ruined   roof boiler drains
    1950s  ruined     ruined   ruined   roof boiler drains
    1960s  ruined     ruined   ruined   roof boiler drains
    1970s  ruined     ruined   ruined   roof boiler drains

    Start with look 1920 and people. Type help for the commands, and rules for how
    it all works.

    Turn 1 of 7 | 3 jobs left | £10, and £6 due | 3 of 18 happy

    You repair the boiler in the 1930s, for £4.
      1930s-70s  The boiler works, because of your repair.
      1930s      Vera is happy, because the boiler works in the 1930s.
      1940s-70s  The parlour walls are dry, because the boiler works in the
                 1930s-60s.
      1960s      Vera's granddaughter Penny moves into the parlour, because Vera is
                 happy in the 1930s. Mood: short of birds to watch.
      Rent book  Now due: 1930s parlour £4.

    Turn 1 of 7 | 2 jobs left | £6, and £10 due | 4 of 18 happy

## How to play
A *job* is a repair, a planting, a lease or an eviction. You get three jobs a turn, in any decades
that you like, and each costs money. You start with £10, and happy lodgers pay their rent when a
turn ends. Each room only ever pays once for each decade.

A lodger is happy when two things are true:
- **The house works for their room.** The attic needs the roof, the parlour needs the boiler and the
  cellar needs the drains. If you leave one of those broken, its room is ruined by the next decade,
  and nobody can live there until you repair the ceiling, the walls or the floor.
- **They have the one thing that they want.** That may be a dry bed, warmth, good drains, roses,
  apples, a poplar or no poplar. It may also be quiet, which a noisy lodger just above or below them
  spoils.

Begin with `look 1920` and `people`, which say who is in town and what they want. Some lodgers come
by themselves, and the rest need a lease. `rules` tells you how one decade leads to the next.

| Command | What it does |
|-|-|
| `repair roof 1930` | Repairs the roof. You can also repair the boiler, drains, ceiling, walls or floor. |
| `plant apple 1940` | Plants an apple tree. You can also plant roses or a poplar. |
| `lease oskar 1930` | Gives someone who is in town the room that they're after. |
| `evict vera 1930` | Turns a lodger out from that decade on. |
| `undo plant apple 1940`, `undo` | Undoes that job, or the latest one that still stands. |
| `imagine plant poplar 1920`, `imagine undo` | Shows what any job or undo would change, for free. |
| `jobs` | Lists the jobs that stand, with their prices. |
| `house`, `look 1930`, `people`, `book` | Shows the house, a decade, the lodgers or the rent book. |
| `end` | Ends the turn early, and collects the rent. |
| `hint` | Suggests a next step. |
| `rules`, `help` | Explains the rules, or lists the commands. |
| `quit` | Leaves the game. |

### Undoing
A job stands until you undo it, which you can do in any turn. An undo is one of the turn's three
jobs, and costs the job's price again. History is then as if you'd never done that job, but nothing
is refunded, and rent stays collected. Your other jobs go on standing, even if they've become
pointless. Of two leases for one room and decade, the one that you gave first wins. You can't undo
an undo, but you can do the job again.

### Granddaughters
Some lodgers have an heir, a granddaughter who is in town thirty years after their last decade. She
comes by herself if her grandparent was happy here to the end, and the room is free. Whether or not
they were happy, you can give her an ordinary lease for any decade that she's in town. But while her
grandparent's eviction stands, she takes no lease, and any that she already has is cancelled.
`people` then lists her as their "barred heir", unless she's evicted too.

### Hints
A hint never suggests giving a granddaughter a lease. If any other job that you can pay for would
win at once, `hint` names such a job. Failing that, it names an undo that you can pay for and that
would win at once. Otherwise it looks further ahead, but **it may miss a win that takes more than
one step.**

## What's proved
`stet prove` shows that these hold in every game. A *fact* is one thing about one decade, such as
whether the roof leaks, who has the attic, or whether that lodger is happy.

**History**
- A job or an undo never changes a decade before the job's.
- A fact only changes if the job bears on it directly, or a fact that it depends on has changed.
- An undo takes out just its own job. History is then as if you'd only ever done the others.
- A report is made from a list of every fact that changed, and no others. The cause of each is your
  job or undo, or another changed fact that it depends on.
- The cause of a changed mood is a change of lodger, or a fact that really brings the complaint
  about or cures one.

**Lodgers**
- While an eviction stands, the lodger is out from its decade on, and their granddaughter never has
  a room.
- The rule that picks a fit room's lodger puts a lease first, if its holder is in town and no
  eviction cancels it. That every lease reaches that rule is only tested.

**Money**
- Ending a turn collects just the unpaid rents of happy rooms. No room pays twice for one decade.
- Your purse is your savings plus your rent, less the price of each job and undo. It never goes
  below zero.
- A report's "Rent book" lines are made from exact lists of the rents that have come due, that are
  no longer due, and that would have come due but were collected before.

**Turns and hints**
- You never get more than three jobs a turn, counting undos.
- Only ending a turn, or a job or an undo that isn't refused, changes the game.
- A job stands until you type a line that's read as undoing it.
- A line that names a room is never read as `end` or `quit`.
- The game counts as won just when every room is happy in every decade.
- The step that a hint chooses never gives a granddaughter a lease. If any other job or undo that
  you can do now would win at once, so does the hint's step.

The proofs stop before anything is put into words, and don't rule out a crash. They take as given
the prices, the rents, which facts a job bears on, and the rules in src/rules.stet, which say how
each fact follows from others. The proofs about money, and about an evicted lodger's granddaughter,
don't cover what `imagine` shows.

## What's only tested
`stet test --scripts` tries these on examples, and many of them in random games too.

- **The rules tell the right story.** They're compared with a plain model of the house, which
  covers when a granddaughter comes and which of two leases wins.
- **The printed report is true.** Tests read its lines back, and check that it tells every change
  and nothing else, each with the right cause.
- **The printed money is right.** Tests compare it with accounts that they keep for themselves.
- **Commands do what they say.** This covers how a line is read, which jobs are refused, when a turn
  or the game ends, which step a hint prefers, and all else that's printed.
- **Each number keeps its house.** A test checks the first hundred numbers.

That a house can be won is checked each time that one is dealt, by playing it to a win in five
turns. It's proved that you get the house that passed, but only tested that the search for one ends.
