# Notes

## Open questions about the spec
None.

## Rules that must always hold
1. Nothing I do changes a decade earlier than the one I did it in. An undo changes no decade before
   its job's.
2. Whatever doesn't depend on my change comes out exactly as before.
3. Every fact that's rewritten is in the report, with a true cause that leads back to the one thing
   that I just did or undid. A complaint's cause really brings it about, and a cure's really cures
   it.
4. Rent that's been collected can't be collected again, however I rewrite history, and whoever then
   has the room in that decade. I keep it even if its lodger is written out of history.
5. I get three jobs a turn and can't spend what I don't have. A job that's refused costs nothing.
   An undo counts as a job, and no doing, undoing and redoing gets me a refund or an extra job.
6. While any eviction of a lodger stands, they're out from its decade on, and their granddaughter
   never moves in. It cancels the leases that would let either of them in, and new ones are refused.
7. `people` marks someone as evicted or barred just when a standing eviction keeps them out of some
   decade.
8. After any undo, all six decades are exactly as if the standing jobs were the only ones I'd ever
   done.
9. Every house that I'm given can be won.
10. Each number's house stays the same from one version of the game to the next.
11. `quit`, `end` or `end turn` with a room's name anywhere on the line never ends my turn or my
    game. It's an unknown command, since I may have meant it as notice to a lodger.
12. If I can pay for a job or an undo that wins at once, other than giving a granddaughter a lease,
    `hint` names a step that wins at once.

## Other rules that a player would notice
The game's `rules` command gives the rules of decay, lodgers, habits, the garden, rent and undoing.

Turns and money:
- A room's rent rises by £1 a decade, and a job's price by a third of its price in the 1920s,
  rounded down. Neither depends on who the lodger is.
- The third job ends the turn, and so does the job that wins. Unused jobs aren't carried over.
- Games aren't saved. The same house number and commands always give the same game.

Commands:
- A job needn't name its room, but is refused if it names the wrong one, as in `repair attic floor`.
  Any room will do for the roof, the boiler and the drains, and none for a planting.
- Only `undo` with nothing after it means the latest job. `undo the tree` and `undo attic` are
  mistakes, as `the tree` and `attic` are.

Standing jobs:
- A job that has become pointless takes effect again if it later can. One that's undone and done
  again counts as the latest, in `jobs` and among leases.
- If undoing a job would change no fact, `jobs` says "It makes no difference now." Of an eviction it
  says "It only bars leases now." instead, even if another eviction bars the same leases.

Rooms and leases:
- Each person only ever takes one particular room, and it has to be empty and fit to be leased.
- If several people have a claim to a room, your leases come first, then whoever is staying on, then
  a granddaughter, and then someone who's booked.
- Booked lodgers and granddaughters only come by themselves in their first decade in town. Either
  can be given a lease for any decade that they're in town.
- Someone whom an eviction keeps out isn't "asking" in `look`, and the refusal of their lease names
  the eviction and ends "unless you undo that." For a barred granddaughter, a lease's other refusals
  come first, except for its price.

Reports:
- An unhappy lodger names one complaint, and a fault in their own room comes first.
- If a job takes a lodger from one complaint to another, the report gives the new complaint and its
  cause if the job brought that about, even if the old one is cured too. If its reason was already
  there, the report gives the cure: "Mabel is no longer dripped on, because …. Mood: sick of the
  drains." Noise counts as already there even if the job changes which neighbour makes it.
- When one lodger replaces another, the newcomer's mood comes with the news of their coming. It only
  gets a line of its own for a cause that matters to the newcomer.
- When a lodger comes or goes, the cause is your job, the state of the room, or the earlier stay of
  someone that the line names, or of their grandparent. It's never a third person who'd have been
  next in line. If an eviction costs a granddaughter a room that she'd leased, it's the cause.
- A "Rent book" line names no cause. That's on the line above about the room's lodger or mood.

Hints:
- Unless an undo wins at once, a hint only names one if it sees no win without one, and then it's
  the latest job whose undoing lets it see one. It never looks at two undos together.
- A hint may suggest undoing a granddaughter's lease. If giving her one is the only way to win, it's
  silent.

Views:
- A room's "asking" lines come in the order of `people`.
- `look` shows a tree as young in the decade that it's planted. `house` only lists plants that are
  at their best.
