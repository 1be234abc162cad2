# Notes

## Open questions about the spec
None.

## Rules that must always hold
1. Nothing I do changes a decade earlier than the one I did it in. An undo changes no decade before
   its job's.
2. Whatever doesn't depend on my change comes out exactly as before.
3. Every fact that's rewritten is in the report, with a true cause that leads back to what I did or
   undid.
4. Rent that's been collected can't be collected again, however I rewrite history.
5. I get three jobs a turn and can't spend what I don't have. A job that's refused costs nothing.
   An undo counts as a job, and no doing, undoing and redoing gets me a refund or an extra job.
6. While my eviction of a lodger stands, their granddaughter never moves in, even with a lease.
7. Every house that I'm given can be won.
8. When the report gives a cause for a lodger's complaint, that cause really brings the complaint
   about. When it gives one for a cure, that cause really cures it.
9. After any undo, all six decades are exactly as if the standing jobs were the only ones I'd ever
   done.
10. Each number's house stays the same from one version of the game to the next.
11. `end` or `quit` with a room's name never ends my turn or my game.
12. If I can pay for a job or an undo that wins at once, other than giving a granddaughter a lease,
    `hint` names a step that wins at once.
13. `people` marks someone as evicted or barred just when a standing eviction keeps them out of some
    decade.

## Other rules that a player would notice
- The game's `rules` command gives the rules of decay, lodgers, habits, the garden, rent and
  undoing.
- You start with £10. A room's rent rises by £1 a decade, and a job's price by a third of its price
  in the 1920s, rounded down. Neither depends on who the lodger is.
- Collected rent is kept even if its lodger is written out of history, and that room can never be
  charged for that decade again, whoever lives in it.
- History is replayed after each job or undo, so every line of a report traces back to exactly one.
- A "Rent book" line names no cause. That's on the line above about the room's lodger or mood.
- You lose if the turns run out before every room is happy.
- The third job ends the turn, and so does the job that wins. Unused jobs aren't carried over.
- A job stands until it's undone, even if it has become pointless, and takes effect again if it
  later can. One that's undone and done again counts as the latest, in `jobs` and among leases.
- If undoing a job would change no fact, `jobs` says "It makes no difference now." Of an eviction it
  says "It only bars leases now." instead, even if another eviction bars the same leases.
- Undoing one of a lodger's two evictions leaves the other standing.
- Only `undo` with nothing after it means the latest job. `undo the tree` and `undo attic` are
  mistakes, as `the tree` and `attic` are.
- `quit`, `end` and `end turn` are unknown commands if a room's name is anywhere on the line, since
  they may be meant as notice to a lodger.
- Unless an undo wins at once, a hint only names one if it sees no win without one, and then it's
  the latest job whose undoing lets it see one. It never looks at two undos together.
- A hint never suggests giving a granddaughter a lease, even if that's the only way to win. It may
  suggest undoing one.
- A job needn't name its room, but is refused if it names the wrong one, as in `repair attic floor`.
  Any room will do for the roof, the boiler and the drains, and none for a planting.
- Each person only ever takes one particular room, and it has to be empty and fit to be leased.
- If several people have a claim to a room, your leases come first, in the order that you gave
  them, then whoever is staying on, then a granddaughter, and then someone who's booked.
- Booked lodgers and granddaughters only come by themselves in their first decade in town. Either
  can be given a lease for any decade that they're in town.
- An eviction also cancels that lodger's later leases, and their granddaughter's, for as long as it
  stands. If that costs her a room that she'd leased, the report's cause is your eviction.
- While it stands, she isn't "asking" in `look`, and a new lease is refused: "You evicted Vera, whose
  granddaughter Penny won't live here unless you undo that." A lease's usual refusals come first,
  except for its price. The evicted lodger's own refusal also ends "unless you undo that."
- A room's "asking" lines come in the order of `people`.
- An unhappy lodger names one complaint, and a fault in their own room comes first.
- If a job takes a lodger from one complaint to another whose reason was already there, the report
  gives the cure: "Mabel is no longer dripped on, because …. Mood: sick of the drains." Noise counts
  as already there even if the job changes which neighbour makes it.
- If the job brings the new complaint about, the report gives that complaint and its cause, even if
  the old one is cured too.
- When one lodger replaces another, the newcomer's mood comes with the news of their coming. It only
  gets a line of its own for a cause that matters to the newcomer.
- When a lodger comes or goes, the cause is your job, the state of the room, or the earlier stay of
  someone that the line names, or of their grandparent. It's never a third person who'd have been
  next in line.
- `look` shows a tree as young in the decade that it's planted. `house` only lists plants that are
  at their best.
- Games aren't saved. The same house number and commands always give the same game.
