# Notes

## Open questions about the spec
1. Should `hint` always find a win when there is one? Today it follows only the likeliest lines, and
   says so when it gives up. In house 209, it's silent after `plant poplar 1920`, though `evict nina
   1920` and then its hints win. A full search would be slower, but could say that a game is lost.
2. Is a "Rent book" line a rewritten fact, which has to name its own cause? Today it names none, and
   the cause is on the line above about that room's lodger or mood. Naming one for each rent would
   repeat those lines.

## Rules that must always hold
1. Nothing I do changes a decade earlier than the one I did it in.
2. Whatever doesn't depend on my change comes out exactly as before.
3. Every fact that's rewritten is in the report, with a cause that leads back to what I did.
4. Rent that's been collected can't be collected again, however I rewrite history.
5. I get three jobs a turn and can't spend what I don't have. A job that's refused costs nothing.
6. If I evict a lodger, their granddaughter never moves in.
7. Every house that I'm given can be won.
8. When the report gives a cause for a lodger's complaint, that cause really brings the complaint
   about. When it gives one for a cure, that cause really cures it.

## Other rules that a player would notice
- The game's `rules` command gives the rules of decay, lodgers, habits, the garden and rent.
- You start with £10. A room's rent rises by £1 a decade, and a job's price by a third of its price
  in the 1920s, rounded down. Neither depends on who the lodger is.
- Collected rent is kept even if its lodger is written out of history, and that room can never be
  charged for that decade again, whoever lives in it.
- History is replayed after each job, so every line of a report traces back to exactly one job.
- You lose if the turns run out before every room is happy.
- The third job ends the turn, and so does the job that wins. Unused jobs aren't carried over.
- A job can't be undone. It stands even if an earlier change makes it pointless.
- A job needn't name its room, but is refused if it names the wrong one, as in `repair attic floor`.
  Any room will do for the roof, the boiler and the drains, and none for a planting.
- Each person only ever takes one particular room, and it has to be empty and fit to be leased.
- If several people have a claim to a room, your lease comes first, then whoever is staying on, then
  a granddaughter, and then someone who's booked.
- Booked lodgers and granddaughters only come in their first decade in town. A booked one who didn't
  can still be given a lease, but a granddaughter can't.
- An eviction also cancels that lodger's later leases.
- An unhappy lodger names one complaint, and a fault in their own room comes first.
- If a job takes a lodger from one complaint to another whose reason was already there, the report
  gives the cure: "Mabel is no longer dripped on, because …. Mood: sick of the drains." Noise counts
  as already there even if the job changes which neighbour makes it.
- If the job brings the new complaint about, the report gives that complaint and its cause, even if
  the old one is cured too.
- When one lodger replaces another, the newcomer's mood comes with the news of their coming. It only
  gets a line of its own for a cause that matters to the newcomer.
- When a lodger comes or goes, the cause is your job, the state of the room, or the earlier stay of
  someone that the line names, or of their grandparent. It's never a third person who'd have been
  next in line.
- `look` shows a tree as young in the decade that it's planted. `house` only lists plants that are
  at their best.
- Games aren't saved. The same house number and commands always give the same game.
