# Notes

## Open questions about the spec
- **Is rent paid back when its lodger is written out of history?** The spec doesn't say. Here the
  player keeps it, and that room can never be charged for that decade again, whoever lives in it.
- **When is history replayed?** The spec could mean once a turn. Here it's after each job, so that
  every line of a report traces back to exactly one job.
- **Can the player lose?** The spec gives only the aim. Here the doors close after a set number of
  turns.

## Rules that must always hold
1. Nothing I do changes a decade earlier than the one I did it in.
2. Whatever doesn't depend on my change comes out exactly as before.
3. Every fact that's rewritten is in the report, with a cause that leads back to what I did.
4. Rent that's been collected can't be collected again, however I rewrite history.
5. I get three jobs a turn and can't spend what I don't have. A job that's refused costs nothing.
6. If I evict a lodger, their granddaughter never moves in.
7. Every house that I'm given can be won.
