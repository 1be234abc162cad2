# Reviews

## 2027-01-07, after the granddaughter's lease
**No bug found.**

What I tried, all on the built program:
- 6,000 random games in small and very large house numbers, with about 2.6 million jobs and undos,
  most of them imagined, and many granddaughters' leases and evictions. I compared them with a
  separate model of the rules: every line of each report, the rent, the purse, which jobs make
  sense, who's "asking", and what `jobs` says makes no difference. Nothing differed.
- Whether each printed cause is true, by replaying history without it. Where the news held anyway,
  I read one example of each wording. Each had two causes that were enough alone, such as two
  gardeners, and the report named one of them.
- Typing back each hint, which won every house from 1 to 3000 within six turns. In 12,000 games
  that began with random jobs, a hint that saw a win always led to one, and never undid its own
  advice. No hint or deal took much over a tenth of a second.
- Odd input: capitals, CRLF, bytes that aren't text, huge decades and house numbers, a 300 MB line,
  a folder as input, and the game piped into itself.

For the owner to decide. Both are known, and are in NOTES.md:
- **A hint can be silent from the first move of a game that can be won,** so a player might give
  up. In house 5, after `repair boiler 1960`, it "can see no way to win from here, though there may
  be one". This wins in six turns: `plant roses 1920`, `end`, `repair boiler 1920`, `end`,
  `repair roof 1930`, `repair drains 1930`, `lease vera 1940`, `plant roses 1940`, `lease kim 1940`,
  `lease ravi 1940`, `lease tom 1950`, `repair roof 1950`, `lease hugo 1950`, `repair drains 1960`.
  It seems rare: of 3,295 first moves in houses 1 to 100, this was the only one where the hint gave
  up and the house's usual plan still won.
- **Evicting a grandparent bars the granddaughter's lease,** which is the open question in NOTES.md.
  In house 1, after `evict vera 1930` and `repair boiler 1930`, the 1960s parlour is empty and fit,
  but `lease penny 1960` is refused. That follows SPEC.md. But `people` still lists Penny as
  "Vera's heir", with no sign that she's barred, though it marks Vera as "evicted".

## 2027-01-07, a second look
**No bug found.**

I tried what the review above left out, all on the built program:
- 3,000 games played to their end without following hints, mostly by taking the job that looked best.
  At each of 56,000 positions I compared the whole text of `house`, `book`, `people` and every
  `look` with a separate model, and also the words and order of refusals, and the count that ends
  `imagine`. The endings matched too, including wins by an undo and by the very last job.
- The reports of those games, whose houses are fuller than random play leaves them. I sorted their
  lines into about 100 kinds, by the news, its cause, who's named and the decades between them, and
  read each kind. Every cause fitted its news. No line was wider than 80 columns.
- Houses 1 to 5000, and 1,000 very large numbers, against builds from before the granddaughter's
  lease and from before the first ticket. The people, the luck and the first hint were the same.
- A real terminal with Ctrl-C and Ctrl-D, a command that arrives in pieces, a last line with no
  newline, closed input, output to a full disk, odd arguments, and near misses of the commands.

For the owner to decide. Each follows the tickets and NOTES.md, or isn't covered by them:
- **A hint can miss a win that's one job away, and name a needless undo.** In house 2579, type
  `repair drains 1940`, `plant roses 1920`, `plant poplar 1920`, `repair boiler 1930`,
  `plant roses 1960`, `plant poplar 1940`, `plant roses 1940`, `lease mabel 1940`,
  `repair drains 1960`, `lease doris 1940`, `lease cecil 1970`, `plant apple 1920`,
  `plant apple 1930`, `lease oskar 1930`. Now `evict oskar 1950` wins at par. The hint says "undo
  plant an apple tree in the 1930s", and only then names the eviction, which costs £2 and a turn
  more. It's rare: of 733 positions that one job or undo would win, not counting granddaughters'
  leases, the hint named a needless undo in one, and was silent in another.
- **An eviction that "makes no difference now" still bars a granddaughter.** In house 1, type
  `repair drains 1930`, `lease hugo 1930`, `evict hugo 1930`, `undo lease hugo 1930`. Hugo has now
  never lived here, and `jobs` says that of his eviction. Yet `lease clare 1960` is refused because
  of it. This goes with the open question in NOTES.md.
- **`end` and `quit` ignore a room's name.** So `end attic` ends the turn, and `quit the attic`
  ends the game without a word. `undo attic` is refused as a mistake.
