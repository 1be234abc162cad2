# Reviews

## 2027-01-07, after the granddaughter's lease
**No bug found.**

What I tried, all on the built program:
- 6,000 random games in small and very large house numbers, with about 2.6 million jobs and undos,
  most of them imagined, and many granddaughters' leases and evictions. I compared them with a
  separate model of the rules: every line of each report, the rent, the purse, which jobs make
  sense, who's "asking", and what `jobs` says makes no difference. Nothing differed.
- Whether each printed cause is true, by replaying history without it. Where the news held anyway,
  I read one example of each wording. Each had two causes that were enough alone, such as two
  gardeners, and the report named one of them.
- Typing back each hint, which won every house from 1 to 3000 within six turns. In 12,000 games
  that began with random jobs, a hint that saw a win always led to one, and never undid its own
  advice. No hint or deal took much over a tenth of a second.
- Odd input: capitals, CRLF, bytes that aren't text, huge decades and house numbers, a 300 MB line,
  a folder as input, and the game piped into itself.

For the owner to decide. Both are known, and are in NOTES.md:
- **A hint can be silent from the first move of a game that can be won,** so a player might give
  up. In house 5, after `repair boiler 1960`, it "can see no way to win from here, though there may
  be one". This wins in six turns: `plant roses 1920`, `end`, `repair boiler 1920`, `end`,
  `repair roof 1930`, `repair drains 1930`, `lease vera 1940`, `plant roses 1940`, `lease kim 1940`,
  `lease ravi 1940`, `lease tom 1950`, `repair roof 1950`, `lease hugo 1950`, `repair drains 1960`.
  It seems rare: of 3,295 first moves in houses 1 to 100, this was the only one where the hint gave
  up and the house's usual plan still won.
- **Evicting a grandparent bars the granddaughter's lease,** which is the open question in NOTES.md.
  In house 1, after `evict vera 1930` and `repair boiler 1930`, the 1960s parlour is empty and fit,
  but `lease penny 1960` is refused. That follows SPEC.md. But `people` still lists Penny as
  "Vera's heir", with no sign that she's barred, though it marks Vera as "evicted".
