# Notes

## Open questions
None.

## What must always hold
1. What the companies keep and what is unsettled add up to the original loss, to the cent.
2. No contract pays beyond its limit, however often a loss comes around.
3. Whatever a failed company can't pay stays with the company that claimed it.
4. No company makes a profit from a loss, by recovering more than it lost.
5. No part of a loss is claimed twice. No company cedes more than 100% of any slice of a stage's
   subject, and a stage's claims and the next stage's subject together never exceed its own.
6. An amount is unsettled only if the rounds ran out, and a circle pays no more than the loss forces
   it to.
7. The order in which companies and contracts were entered never changes a result.
8. A larger loss never lowers any contract's claim, even by a cent. Nor does a larger `total`.
9. A run with a `total` has the lines of a plain run of a scenario with its parts as the losses, and
   the same failures. The parts add up to the `total`, and a company with no loss gets none.
10. Every network that can be entered can be run.
11. A run never ignores its body or its query, and never changes its scenario.
12. A run is never listed above one that was asked for while it was being worked out.
13. A company's figures in a report are the totals of its contracts' lines.
14. A report never changes once it's made, whatever happens to the contracts.
15. Everything that an earlier version saved still opens, with the same figures.
16. An edit never changes a term that it doesn't state.
17. No name can be entered that differs only in case from one that's taken, even by two people at
    once.
18. Only people with a token see anything, and a risk officer changes nothing.
19. Only the current ADMIN_TOKEN acts as account 1.

## Other rules

### Access
- Everyone with a token sees every network.
- Withdrawing or replacing a token also stops its requests that are still arriving, and its runs that
  are still being worked out. They get 401 and save nothing. Only a transaction that had already
  begun may finish.

### What can be entered
- All amounts are in one currency, with up to two decimal places, and up to 1,000,000,000,000. A
  share has up to six places. More places are refused, and not rounded.
- A name has 1 to 100 characters, and is saved and counted in Unicode's composed form (NFC). It's
  unique among accounts, among networks, or among one network's companies, contracts or scenarios.
  Case is ignored by Unicode's full case folding, but accents and punctuation count. A name keeps the
  case that was typed, and an edit may change just that. An account's name is taken even while it has
  no token, and account 1's is "admin". A name from before these rules stays as it is and counts as
  taken, with only its case ignored, but an edit has to give one that meets them.
- A company can't reinsure itself, or be deleted while a contract or a scenario names it.
- A stage is a whole number, and gaps between a cedent's stages don't matter. Its contracts in one
  stage apply side by side, so those that together cover more than 100% of any slice of the subject
  get 409 `overlap`, which names the stage. Contracts in different stages never overlap.
- A contract or an edit that leaves out both `share` and `threshold` gets 400 `no_terms`, whatever
  the contract had. Otherwise, an edit that needs several terms is told of the first of `share`,
  `threshold` and `stage`. An edit gets either of those before any 409.
- A run's body of `{}` may have JSON's white space, but white space alone gets a 400. A stray body or
  parameter is refused after the token and the role are checked, and before the `total` is read or
  the scenario is looked for. An empty `total` gets a 400.
- A body over 64 KiB gets 413.

### The calculation
- A company claims in all of its stages in the same round.
- Claims and payments are rounded down to the cent, and the cedent keeps the remainder.
- A limit is the most that the contract itself pays in a scenario, after its share is applied. There
  are no reinstatements, and each run starts with every limit unused. It's used up by what's claimed,
  so a failed company's contract can be exhausted without paying in full.
- A failed company pays nothing unless the scenario gives its `pays`. What it leaves unpaid can't be
  claimed under another contract. It still claims on its own contracts, for its own loss and for what
  it actually paid. Companies have no capital here, so one failure never causes another.
- A `total` is spread by the Sainte-Laguë (Webster) method. It's as if the cents were handed out one
  at a time, each to the company with the highest loss / (2 × its cents so far + 1). A tie goes to the
  name that's first by code point. Giving the spare cents to the largest remainders would stay closer
  to the exact shares, but it breaks rule 8.

### Runs and reports
- Runs aren't rationed, and one that can't finish in five minutes gets a 503. A report is kept for
  good, even if its scenario is deleted.
- One loss can return to each company in a circle, so the companies' `returned` isn't totaled.
- A run's `scenario_loss` may be above the largest amount.
- Runs with the same `as_of` are listed by the higher id first. Paging shows each run that was saved
  before the first page exactly once.

### What an earlier version saved
- Where a report has no saved `subject`, it shows the cedent's `loss` plus `assumed`. Where it has no
  `scenario_loss` it shows its `loss`, and where it has no `as_of` it shows its `created_at`.
- A retry of a write that an earlier version answered gets that first reply as it was, so it may have
  no `stage`, `scenario_loss` or `as_of`.
