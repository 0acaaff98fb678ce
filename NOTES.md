# Notes

## Open questions
None.

## What must always hold
1. What the companies keep and what is unsettled add up to the original loss, to the cent.
2. No contract pays beyond its limit, however often a loss comes around.
3. Whatever a failed company can't pay stays with the company that claimed it.
4. No company makes a profit from a loss, by recovering more than it lost.
5. The order in which companies and contracts were entered never changes a result.
6. A report never changes once it's made, whatever happens to the contracts.
7. Only people with a token see anything, and a risk officer changes nothing.
8. No company cedes more than 100% of any slice of its loss, or of a stage's subject.
9. An amount is unsettled only if the rounds ran out, and a circle pays no more than the loss forces
   it to.
10. A company's figures in a report are the totals of its contracts' lines.
11. Every network that can be entered can be run.
12. No name can be entered that differs only in case from one that's taken, even by two people at
    once.
13. A run is never listed above one that was asked for while it was being worked out.
14. Everything that an earlier version saved still opens, with the same figures.
15. No part of a loss is claimed twice. A stage's claims and the next stage's subject together never
    exceed its own subject.
16. A larger loss never lowers any contract's claim, even by a cent. Nor does a larger `total`.
17. A network in which each company uses one stage gives the figures that it gave before there were
    stages.
18. A run with a `total` has the lines of a plain run of a scenario with its parts as the losses, and
    the same failures. The parts add up to the `total`, and a company with no loss gets none.
19. No run changes its scenario, and a run without a `total` uses the scenario's own losses.
20. An edit never changes a term that it doesn't state.
21. A run never ignores its body or its query.
22. Only the current ADMIN_TOKEN acts as account 1.

## Other rules
- Everyone with a token sees every network. Networks and accounts can't be renamed or deleted, but
  a token can be withdrawn. A change of ADMIN_TOKEN ends no other account's token, not even one that
  was issued with the old ADMIN_TOKEN.
- Withdrawing or replacing a token also stops its requests that are still arriving, and its runs that
  are still being worked out. They get 401 and save nothing. Only a transaction that had already
  begun may finish.
- All amounts are in one currency, with up to two decimal places, and up to 1,000,000,000,000. A
  share has up to six places. More places are refused, and not rounded.
- A contract has a `stage`, a whole number from 1 to 9, and any other value gets a 400. Stages order
  one cedent's contracts, lowest first, and gaps don't matter.
- An edit that leaves out both `share` and `threshold` gets `no_terms`, whatever the contract has. One
  that needs several terms is told of the first of `share`, `threshold` and `stage`. Both come before
  any 409.
- A stage's contracts apply side by side, each to the stage's subject. So those that together cover
  more than 100% of any slice of it get 409 `overlap`, which names the stage. Contracts in different
  stages never overlap.
- The subject of a company's lowest stage is its own loss plus what it has paid to others, so a loss
  that comes around enters there again. The next stage's is this one's less its exact, unrounded
  claims, rounded down to the cent.
- What comes off a subject is what was claimed, paid or not. So a later stage sees the loss beyond an
  exhausted limit, but never what a failed reinsurer left unpaid.
- A company claims in all of its stages in the same round.
- In a report, a contract's `subject` is the one on which its `claimed` was worked out. A company's
  `stages` lists each stage in which it's a cedent, lowest first, even one that claims nothing.
- Contracts that an earlier version saved are in stage 1. So are its reports' lines, whose subject is
  the cedent's `loss` plus `assumed` in that report. But a retry of a write that it answered gets
  that first reply, with no `stage`.
- Claims and payments are rounded down to the cent, and the cedent keeps the remainder.
- A limit is the most that the contract itself pays in a scenario, after its share is applied. There
  are no reinstatements, and each run starts with every limit unused.
- A limit is used up by what's claimed, so a failed company's contract can be exhausted without
  paying in full. What it leaves unpaid can't be claimed under another contract.
- A scenario states who fails, and what part of every claim each still pays. Companies have no
  capital here, so one failure never causes another.
- A failed company pays nothing unless the scenario gives its `pays`. It still claims on its own
  contracts, for its own loss and for what it actually paid.
- A spiral stops after 2,000 rounds, and what's still due is unsettled, even if more rounds would
  exhaust a contract and show who keeps it.
- `returned` is what a company pays to others, less what it would have paid had it passed nothing on.
  So nothing returns through a contract that other losses would have exhausted anyway.
- `returned` is never more than `assumed` or `recovered`. One loss can return to each company in a
  circle, so the companies' figures aren't totaled.
- A network holds up to 200 companies and 2,000 contracts. A company can't reinsure itself.
- A name has 1 to 100 characters. No two accounts or networks share one, and nor do two companies,
  contracts or scenarios in a network. An accented letter is the same however it's encoded, and is
  saved and counted in Unicode's composed form (NFC).
- An account's name is taken for good, even while it has no token. Account 1's is "admin".
- Names that differ only in case, by Unicode's full case folding, are the same name. Accents and
  punctuation count. A name keeps the case that was typed, and an edit may change just that.
- No name may have a control character, white space other than the plain space, a space at either end,
  two spaces in a row, or a default ignorable character.
- Names that were saved before those rules stay as they are, and count as taken. Only their case is
  ignored, so an old "Boreal" with a zero-width space leaves the plain "Boreal" free.
- An edit has to give a name that meets the rules. So a contract whose old name has a twin, or would
  now be refused, can't have its terms changed under that name.
- A company can't be deleted while a contract or a scenario names it.
- A scenario can't be edited. Deleting it keeps its reports.
- A run's `total` is spread by the Sainte-Laguë (Webster) method. It's as if the cents were handed out
  one at a time, each to the company with the highest loss / (2 × its cents so far + 1). A tie goes to
  the name that's first by code point, so renaming a company can move a cent in later runs.
- If all the exact shares of a `total` are whole cents, those are the parts. Otherwise a part is usually
  within a cent of its share, but one large loss among 199 small ones can be off by up to 1.00. Giving
  the spare cents to the largest remainders would stay closer, but it breaks rule 16.
- A `total` is an amount above 0, and any other value gets a 400, even an empty one. With a `total`, a
  scenario whose losses are all 0 gets 409 `no_loss`. Failures and terms aren't scaled.
- A run's body of `{}` may have JSON's white space, but white space alone gets a 400, like any other
  body. That comes after the token and the role are checked, and before the `total` is read or the
  scenario is looked for. A body over 64 KiB gets 413, as on every route.
- A run's `scenario_loss` is the sum of its scenario's own losses, and may be above the largest amount.
  A run that an earlier version saved shows its `loss` for it. But a retry of one that it answered gets
  that first reply, with no `scenario_loss`.
- A run uses the contracts as they stood at its `as_of`, the moment when it read its network. That's
  never after `created_at`, when it was saved. A run that an earlier version saved shows its
  `created_at` for both. But a retry under an `Idempotency-Key` gets the first reply as it was, so
  one that an earlier version answered has no `as_of`.
- A network's runs are listed by `as_of`, latest first, and on a tie by the higher id. Paging shows
  each run that was saved before the first page exactly once.
- Runs aren't rationed. A report is kept for good, and a run that can't finish in five minutes gets a
  503.
