# Notes

## Open questions
- **How much does a failed company pay?** The brief doesn't say. A scenario names the companies that
  fail, and the fraction of every claim that each still pays. Companies have no capital here, so one
  failure never causes another.
- **Do a company's contracts apply side by side, or one after another?** Side by side: each looks at
  the company's whole loss. So contracts that together cover more than 100% of any slice are
  refused. A layer on top of a 30% share is entered with a share of 70%.
- **What has "returned to its sender"?** Money has no label, so it's what a company pays to others,
  less what it would have paid had it passed nothing on. So nothing returns through a contract that
  other losses would have exhausted anyway. The alternative is to split each payment in proportion to
  where its losses came from.
- **What is "unsettled"?** What is still due under a contract when a spiral is stopped, after 2,000
  rounds. A small loss that circles whole between large limits is reported that way, though more
  rounds would exhaust a contract and show who keeps it.
- **Which run is the newest?** The one that was saved last, and `created_at` is when it was saved. So
  a slow run can be listed above a later, quicker one that saw newer contracts. The alternative is to
  record when each run read its network, and list them by that.
- **Are names that only look alike the same name?** No. "Alpina", "alpina" and "Alpina" with a
  zero-width space are three companies, and a name may hold line breaks or invisible characters. The
  alternative is to ignore case, and refuse such characters.
- **Should runs be rationed?** They aren't. The largest takes many seconds of a core, a report can
  take a megabyte and is kept for good, and a run that can't finish in five minutes gets a 503. The
  alternative is a quota for each account.

## What must always hold
1. What the companies keep and what is unsettled add up to the original loss, to the cent.
2. No contract pays beyond its limit, however often a loss comes around.
3. Whatever a failed company can't pay stays with the company that claimed it.
4. No company makes a profit from a loss, by recovering more than it lost.
5. The order in which companies and contracts were entered never changes a result.
6. A report never changes once it's made, whatever happens to the contracts.
7. Only people with a token see anything, and a risk officer changes nothing.
8. No company cedes more than 100% of any slice of its loss.
9. An amount is unsettled only if the rounds ran out, and a circle pays no more than the loss forces
   it to.
10. A company's figures in a report are the totals of its contracts' lines.
11. Every network that can be entered can be run.

## Other rules
- Everyone with a token sees every network. Networks and accounts can't be renamed or deleted, but
  a token can be withdrawn. ADMIN_TOKEN always works, as account 1.
- Withdrawing or replacing a token also stops its requests that are still arriving, and its runs that
  are still being worked out. They get 401 and save nothing. Only a transaction that had already
  begun may finish.
- All amounts are in one currency, with up to two decimal places, and up to 1,000,000,000,000. A
  share has up to six places. More places are refused, and not rounded.
- Claims and payments are rounded down to the cent, and the cedent keeps the remainder.
- A limit is the most that the contract itself pays in a scenario, after its share is applied. There
  are no reinstatements, and each run starts with every limit unused.
- A limit is used up by what's claimed, so a failed company's contract can be exhausted without
  paying in full. What it leaves unpaid can't be claimed under another contract.
- A failed company pays nothing unless the scenario gives its `pays`. It still claims on its own
  contracts, for its own loss and for what it actually paid.
- `returned` is never more than `assumed` or `recovered`. One loss can return to each company in a
  circle, so the companies' figures aren't totaled.
- A network holds up to 200 companies and 2,000 contracts. A company can't reinsure itself.
- A name has 1 to 100 characters. No two networks share one, and nor do two companies, contracts or
  scenarios in a network. An accented letter is the same however it's encoded, and is saved and
  counted in Unicode's composed form (NFC).
- A company can't be deleted while a contract or a scenario names it.
- A scenario can't be edited. Deleting it keeps its reports.
- A run uses the contracts as they stood when it began.
