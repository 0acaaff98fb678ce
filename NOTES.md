# Notes

## Open questions
- **How much does a failed company pay?** The brief doesn't say. A scenario names the companies that
  fail, and the fraction of every claim that each still pays. Companies have no capital here, so one
  failure never causes another.
- **Do a company's contracts apply side by side, or one after another?** Side by side: each looks at
  the company's whole loss. So contracts that together cover more than 100% of any slice are
  refused. A layer on top of a 30% share is entered with a share of 70%.
- **What has "returned to its sender"?** Money has no label, so it's what a company pays to others,
  less what it would have paid had it passed nothing on.
- **What is "unsettled"?** What is still due under a contract when a spiral is stopped, after 2,000
  rounds.

## What must always hold
1. What the companies keep and what is unsettled add up to the original loss, to the cent.
2. No contract pays beyond its limit, however often a loss comes around.
3. Whatever a failed company can't pay stays with the company that claimed it.
4. No company makes a profit from a loss, by recovering more than it lost.
5. The order in which companies and contracts were entered never changes a result.
6. A report never changes once it's made, whatever happens to the contracts.
7. Only people with a token see anything, and a risk officer changes nothing.
