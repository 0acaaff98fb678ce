# Reviews

## 2027-01-08, of 8061865

**No bug found.**

### What was tried
All of it went through the running server, on Postgres.
- 400 generated networks, with circles, stages, failures and amounts from a cent to the largest. Each
  was run plainly and at three totals, and compared with a separate model of NOTES.md's rules. Every
  figure and every refusal of an overlap agreed.
- About 40 spellings of `total`, odd bodies and page cursors, and names with quotes, emoji and odd
  cases. Nothing got a 500.
- A stranger, a risk officer's writes, a withdrawn token, and ids from another network.
- Up to 16 callers at once, who shared an Idempotency-Key, filled one slice, took one name, filled a
  network or ran one scenario. Then paging through 1,204 runs.
- Killing the server during a run. Nothing was saved, and retries under its key saved one run.
- One database taken through the builds of 662a0c8, 6fa8dae, a1ba295 and this one. Old reports and
  first replies kept their figures, and old scenarios ran to the same ones.
- The largest network in nine stages. Its spiral took 14 to 20 seconds, or up to a minute under
  `stet run`. 24 at once all finished in two minutes, and a small run beside them took 0.1 seconds.
  Also a tower of 1,801 layers for one cedent.

### For the owner to decide
None of these breaks a stated rule, but each could hurt a user. The likeliest comes first.
1. **A `total` in the wrong place is ignored.** Flood (120 and 40) with the body `{"total": 400}`, or
   with `?Total=400` or `?totl=400`, gets 201 and saves a run of 160 for good. Only its `loss` shows
   that. Every other input goes in a body, where an unknown field gets a 400. Should these get one too?
2. **The build before this one (a1ba295) still starts on the migrated database.** It answers
   `?total=400` with 201 and a run at the scenario's own size. It also shows resized runs with no
   `scenario_loss`, so they look like plain ones. README.md warns only of builds from before stages.
3. **A small loss in a circle can end with nobody bearing it.** A and B cede everything to each other,
   with limits of 1,000,000 and 2,000,000, and A has the loss. At `total=999`, all of it is unsettled
   and nothing is exhausted. At `total=1000`, A keeps it all. NOTES.md gives this, but someone who
   compares totals sees A's burden jump from 0 to 1,000.
4. **Accounts can share a name.** "Rolf", "Rolf" and "rolf" each get 201, so an admin could withdraw
   the wrong one's token. README.md's sentence on `name_taken` makes no exception for accounts. Also,
   `DELETE /accounts/1/token` gets 204 and the list shows `has_token` false, though ADMIN_TOKEN works on.
5. **Look-alike names get in,** as README.md says. Beside "Boreal", one with a Cyrillic В gets 201. So
   does "Boreal" followed by U+2800, the blank Braille cell, and U+2800 alone, which shows as no name.
6. **A `total`'s rounding can be seen,** as NOTES.md says.
   - With one loss of 999,900.50 and 199 of 0.51, `total=10000` gives the large one 9,998.01, where its
     exact share is 9,998.99.
   - Alpina, Boreal and Corsair lose 1 each, and Alpina cedes everything. It claims 33.34 at
     `total=100`. Renamed to Zermatt, it claims 33.33 at the larger `total=100.01`.
