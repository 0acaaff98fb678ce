# Reviews

Each review describes the commit that it names. Since then, the later one's points 1 and 2 and the first
half of its point 3 have been fixed, and so have the earlier one's points 1 and 4. The owner has decided
that the others call for no change in behavior.

## 2027-01-08, of 47266f0

**No bug found.** This looked where the review below didn't. Its six points are still open.

### What was tried
All of it went through the running server, on Postgres.
- About 50 spellings of a contract's terms and a failure's `pays`, such as exponents, nulls, quoted
  numbers and a field given twice. Also 24 names that SQL or Unicode might garble, such as `NULL`, `\N`
  and U+10FFFF, followed into a report at a `total`.
- Two copies of the server on one database. 12 modelers added, edited, deleted and ran things in one
  network for a minute. None of 52,000 requests got a 5xx, and all 1,725 reports added up.
- Database connections cut at random during 200 runs, each retried under its key. Each was saved once.
  Also retries after an edit or a deletion, and one key from two accounts.
- A database that grew to 1.2 million contracts' lines. Saving and reading a report got no slower. After
  a dump and a restore, five sampled reports read the same, and changing a run was still refused.
- 200 of the largest spirals at once. 85 were saved, and the rest got a 503 at five minutes and saved
  nothing. Small runs beside them took about 0.1 seconds. A run whose caller hangs up is still saved.
- Filling networks with long names in five languages, and with up to 64 callers.

### For the owner to decide
None of these breaks a stated rule, but each could hurt a user. The likeliest comes first.
1. **An edit that leaves out `share` makes it 100%.** A contract has a share of 0.3 above 50. A PUT with
   its name, companies, `"threshold": 50` and `"limit": 120` gets 200, and the share is now 1. README.md
   gives that default, but says "also in an edit" only of `stage`. And `"share": null` beside a threshold,
   as from a blank cell, is also saved as 1, while a null `limit` or `pays` gets a 400.
2. **/healthz says `ok` while the database is down.** After 15 seconds without it, /healthz still got
   200, though GET /networks had got a 503. A monitor that watches it would miss the outage.
3. **Tokens can outlive what should end them.** README.md mentions neither case.
   - After ADMIN_TOKEN is changed, a token from `POST /accounts/1/token` still works as the admin.
   - Restoring a backup brings back a token that was withdrawn since. It also gives out run ids again:
     one id was a run at 400 before the restore, and one at 800 after it.
4. **A large loss can be left partly unsettled in a circle that would end.** A and B cede 0.999 to each
   other with the largest limits, and A loses 400 million. 54 million is unsettled, so each burden is
   about 27 million too low. A's `returned` is 172.7 billion, since each pass counts. NOTES.md gives the
   2,000 rounds.
5. **`returned` can be 0 where everything goes around,** as README.md says. A and B cede everything to
   each other with limits of 100, and each loses 100. Each recovers 100 and pays 100, with `returned` 0.
6. **One 500 came from the limit on a request's CPU time.** 16 callers on two copies entered 2,000
   contracts, each named with four digits and 48 times U+1FB7 U+0390. One got the 500, and its retry got
   201. It didn't recur with such names on one copy, or with ordinary names, so it isn't counted as a bug.
7. **A spiral can be a little slower than README.md's worst.** In the largest network, let each company
   lose 4 billion and fail, paying 0.999999. That took 12 seconds, and 25 in nine stages.

## 2027-01-08, of 8061865

**No bug found.**

### What was tried
All of it went through the running server, on Postgres.
- 400 generated networks, with circles, stages, failures and amounts from a cent to the largest. Each
  was run plainly and at three totals, and compared with a separate model of NOTES.md's rules. Every
  figure and every refusal of an overlap agreed.
- About 40 spellings of `total`, odd bodies and page cursors, and names with quotes, emoji and odd
  cases. Nothing got a 500.
- A stranger, a risk officer's writes, a withdrawn token, and ids from another network.
- Up to 16 callers at once, who shared an Idempotency-Key, filled one slice, took one name, filled a
  network or ran one scenario. Then paging through 1,204 runs.
- Killing the server during a run. Nothing was saved, and retries under its key saved one run.
- One database taken through the builds of 662a0c8, 6fa8dae, a1ba295 and this one. Old reports and
  first replies kept their figures, and old scenarios ran to the same ones.
- The largest network in nine stages. Its spiral took 14 to 20 seconds, or up to a minute under
  `stet run`. 24 at once all finished in two minutes, and a small run beside them took 0.1 seconds.
  Also a tower of 1,801 layers for one cedent.

### For the owner to decide
None of these breaks a stated rule, but each could hurt a user. The likeliest comes first.
1. **A `total` in the wrong place is ignored.** Flood (120 and 40) with the body `{"total": 400}`, or
   with `?Total=400` or `?totl=400`, gets 201 and saves a run of 160 for good. Only its `loss` shows
   that. Every other input goes in a body, where an unknown field gets a 400. Should these get one too?
2. **The build before this one (a1ba295) still starts on the migrated database.** It answers
   `?total=400` with 201 and a run at the scenario's own size. It also shows resized runs with no
   `scenario_loss`, so they look like plain ones. README.md warns only of builds from before stages.
3. **A small loss in a circle can end with nobody bearing it.** A and B cede everything to each other,
   with limits of 1,000,000 and 2,000,000, and A has the loss. At `total=999`, all of it is unsettled
   and nothing is exhausted. At `total=1000`, A keeps it all. NOTES.md gives this, but someone who
   compares totals sees A's burden jump from 0 to 1,000.
4. **Accounts can share a name.** "Rolf", "Rolf" and "rolf" each get 201, so an admin could withdraw
   the wrong one's token. README.md's sentence on `name_taken` makes no exception for accounts. Also,
   `DELETE /accounts/1/token` gets 204 and the list shows `has_token` false, though ADMIN_TOKEN works on.
5. **Look-alike names get in,** as README.md says. Beside "Boreal", one with a Cyrillic В gets 201. So
   does "Boreal" followed by U+2800, the blank Braille cell, and U+2800 alone, which shows as no name.
6. **A `total`'s rounding can be seen,** as NOTES.md says.
   - With one loss of 999,900.50 and 199 of 0.51, `total=10000` gives the large one 9,998.01, where its
     exact share is 9,998.99.
   - Alpina, Boreal and Corsair lose 1 each, and Alpina cedes everything. It claims 33.34 at
     `total=100`. Renamed to Zermatt, it claims 33.33 at the larger `total=100.01`.
