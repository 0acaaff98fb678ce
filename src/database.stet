// The tables, and the rules that the database itself enforces.
import server/db
import server/db_rules
import server/idempotency_sql

pub type Migrations {}

// At startup the server runs any of these that it hasn't run before. To change a table, add a step
// at the end, and never edit one that has run.
pub Migrations is db.Schema {
  steps = [
    db.app_id("4479c12a4b780c3e"),
    idempotency_sql.create_table,
    db.step(
      "create_network",
      "create table network (id bigserial primary key, name text not null unique)",
    ),
    db.step(
      "create_account",
      """
        create table account (
          id bigserial primary key,
          name text not null,
          role text not null check (role in ('risk_officer', 'modeler', 'admin')),
          token_hash bytea unique);
        insert into account (name, role) values ('admin', 'admin')
        """,
    ),
    db.step(
      "create_company",
      """
        create table company (
          id bigserial primary key,
          network_id bigint not null references network,
          name text not null,
          unique (network_id, id),
          unique (network_id, name))
        """,
    ),
    db.step(
      "create_contract",
      """
        create table contract (
          id bigserial primary key,
          network_id bigint not null references network,
          name text not null,
          cedent_id bigint not null,
          reinsurer_id bigint not null check (reinsurer_id <> cedent_id),
          share numeric(7, 6) not null check (share > 0 and share <= 1),
          threshold numeric(15, 2) not null check (threshold >= 0),
          max_payment numeric(15, 2) not null check (max_payment > 0),
          unique (network_id, name),
          foreign key (network_id, cedent_id) references company (network_id, id),
          foreign key (network_id, reinsurer_id) references company (network_id, id));
        create index on contract (network_id, id);
        create index on contract (network_id, cedent_id);
        create index on contract (network_id, reinsurer_id)
        """,
    ),
    db.step(
      "create_scenario",
      """
        create table scenario (
          id bigserial primary key,
          network_id bigint not null references network,
          name text not null,
          unique (network_id, id),
          unique (network_id, name));
        create table scenario_loss (
          network_id bigint not null,
          scenario_id bigint not null,
          company_id bigint not null,
          amount numeric(15, 2) not null check (amount >= 0),
          primary key (scenario_id, company_id),
          foreign key (network_id, scenario_id) references scenario (network_id, id) on delete cascade,
          foreign key (network_id, company_id) references company (network_id, id));
        create index on scenario_loss (network_id, company_id);
        create table scenario_failure (
          network_id bigint not null,
          scenario_id bigint not null,
          company_id bigint not null,
          pays numeric(7, 6) not null check (pays >= 0 and pays < 1),
          primary key (scenario_id, company_id),
          foreign key (network_id, scenario_id) references scenario (network_id, id) on delete cascade,
          foreign key (network_id, company_id) references company (network_id, id));
        create index on scenario_failure (network_id, company_id)
        """,
    ),
    db.step(
      "create_run",
      """
        create table run (
          id bigserial primary key,
          network_id bigint not null references network,
          scenario_id bigint not null,
          scenario_name text not null,
          created_by bigint not null references account,
          created_at timestamptz not null default now(),
          loss numeric(18, 2) not null,
          retained numeric(18, 2) not null,
          unsettled numeric(18, 2) not null,
          constraint run_adds_up check (retained + unsettled = loss));
        create index on run (network_id, id);
        create table run_company (
          run_id bigint not null references run,
          company_id bigint not null,
          name text not null,
          pays numeric(7, 6) not null,
          loss numeric(18, 2) not null,
          assumed numeric(18, 2) not null,
          recovered numeric(18, 2) not null,
          unsettled numeric(18, 2) not null,
          retained numeric(18, 2) not null,
          unpaid numeric(18, 2) not null,
          returned numeric(18, 2) not null,
          primary key (run_id, company_id),
          constraint company_adds_up check (loss + assumed = recovered + unsettled + retained),
          constraint unpaid_is_retained check (unpaid between 0 and retained));
        create table run_contract (
          run_id bigint not null references run,
          contract_id bigint not null,
          name text not null,
          cedent text not null,
          reinsurer text not null,
          share numeric(7, 6) not null,
          threshold numeric(15, 2) not null,
          max_payment numeric(15, 2) not null,
          claimed numeric(15, 2) not null,
          paid numeric(15, 2) not null,
          unpaid numeric(15, 2) not null,
          unsettled numeric(15, 2) not null,
          is_exhausted boolean not null,
          primary key (run_id, contract_id),
          constraint within_limit check (paid + unsettled <= max_payment))
        """,
    ),
    db_rules.always(
      "run_totals_its_companies",
      "run",
      """
        retained = (select sum(retained) from run_company where run_id = run.id)
        and unsettled = (select sum(unsettled) from run_company where run_id = run.id)
        """,
    ),
    db_rules.on_update("run_is_final", "run", "false"),
    db_rules.on_delete("run_is_kept", "run", "false"),
    db_rules.on_update("run_company_is_final", "run_company", "false"),
    db_rules.on_delete("run_company_is_kept", "run_company", "false"),
    db_rules.on_update("run_contract_is_final", "run_contract", "false"),
    db_rules.on_delete("run_contract_is_kept", "run_contract", "false"),
    db.step(
      "check_contract_lines",
      """
        alter table run_contract
          add constraint claim_adds_up check (claimed = paid + unpaid + unsettled),
          add constraint no_negative_part check (least(paid, unpaid, unsettled) >= 0),
          add constraint claim_within_limit check (claimed <= max_payment),
          add constraint exhausted_at_limit check (is_exhausted = (claimed = max_payment))
        """,
    ).ignorable(),
    db.step(
      "check_company_lines",
      """
        alter table run_company
          add constraint no_negative_amount check (least(loss, assumed, recovered, unsettled) >= 0),
          add constraint returned_was_passed_on check (returned between 0 and least(assumed, recovered))
        """,
    ).ignorable(),
    // Each company's figures, less those of the contracts' lines that name it, leave nothing.
    db_rules.always(
      "companies_total_their_contracts",
      "run",
      """
        not exists (
          select 1 from (
            select name, assumed, recovered, unsettled, unpaid from run_company where run_id = run.id
            union all select cedent, 0, -paid, -unsettled, -unpaid from run_contract where run_id = run.id
            union all select reinsurer, -paid, 0, 0, 0 from run_contract where run_id = run.id
          ) entry
          group by entry.name
          having (sum(entry.assumed), sum(entry.recovered), sum(entry.unsettled), sum(entry.unpaid))
            <> (0, 0, 0, 0))
        """,
    ).ignorable(),
    // A line can only be added along with its run. `now()` is when the transaction began, to the
    // microsecond, so no later transaction has the run's `created_at`.
    db_rules.on_insert(
      "run_company_comes_with_run",
      "run_company",
      "exists (select 1 from run where id = new.run_id and created_at = now())",
    ).ignorable(),
    db_rules.on_insert(
      "run_contract_comes_with_run",
      "run_contract",
      "exists (select 1 from run where id = new.run_id and created_at = now())",
    ).ignorable(),
    // A later step drops this, for `stage_cedes_at_most_all`.
    db_rules.always(
      "company_cedes_at_most_all",
      "company",
      """
        not exists (
          select 1 from (
            select sum(edge.change) over (order by edge.loss) as ceded from (
              select threshold as loss, share as change from contract
              where network_id = company.network_id and cedent_id = company.id
              union all
              select threshold + 0.01 * div(100 * max_payment + share - 0.000001, share), -share
              from contract where network_id = company.network_id and cedent_id = company.id
            ) edge
          ) slice
          where slice.ceded > 1)
        """,
    ).ignorable(),
    // These limits bound a run's time, and keep its totals from overflowing.
    db_rules.always(
      "network_has_room_for_companies",
      "network",
      "(select count(*) from company where network_id = network.id) <= 200",
    ).ignorable(),
    db_rules.always(
      "network_has_room_for_contracts",
      "network",
      "(select count(*) from contract where network_id = network.id) <= 2000",
    ).ignorable(),
    db.step(
      "limit_contract_amounts",
      "alter table contract add constraint terms_are_amounts check (greatest(threshold, max_payment) <= 1e12)",
    ).ignorable(),
    db.step(
      "limit_loss_amounts",
      "alter table scenario_loss add constraint loss_is_amount check (amount <= 1e12)",
    ).ignorable(),
    // Gives stored names the form that a `Name` has. Any that would then clash are left to a
    // modeler to rename, and reports stay as they were made.
    db.step(
      "normalize_names",
      """
        update network set name = normalize(name) where name is not normalized and not exists (
          select 1 from network other
          where other.id <> network.id and normalize(other.name) = normalize(network.name));
        update company set name = normalize(name) where name is not normalized and not exists (
          select 1 from company other where other.network_id = company.network_id
            and other.id <> company.id and normalize(other.name) = normalize(company.name));
        update contract set name = normalize(name) where name is not normalized and not exists (
          select 1 from contract other where other.network_id = contract.network_id
            and other.id <> contract.id and normalize(other.name) = normalize(contract.name));
        update scenario set name = normalize(name) where name is not normalized and not exists (
          select 1 from scenario other where other.network_id = scenario.network_id
            and other.id <> scenario.id and normalize(other.name) = normalize(scenario.name))
        """,
    ).ignorable(),
    // src/names.stet says why only some tables have a `name_key`, and src/name_keys.stet fills in
    // those of older rows.
    db.step("add_network_name_key", "alter table network add column name_key text unique")
      .ignorable(),
    db.step(
      "add_scenario_name_key",
      "alter table scenario add column name_key text, add unique (network_id, name_key)",
    ).ignorable(),
    db.step(
      "index_keyless_scenarios",
      "create index concurrently if not exists keyless_scenario on scenario (network_id) where name_key is null",
    ),
    // A report never changes, so older runs are left with a null.
    db.step(
      "add_run_as_of",
      "alter table run add column as_of timestamptz constraint read_before_saved check (as_of <= created_at)",
    ).ignorable(),
    db.step(
      "index_run_by_as_of",
      "create index concurrently if not exists run_by_as_of on run (network_id, coalesce(as_of, created_at), id)",
    ),
    // An older build would run all of a company's stages side by side, so it must not start.
    db.step(
      "add_contract_stage",
      "alter table contract add column stage integer not null default 1 constraint stage_in_range check (stage between 1 and 9)",
    ).block_rollback(),
    // The rule of `cover.find_overlap`, for each stage by itself. A contract's share starts at its
    // threshold, and stops at the first whole cent of loss that exhausts it. The `div` rounds up
    // exactly, which `/` wouldn't.
    db_rules.always(
      "stage_cedes_at_most_all",
      "company",
      """
        not exists (
          select 1 from (
            select sum(edge.change) over (partition by edge.stage order by edge.loss) as ceded from (
              select stage, threshold as loss, share as change from contract
              where network_id = company.network_id and cedent_id = company.id
              union all
              select stage, threshold + 0.01 * div(100 * max_payment + share - 0.000001, share), -share
              from contract where network_id = company.network_id and cedent_id = company.id
            ) edge
          ) slice
          where slice.ceded > 1)
        """,
    ),
    db_rules.drop("company_cedes_at_most_all"),
    // Older lines are left with no subject. They meet these checks, so `not valid` spares a scan.
    db.step(
      "add_line_stage_and_subject",
      """
        alter table run_contract
          add column stage integer not null default 1,
          add column subject numeric(18, 2),
          add constraint line_stage_in_range check (stage between 1 and 9) not valid,
          add constraint later_stage_has_subject check (stage = 1 or subject is not null) not valid
        """,
    ),
    // A company's lowest stage sees its whole loss, and no part of that is claimed twice. Lines
    // only come with their run, so this needn't read older reports.
    db_rules.on_insert(
      "nothing_is_claimed_twice",
      "run",
      """
        not exists (
          select 1 from (
            select cedent, min(subject) as subject, max(subject) as largest, sum(claimed) as claimed,
              row_number() over (partition by cedent order by stage) as place,
              lead(min(subject), 1, 0.0) over (partition by cedent order by stage) as next_subject
            from run_contract where run_id = new.id group by cedent, stage
          ) step
          where step.subject <> step.largest
            or step.claimed + step.next_subject > step.subject
            or (step.place = 1 and step.subject <> ((
              select jsonb_object_agg(name, loss + assumed) from run_company where run_id = new.id
            ) ->> step.cedent)::numeric))
        """,
    ),
    // Older runs are left with a null, and none of them was resized.
    db.step("add_run_scenario_loss", "alter table run add column scenario_loss numeric(18, 2)"),
    // A stored token would outlive a change of ADMIN_TOKEN.
    db.step(
      "refuse_first_admin_token",
      "alter table account add constraint first_admin_stores_no_token check (id <> 1 or token_hash is null) not valid",
    ).ignorable(),
    db.step(
      "end_first_admin_token",
      """
        update account set token_hash = null where id = 1;
        alter table account validate constraint first_admin_stores_no_token
        """,
    ).ignorable(),
    db.step("add_account_name_key", "alter table account add column name_key text unique")
      .ignorable(),
  ]
}
