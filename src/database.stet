// The tables, and where the accounts are kept.
import server/api_keys_sql
import server/db
import server/idempotency_sql
import server/members_sql
import server/session_sql

pub const accounts = members_sql.Accounts {}

pub type Migrations {}

// At startup the server runs any of these that it hasn't run before. To change a table, add a step
// at the end, and never edit one that has run.
pub Migrations is db.Schema {
  steps = [
    db.app_id("cf24e7182a7d70dc"),
    idempotency_sql.create_table,
    members_sql.create_table,
    session_sql.create_table,
    api_keys_sql.create_table,
    db.step(
      "create_quote",
      """
        create table quote (
          id bigserial primary key,
          underlying text not null,
          kind text not null check (kind in ('call', 'put')),
          strike float8 not null check (strike > 0),
          expiry date not null,
          quoted_on date not null,
          spot float8 not null check (spot > 0),
          rate float8 not null,
          dividend_yield float8 not null,
          price float8 not null,
          status text not null check (status in ('solved', 'rejected', 'unconverged')),
          volatility float8 check (volatility >= 0 and volatility < 'infinity'),
          reason text,
          lower_bound float8,
          upper_bound float8,
          iterations integer not null,
          constraint only_solved_has_volatility check ((status = 'solved') = (volatility is not null)),
          constraint unsolved_has_reason check ((status = 'solved') = (reason is null)),
          constraint rejected_before_iterating check (status <> 'rejected' or iterations = 0))
        """,
    ),
    db.step(
      "index_quote",
      """
        create index quote_by_underlying on quote (underlying, id);
        create index quote_by_expiry on quote (expiry, id);
        create index quote_by_status on quote (status, id)
        """,
    ),
    db.step(
      "create_saved_filter",
      """
        create table saved_filter (
          id bigserial primary key,
          owner_id text not null references st_member on delete cascade,
          name text not null,
          underlying text,
          expiry date,
          status text,
          filter text not null,
          sort text not null,
          unique (owner_id, name))
        """,
    ),
    // These also bind a migration or another program, which no proof covers. Earlier builds already
    // keep them.
    db.step(
      "check_quote_reason",
      """
        alter table quote
          add constraint reason_fits_the_numbers check (reason is not distinct from case
            when expiry <= quoted_on then 'expired'
            when lower_bound is null then 'out_of_range'
            when price < lower_bound then 'below_discounted_intrinsic_value'
            when price > upper_bound then 'above_upper_bound'
            when status = 'unconverged' then 'iteration_limit' end) not valid,
          add constraint unconverged_is_not_rejected
            check (status <> 'unconverged' or reason = 'iteration_limit') not valid,
          add constraint bounds_in_order check (case
            when lower_bound is null or upper_bound is null then num_nulls(lower_bound, upper_bound) = 2
            else 0 <= lower_bound and lower_bound <= upper_bound and quoted_on < expiry end) not valid
        """,
    ).ignorable(),
    db.step(
      "validate_quote_reason",
      """
        alter table quote
          validate constraint reason_fits_the_numbers,
          validate constraint unconverged_is_not_rejected,
          validate constraint bounds_in_order
        """,
    ).ignorable(),
    // An earlier build would fix a quote and leave its old vega, so none may start from here on.
    db.step(
      "add_quote_firmness",
      """
        alter table quote
          add column tick float8 not null default 0.01,
          add column vega float8,
          add column firm boolean not null default false,
          add constraint vega_goes_with_volatility
            check ((vega is null) = (volatility is null)) not valid,
          add constraint firm_fits_the_numbers
            check (tick > 0 and firm = coalesce(vega >= tick, false)) not valid
        """,
    ).block_rollback(),
    // Unless Postgres knows that this has one row, it can spend longer compiling each batch than
    // running it.
    db.step(
      "create_vega_filled",
      """
        create table vega_filled (after_id bigint, last_id bigint);
        insert into vega_filled values (0, 0);
        analyze vega_filled
        """,
    ),
    // This is `Curve.vega_at`, for the quotes that were solved before there was a vega. Postgres
    // refuses a result that overflows or rounds to 0, so a number that's too small or large to
    // change the answer is replaced first.
    db.step(
      "fill_quote_vega",
      """
        with batch as (
          update vega_filled set after_id = last_id, last_id = (
            select max(id) from (select id from quote where id > last_id order by id limit 1000) ids)
          where last_id < (select max(id) from quote) returning after_id, last_id)
        update quote set (vega, firm) = (
          select slope, slope >= tick from
            (select (expiry - quoted_on) / 365::float8 as years) term,
            lateral (select
              spot * exp(case when abs(dividend_yield) < 1e-100 then 0 else -dividend_yield * years end)
                as spot_now,
              strike * exp(case when abs(rate) < 1e-100 then 0 else -rate * years end) as strike_now,
              greatest(volatility, 1e-300) * sqrt(years / 2) as width) discounted,
            lateral (select
              least(spot_now, strike_now) * sqrt(years / (2 * pi())) / 100 as peak,
              ln(greatest(spot_now, strike_now) / least(spot_now, strike_now)) / (width * 2)
                - width * 0.5 as near) curve,
            lateral (select least(greatest(abs(near), 1e-100), 100) ^ 2 as decay) tail,
            lateral (select case
              when volatility <= 1e-300 or decay > 744 + least(ln(peak), 0) then 0
              else peak * exp(-decay) end as slope) answer)
        where volatility is not null
          and id > (select after_id from batch) and id <= (select last_id from batch)
        """,
    ).repeat_until_done(),
    db.step("drop_vega_filled", "drop table vega_filled"),
    db.step(
      "validate_quote_firmness",
      """
        alter table quote
          validate constraint vega_goes_with_volatility,
          validate constraint firm_fits_the_numbers
        """,
    ),
    // The expression says whether a quote is out of the money, as neighbors.stet words it.
    db.step(
      "index_firm_quote",
      """
        create index concurrently if not exists firm_quote_by_place
          on quote (underlying, quoted_on, expiry, strike, ((kind = 'put') = (strike < spot)), id) where firm
        """,
    ),
    db.step(
      "index_quote_by_option",
      """
        create index concurrently if not exists quote_by_option
          on quote (underlying, kind, strike, expiry, quoted_on, id)
        """,
    ),
    // upgrade.stet does the check. The builds that can still start save only what it would pass.
    db.step(
      "create_volatility_check",
      """
        create table volatility_check (is_due boolean not null);
        insert into volatility_check values (true)
        """,
    ).ignorable(),
  ]
}
