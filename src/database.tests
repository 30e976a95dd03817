import sql
import server/scenarios
import server/test_db
import ./desk { add_each_outcome, new_analyst, with_server }

with scenarios

// Sends a statement as another program would, and returns the constraint that refused it.
fn refusal(statement: sql.Statement) -> Text? {
  with db.Pool = db.new_pool(), db.Db = test_db.of_scene() {
    _ = db.transaction(tx => tx.execute(statement)) catch e {
      :constraint(name) = e.cause else fail e
      return "{name}"
    }
  }

  none
}

test "the database refuses a row that contradicts itself, whoever writes it" {
  with_server(() => {
    add_each_outcome(new_analyst("ann"))
    misfit = "reason_fits_the_numbers"
    expect refusal("update quote set price = 101 where id = 1") == misfit
    expect refusal("update quote set price = 1 where id = 1") == misfit
    expect refusal("update quote set price = 10 where id = 2") == misfit
    expect refusal("update quote set price = 10 where id = 3") == misfit
    expect refusal("update quote set expiry = '2028-01-01' where id = 4") == misfit
    expect refusal("update quote set reason = 'expired' where id = 5") == misfit
    expect refusal("update quote set status = 'rejected', iterations = 0 where id = 6") == misfit

    bad_bounds = "bounds_in_order"
    expect refusal("update quote set upper_bound = null where id = 1") == bad_bounds
    expect refusal("update quote set upper_bound = 2 where id = 2") == bad_bounds
    expect refusal("update quote set lower_bound = 0, upper_bound = 1 where id = 4") == bad_bounds

    expect refusal("update quote set status = 'unconverged' where id = 2")
      == "unconverged_is_not_rejected"
    expect refusal("update quote set volatility = null where id = 1")
      == "only_solved_has_volatility"
    expect refusal("update quote set volatility = 0.2 where id = 2") == "only_solved_has_volatility"
    expect refusal("update quote set volatility = 'NaN' where id = 1") == "quote_volatility_check"
    expect refusal("update quote set iterations = 1 where id = 2") == "rejected_before_iterating"
    expect refusal("update quote set vega = 0 where id = 2") == "vega_goes_with_volatility"
    expect refusal("update quote set tick = 1 where id = 1") == "firm_fits_the_numbers"
    expect refusal("update quote set firm = true where id = 2") == "firm_fits_the_numbers"
    expect refusal("update quote set underlying = 'OTHER'") is none
  })
}
