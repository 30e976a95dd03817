"""Takes today's database back to an earlier release's, so that a script can upgrade a book that it has filled.
The releases are named as in src/releases.tests."""
from desk import run_sql

# What undoes the later migrations. A new migration has to be undone here too.
UNDO_CHECK = "drop table volatility_check"
UNDO_INDEXES = "drop index firm_quote_by_place, quote_by_option"
UNDO_VEGAS = "alter table quote drop column tick, drop column vega, drop column firm"

# Each release's last migration, and what has to be undone to get back to it.
RELEASES = {
    "last_without_vegas": ("validate_quote_reason", [UNDO_CHECK, UNDO_INDEXES, UNDO_VEGAS]),
    "last_unchecked": ("index_quote_by_option", [UNDO_CHECK]),
}


def go_back_to(release):
    """The next start then runs every later migration again, and checks each saved volatility."""
    last_migration, undoings = RELEASES[release]
    for statement in undoings:
        run_sql(statement)
    run_sql(f"delete from st_step where n > (select n from st_step where name = '{last_migration}')")
