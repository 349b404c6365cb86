// The order in which the migrations run. database/rules.stet has the rules that are in force.
import server/db
import server/idempotency_sql
import ./database/backfills
import ./database/retired
import ./database/rules
import ./database/tables

pub type Migrations {}

// At startup the server runs any of these that it hasn't run before. To change a table, add a step
// at the end, and never edit one that has run.
pub Migrations is db.Schema {
  steps = [
    db.app_id("2085a5406dbc1680"),
    idempotency_sql.create_table,
    tables.create_account,
    tables.create_lodge,
    tables.create_road,
    tables.create_master,
    tables.create_departure,
    rules.every_night_has_a_lodging,
    tables.create_confirmation,
    rules.master_day_ids_differ,
    rules.departure_day_ids_differ,
    rules.night_has_its_road,
    rules.road_stays,
    rules.road_keeps_its_ends,
    rules.master_day_has_its_roads,
    rules.master_day_is_final,
    rules.master_day_stays,
    tables.add_confirmation_is_released,
    rules.confirmation_stays_until_released,
    rules.confirmation_keeps_its_night,
    rules.released_confirmation_goes,
    tables.add_departure_declined_through,
    rules.version_only_rises,
    rules.version_is_taken_whole,
    retired.version_is_taken_in_order,
    tables.add_departure_choices,
    backfills.fill_departure_choices,
    tables.create_spare,
    tables.add_confirmation_is_given_back,
    rules.given_back_bed_is_a_spare,
    tables.add_spare_is_removed,
    rules.spare_stays_until_removed,
    rules.spare_keeps_its_night,
    rules.removed_spare_goes,
    rules.bed_is_counted_once,
    retired.version_is_in_order_unless_declined,
    retired.drop_version_is_taken_in_order,
    backfills.choose_departure_differences,
    rules.add_departure_has_own_order,
    backfills.fill_departure_has_own_order,
    rules.own_order_needs_a_decline,
    rules.version_is_in_order_unless_own,
    retired.drop_version_is_in_order_unless_declined,
    tables.add_outfitter_is_push_due,
  ]
}
