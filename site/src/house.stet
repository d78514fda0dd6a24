// Who is at the table. No other file can reach the evening, so none can put back an earlier one.
import router
import ./rules/critic { Critic, TableNumber, last_table }
import ./rules/evening { Evening }
import ./rules/plating { Plating }

var evening = Evening(Critic(invited_table() else any_table()))

pub live sitting = @evening.sitting

// A link such as "?table=8" seats that table's critic.
fn invited_table() -> TableNumber? { TableNumber.of(try (try router.query("table")).to_int()) }

fn any_table() -> TableNumber { 1 + Random.below(last_table) }

// Returns false if the critic has finished, or if there's no sauce on the plate.
pub fn serve(plating: Plating) -> Bool { @evening.serve(plating) }

// Returns false if the present critic hasn't finished.
pub fn seat_next_critic() -> Bool { @evening.seat(Critic(any_table())) }
