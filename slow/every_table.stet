// Inventing a critic tries dreams until one lands on the plate, and no proof says that it stops.
// There are only so many tables, so this seats them all. It takes a few minutes of processor time:
//     stet build slow/every_table.stet && tmp/every_table
import parallel
import /site/src/rules/critic { Critic, TableNumber, last_table }

fn main() {
  tables: List<TableNumber> = List.filled_by(last_table, i => i + 1)
  seated = parallel.map(tables, table => Critic(table).table_number)
  Console.print("Seated a critic at each of {seated.size.with_commas()} tables.")
}
