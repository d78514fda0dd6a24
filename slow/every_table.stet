// Inventing a critic tries dreams until one lands on the plate, and no proof says that it stops, or
// that their taste fits the gauges. There are only so many tables, so this seats them all. It takes
// a few minutes of processor time:
//     stet build slow/every_table.stet && tmp/every_table
import parallel
import /site/src/rules/critic { Critic, TableNumber, last_table }
import /site/src/rules/gauge { fits_gauges }

fn main() -> u8 {
  tables: List<TableNumber> = List.filled_by(last_table, i => i + 1)
  fits = parallel.map(tables, table => fits_gauges(Critic(table).taste))
  Console.print("Seated a critic at each of {fits.size.with_commas()} tables.")
  for i, table in tables {
    if not fits[i] {
      Console.print("The taste at table {table} doesn't fit the gauges.")
    }
  }

  if fits.has(false) { 1 } else { 0 }
}
