// Prints the tables of the timing scripts in test/.

pub fn print_row<T: Shown>(name: Str, columns: [T]) {
  Console.print(name.pad_end(30) + columns.map(column => "{column}".pad_start(12)).join(""))
}
