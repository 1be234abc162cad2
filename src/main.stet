// Lodgers in Six Decades.
fn main() { Console.print("Lodgers in Six Decades") }
