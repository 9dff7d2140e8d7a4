import ./cast { Gatherer }
import ./notebook

fn main() { Console.print(notebook.cast_list(Gatherer.all)) }
