// Bricks That Must Follow: a number duel on a triangle of sums.

fn main() { Console.print("Bricks That Must Follow") }
