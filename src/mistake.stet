// What's wrong with one line of an input file.
pub data Mistake { line: Int, message: Text }

// Several that are reported together, in the order of their lines.
pub data Mistakes { all: List<Mistake> }
