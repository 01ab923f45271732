// What's wrong with one line of an input file.
pub data Mistake { line: Int, message: Text }
