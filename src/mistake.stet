// What can be wrong with a run's input.

// What's wrong with one line of a text.
pub data Mistake { line: Int, message: Text }

// The mistakes that are reported for a file, in the order of their lines.
pub data BadFile { name: Text, mistakes: List<Mistake> }

// Options that make no sense, either by themselves or for the files that they're used on.
pub data BadOptions { message: Text }
