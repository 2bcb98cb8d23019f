// Why some rows or a file can't be imported, in words for the person.
pub data ImportProblem { message: Text }
