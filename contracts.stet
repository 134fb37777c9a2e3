// Run-time checks that name the party who broke a promise.
//
// A contract is plain data that names its rules. The code that evaluates those rules is passed to
// each checked call.

pub module

part src/conditions, src/blame, src/values, src/functions, src/sequences, src/iterators, src/objects
