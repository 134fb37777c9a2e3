// Run-time checks that name the party who broke a promise.
//
// A contract is plain data that names its rules. The code that evaluates those rules is passed to
// each checked call.

pub module

part src/conditions, src/blame, src/values, src/functions, src/sequences, src/iterators, src/objects

import json { Json }

// Contracts and reports can be saved or sent. A user's own line for Json covers the other types,
// but not these, since they choose how they print.
pub Place is Json
pub Condition<Rule: Json> is Json
pub Violation is Json
