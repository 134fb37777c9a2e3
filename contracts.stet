// Run-time checks that name the party who broke a promise.
//
// A contract is plain data that names its rules. The code that evaluates those rules is passed to
// each checked call.

pub module

part src/conditions, src/blame, src/values, src/functions, src/sequences, src/iterators, src/objects
part src/checks, src/watchers, src/monitors, src/ledgers, src/excuses

import json { Json }
import tasks
import ./src/depths

// Contracts, their parties and reports can be saved or sent.
pub Parties is Json
pub Place is Json
pub NoRule is Json
pub Condition<Rule: Json> is Json
pub Value<Rule: Json> is Json
pub Function<Pre: Json, Post: Json> is Json
pub Sequence<ItemRule: Json, EndRule: Json> is Json
pub Object<Invariant: Json> is Json
pub Method<Pre: Json, Post: Json> is Json
pub Violation is Json
