// The rules that every change to the saved data has to pass, or nothing is saved. The files
// in rules/ each name the rules about one subject, and then spell out what those test. The three
// invariants have a file of their own.
//
// A rule compares the State before a change with the State after it. A row is none before it's
// added, and after it's removed. state.tests breaks each rule on purpose.
import time { Date }
import server/members { Members }
import server/saved_state { Tx }
import ../share/drying { Weighing }
import ../share/parts { Part }
import ./readiness
import ./roles { Role }
import ./spelling
import ./state { Bundle, Joining, State, chairmaker_name, max_per_student }

part rules/people, rules/owners, rules/bundles, rules/chairs, rules/invariants

fn is_by_chairmaker(tx: Tx) -> Bool { tx.role >= Role.chairmaker.rank() }
