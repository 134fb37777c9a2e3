#!/bin/sh
# Blame is only fair if a client can't get round the checks. So each way of editing a guarded state,
# a cursor or a checked iterator's source has to be refused by the compiler. So does each way of
# reaching a monitor without being handed it.
set -eu
mkdir -p tmp

check() {
  cat > tmp/misuse.stet <<END
import contracts { Object, Parties, Place, Sequence, keep_nothing, no_rules, no_rules_of_two }
import tasks

fn main() {
  parties = Parties { provider: "plugin", client: "host" }
  var object = Object { place: Place("counter") }.guard(parties, 1)
  var cursor = Sequence { place: Place("words") }.start(parties)
  var words = cursor.over("a b".words(), no_rules_of_two, no_rules, keep_nothing)
  object.call(contracts.Method { name: "add" }, 1, (edit count, more) => count += more)
  _ = cursor.pull(() => 1)
  _ = words.next()
  with contracts.Monitors = contracts.Ledgers() {
    monitor = contracts.Monitor(parties)
    var monitored = monitor.start(Sequence { place: Place("ids") })
    _ = monitored.pull(() => 1)
    $1
  }
}
END
  stet check tmp/misuse.stet > tmp/misuse.log 2>&1
}

refused() {
  if check "$1" || ! grep -q "error: ${2:-private-field}" tmp/misuse.log; then
    echo "This wasn't refused with ${2:-private-field}: $1"
    cat tmp/misuse.log
    exit 1
  fi
}

# Reading is allowed, so the refusals below are for the edits alone.
check '_ = object.state + cursor.seen.count' || { cat tmp/misuse.log; exit 1; }

refused 'object.state = 0'
refused 'object.contract.invariant = :always'
refused 'object.parties.provider = "host"'
refused 'object.interruption = none'
refused 'cursor.seen.count = 0'
refused 'cursor.interruption = none'
refused 'cursor.contract.items = :always'
refused 'cursor.parties.provider = "host"'
refused '_ = words.source.next()'
refused '_ = monitored.watcher'
refused '_ = monitor.key'
refused '_ = contracts.ShutOut { provider: "host", place: Place("ids") }'
refused 'contracts.Monitors.readmit(tasks.Notify.new())' not-public
refused '_ = monitored.over("a b".words(), no_rules_of_two, no_rules, keep_nothing)' unmet-trait
rm tmp/misuse.stet tmp/misuse.log
