#!/bin/sh
# Builds a program that adds this package, as a user would. Excuses mustn't cost it more than the one
# grant, or a longer `uses` list, and have to tell tasks apart in an optimized build too.
set -eu
work=$(mktemp -d)
trap 'rm -rf "$work"' EXIT
mkdir -p "$work/package" "$work/host/src"
cp -R contracts.stet package.stet src "$work/package"
cp package.stet "$work/host"
cd "$work/host"

cat > src/main.stet <<'END'
import me/contracts { Function, Ledgers, Monitor, Monitors, NoRule, Parties, Place, Value }
import tasks

const render = Function<NoRule, Text> { place: Place("render"), ensures: :rule("valid") }
const width = Value<Text> { place: render.place.result("width"), meets: :rule("positive") }

fn offend(monitor: Monitor, delay: Duration) -> Bool {
  _ = tasks.sleep(delay)
  monitor.check(width, true, (_, _) => false) catch _ { true }
}

fn plain_default(monitor: Monitor) -> Int uses Monitors {
  monitor.call(render, (), post: (_, _, _) => true, body: _ => 1, default: 7)
}

fn main() {
  with Monitors = Ledgers() {
    monitor = Monitor(Parties { provider: "plugin", client: "host" }, limit: 0)
    _ = tasks.all(
      () => monitor.call(render, (), post: (_, _, _) => offend(monitor, 50ms), body: _ => 1, default: 0),
      () => offend(monitor, 10ms),
    )

    Console.print("{plain_default(monitor)} {monitor.total(:provider)}")
  }
}
END

# It exits with 3 to say that the grant is still to be written.
stet add ../package me/contracts || test $? = 3
echo '  may use tasks' >> package.stet
stet build
test "$(tmp/main)" = "7 1"
