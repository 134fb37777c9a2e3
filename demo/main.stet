// A plugin host that finds out which of its extensions is faulty. Each plugin picks the best of
// some offers, using a callback that the host supplies to score them.
import contracts { Function, Ledgers, Monitor, Monitors, Parties, Place, rules, shown }

// The interface's contracts, which are only data.
type PickPre = has_offers
type PickPost = is_an_offer | has_top_score
type ScorePre = was_offered

const pick = Function<PickPre, PickPost> {
  place: Place("pick"),
  requires: :rule(:has_offers),
  ensures: rules([:is_an_offer, :has_top_score]),
}

// As `score` is an argument of `pick`, it's the plugin that owes this precondition.
const score = Function<ScorePre> {
  place: pick.place.argument("score"),
  requires: :rule(:was_offered),
}

// The plugins, which know nothing of contracts.
type Plugin = careful | hasty | nosy | sly

fn Plugin.pick<E>(self, offers: [Text], score_of: fn(Str) -> Int fails E) -> Text fails E {
  match self {
    :careful => top_scorer(offers, score_of)
    :hasty => offers[0]
    :nosy => if score_of("secret") > 0 { "secret" } else { offers[0] }
    :sly => {
      _ = score_of("secret") catch _ {}
      top_scorer(offers, score_of)
    }
  }
}

fn top_scorer<E>(offers: [Text], score_of: fn(Str) -> Int fails E) -> Text fails E {
  offers.max_by(offer => score_of(offer)) else panic("there's always an offer")
}

// The host.
fn host_score(offer: Str) -> Int { offer.size }

fn monitor_for(plugin: Plugin) -> Monitor {
  Monitor(Parties { provider: plugin.name, client: "host" }, limit: 2)
}

fn checked_pick(plugin: Plugin, monitor: Monitor, take offered: List<Text>) -> Text {
  monitor.call(
    pick,
    offered,
    pre: (_, offers) => not offers.is_empty(),
    post: (rule, offers, best) => match rule {
      :is_an_offer => offers.has(best)
      :has_top_score => offers.all(offer => host_score(offer) <= host_score(best))
    },
    body: offers => plugin.pick(
      offers,
      offer => monitor.call(
        score,
        offer,
        pre: (_, asked) => offers.has(asked),
        body: host_score,
        show_argument: shown,
      ),
    ),
    show_result: shown,
  )
}

fn report(plugin: Plugin, monitor: Monitor, take offers: List<Text>) -> Text {
  best = checked_pick(plugin, monitor, offers) catch problem { return "{problem}" }
  "{plugin.name} picked {best}"
}

const fruit: List<Text> = ["fig", "banana", "plum"]

fn main() {
  with Monitors = Ledgers() {
    for plugin in [Plugin.careful, :hasty, :nosy] {
      Console.print(report(plugin, monitor_for(plugin), fruit))
    }

    // The host can be at fault too. The plugin would panic on this, but it's never run.
    Console.print(report(:careful, monitor_for(:careful), []))

    // This one catches its violations, so its calls succeed, until it reaches the limit.
    monitor = monitor_for(:sly)
    for _ in 0..3 { Console.print(report(:sly, monitor, fruit)) }
    for violation in monitor.violations() { Console.print("on record: {violation}") }
    monitor.readmit()
    Console.print(report(:sly, monitor, fruit))
  }
}
