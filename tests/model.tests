// Runs scripts of nested checks under a monitor, and on a slow model of its rules.
import contracts {
  Function, Ledgers, Method, Monitor, Monitors, Object, Place, Promise, Role, Sequence, ShutOut,
  Unconfirmed, Value, Violation,
}
import random
import ./fixtures/common { Busy, parties, totals }
import ./fixtures/renderer { reader, render }

with Monitors = Ledgers()

// A body, a source or an evaluator. It takes its steps, catches their failures, and then ends.
data Code { steps: List<Step>, ending: Ending }

// To a source, `yes` is an item and `no` is the end. `passes_on` doesn't catch the last failure.
type Ending = yes | no | busy | passes_on | makes_up(Violation)

data Call { pre: Code, body: Code, post: Code }
data Pull { source: Code, rule: Code }
data MethodCall { entry: Code, call: Call, exit: Code }

// Where a function's result came from. Some calls are given a default.
type Answer = from_body | from_default

data Step { supplier: Role, action: Action }
type Action = check(Code) | call(Call, Answer?) | pulls(List<Pull>) | object(Code, List<MethodCall>)

fn place_of(supplier: Role) -> Place {
  if supplier is :provider { render.place } else { reader.place }
}

fn report(role: Role, place: Place, promise: Promise) -> Violation {
  (culprit, victim) = if role is :provider { ("plugin", "host") } else { ("host", "plugin") }
  Violation { culprit, victim, role, place, promise, condition: "good" }
}

// Scripts are drawn by hand, since most rules have to hold for a run to get far.
type Author { rng: random.Rng }

fn Author.role(edit self) -> Role { Role.all[@rng.below(2)] }

fn Author.code(edit self, depth: Int) -> Code {
  count = if depth > 0 and @rng.below(3) == 0 { 1 + @rng.below(2) } else { 0 }
  steps = List.filled_by(count, _ => @step(depth - 1))
  ending: Ending = match @rng.below(12) {
    0 | 1 => :no
    2 => :busy
    3 => {
      role = @role()
      :makes_up(report(role, place_of(role), :value))
    }
    4 | 5 => :yes
    else => :passes_on
  }

  Code { steps, ending }
}

fn Author.call(edit self, depth: Int) -> Call {
  Call { pre: @code(depth), body: @code(depth), post: @code(depth) }
}

fn Author.step(edit self, depth: Int) -> Step {
  count = 1 + @rng.below(5)
  action: Action = match @rng.below(4) {
    0 => :check(@code(depth))
    1 => :call(@call(depth), if @rng.below(2) == 0 { some(:from_default) } else { none })
    2 => :pulls(List.filled_by(count, _ => Pull { source: @code(depth), rule: @code(depth) }))
    else => :object(
      @code(depth),
      List.filled_by(count, _ => MethodCall {
        entry: @code(depth),
        call: @call(depth),
        exit: @code(depth),
      }),
    )
  }

  Step { supplier: @role(), action }
}

// How a step failed.
type Failure = violation(Violation) | unconfirmed(Place, Violation) | shut_out(Place) | busy

// Does each of the things in turn, and catches every failure but the last one's.
fn in_turn<T, E>(things: [T], work: fn(T) fails E) fails E {
  for at, thing in things {
    work(thing) catch problem {
      if at == things.size - 1 { fail problem }
    }
  }
}

fn Code.run(self, monitor: Monitor) -> Bool fails Violation | Unconfirmed | ShutOut | Busy {
  in_turn(@steps, step => step.run(monitor)) catch problem {
    if @ending is :passes_on { fail problem }
  }

  match @ending {
    :yes | :passes_on => true
    :no => false
    :busy => fail Busy {}
    :makes_up(violation) => fail violation
  }
}

// Whatever the model says, judging a default never adds to the provider's total.
fn Code.run_on_default(self, monitor: Monitor) -> Bool
    fails Violation | Unconfirmed | ShutOut | Busy {
  total = monitor.total(:provider)
  is_met = @run(monitor) catch problem {
    expect monitor.total(:provider) == total
    fail problem
  }

  expect monitor.total(:provider) == total
  is_met
}

fn Step.run(self, monitor: Monitor) fails Violation | Unconfirmed | ShutOut | Busy {
  place = place_of(@supplier)
  match @action {
    :check(rule) =>
      monitor.check(Value<Text> { place, meets: :rule("good") }, (), (_, _) => rule.run(monitor))
    :call(call, default) => {
      var has_run = false
      answer = monitor.call(
        Function<Text, Text> { place, requires: :rule("good"), ensures: :rule("good") },
        (),
        pre: (_, _) => call.pre.run(monitor),
        post: (_, _, judged) => if judged is :from_default {
          call.post.run_on_default(monitor)
        } else {
          call.post.run(monitor)
        },
        body: _ => {
          has_run = true
          _ = call.body.run(monitor)
          Answer.from_body
        },
        default: default,
      )

      expect has_run == (answer is :from_body)
    }
    :pulls(pulls) => {
      var cursor =
        monitor.start(Sequence<Text, Text> { place, items: :rule("good"), at_end: :rule("good") })
      in_turn(
        pulls,
        pull => _ = cursor.pull(
          items: (_, _, _) => pull.rule.run(monitor),
          at_end: (_, _) => pull.rule.run(monitor),
          source: () => if pull.source.run(monitor) { some(1) } else { none },
        ),
      )
    }
    :object(first, calls) => {
      contract = Object<Text> { place, invariant: :rule("good") }
      var object = monitor.guard(contract, 0, (_, _) => first.run(monitor))
      in_turn(calls, method => {
        prior = object.state
        object.call(
          Method<Text, Text> { name: "add", requires: :rule("good"), ensures: :rule("good") },
          (),
          sound: (_, runs) => if runs == prior {
            method.entry.run(monitor)
          } else {
            method.exit.run(monitor)
          },
          pre: (_, _, _) => method.call.pre.run(monitor),
          post: (_, _) => method.call.post.run(monitor),
          body: (edit runs, _) => {
            runs += 1
            _ = method.call.body.run(monitor)
          },
        )
      })
    }
  }
}

data Model {
  limit: Size?,
  record: List<Violation> = [],
  admitted_at: Size = 0,           // The record's size at the last readmission.
  failures: List<Violation> = [],  // Each violation that any check has failed with.
  excused: List<Role> = [],        // Whom each evaluator that's running excuses.
}

fn Model.is_shut_out(self) -> Bool {
  @limit is some(limit) and @record[@admitted_at..].count(found => found.role is :provider) >= limit
}

fn Model.refuses(self, supplier: Role) -> Bool { supplier is :provider and @is_shut_out() }

fn Model.admit(self, supplier: Role, place: Place) fails Failure {
  if @refuses(supplier) { fail :shut_out(place) }
}

fn Model.raise(edit self, violation: Violation, is_new: Bool = true) fails Failure {
  if is_new and not @excused.has(violation.role) { @record.push(violation) }
  @failures.push(violation)
  fail :violation(violation)
}

fn Model.run(edit self, code: Code, place: Place) -> Bool fails Failure {
  start = @failures.size
  {
    in_turn(code.steps, step => @step(step)) catch problem {
      if code.ending is :passes_on { fail problem }
    }

    if code.ending is :busy { fail Failure.busy }
    if code.ending is :makes_up(violation) { fail Failure.violation(violation) }
  } catch :violation(violation) {
    if not @failures[start..].has(violation) { fail :unconfirmed(place, violation) }
    @raise(violation, is_new: false)
  }

  code.ending is not :no
}

// Runs an evaluator that excuses `role`, and returns false if an excused violation comes out.
fn Model.run_excusing(edit self, rule: Code, place: Place, role: Role) -> Bool fails Failure {
  @excused.push(role)
  var failure: Failure? = none
  is_met = @run(rule, place) catch problem {
    if problem is not :violation(violation) or violation.role != role { failure = problem }
    false
  }

  _ = @excused.pop()
  if failure is some(problem) { fail problem }
  is_met
}

fn Model.demand(edit self, rule: Code, role: Role, place: Place, promise: Promise) fails Failure {
  if not @run(rule, place) { @raise(report(role, place, promise)) }
}

fn Model.step(edit self, step: Step) fails Failure {
  supplier = step.supplier
  place = place_of(supplier)
  match step.action {
    :check(rule) => @demand(rule, supplier, place, :value)
    :call(call, default) => {
      if default is not none or not @refuses(supplier) {
        @demand(call.pre, supplier.other(), place, :precondition)
      }

      if @refuses(supplier) and default is not none {
        if @run_excusing(call.post, place, :provider) { return }
      }

      @admit(supplier, place)
      _ = @run(call.body, place)
      @demand(call.post, supplier, place, :postcondition)
    }
    :pulls(pulls) => @pull_all(pulls, supplier, place)
    :object(first, calls) => {
      @demand(first, supplier, place, :invariant)
      @call_all(calls, supplier, place.method("add"))
    }
  }
}

fn Model.pull_all(edit self, pulls: [Pull], supplier: Role, place: Place) fails Failure {
  var count = 0, stopped_by: Violation? = none, spoiled_by: Violation? = none
  in_turn(pulls, pull => {
    @admit(supplier, place)
    is_item = @run(pull.source, place) catch :violation(violation) {
      stopped_by = violation
      if violation.role != supplier { spoiled_by = violation }
      fail Failure.violation(violation)
    }

    promise: Promise = if is_item { :item(count) } else { :end(count) }
    if is_item { count += 1 }
    repeated = if is_item { stopped_by } else { stopped_by else spoiled_by }
    if repeated is some(violation) {
      if not @run_excusing(pull.rule, place, supplier) { @raise(violation, is_new: false) }
    } else {
      @demand(pull.rule, supplier, place, promise)
    }

    if is_item { stopped_by = none }
  })
}

fn Model.call_all(edit self, calls: [MethodCall], supplier: Role, place: Place) fails Failure {
  var was_reported = false, stopped_by: Violation? = none
  in_turn(calls, method => {
    @admit(supplier, place)
    if stopped_by is some(violation) {
      if not @run_excusing(method.entry, place, supplier) { @raise(violation, is_new: false) }
    } else if not @run(method.entry, place) {
      is_new = not replace(edit was_reported, true)
      @raise(report(supplier, place, :invariant_on_entry), is_new)
    }

    was_reported = false
    stopped_by = none
    @demand(method.call.pre, supplier.other(), place, :precondition)
    @admit(supplier, place)
    var failure: Failure? = none
    _ = @run(method.call.body, place) catch problem { failure = problem }
    if failure is some(:violation(violation)) {
      was_reported = true
      stopped_by = violation
    } else if not @run(method.exit, place) {
      was_reported = true
      @raise(report(supplier, place, :invariant))
    }

    if failure is some(problem) { fail problem }
    @demand(method.call.post, supplier, place, :postcondition)
  })
}

test "a monitor agrees with the model, however checks are nested" (seed: u64) {
  var author = Author { rng: random.new(seed) }
  limit: Size? = if author.rng.below(3) == 0 { none } else { author.rng.below(5) }
  monitor = Monitor(parties, limit)
  var model = Model { limit }
  for _ in 0..30 {
    if author.rng.below(3) == 0 {
      monitor.readmit()
      model.admitted_at = model.record.size
    }

    step = author.step(2)
    var expected: Failure? = none, actual: Failure? = none
    model.step(step) catch problem { expected = problem }
    step.run(monitor) catch problem {
      actual = match problem {
        Violation(violation) => :violation(violation)
        Unconfirmed(doubt) => :unconfirmed(doubt.place, doubt.report)
        ShutOut(refusal) => :shut_out(refusal.place)
        Busy(_) => :busy
      }
    }

    expect actual == expected
    expect monitor.violations() == model.record and monitor.is_shut_out() == model.is_shut_out()
    of_provider = model.record.count(found => found.role is :provider)
    expect totals(monitor) == (of_provider, model.record.size - of_provider)
  }
}
