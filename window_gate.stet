// Release gates that open only after a metric has been healthy for a run of consecutive windows.
//
// This file only lists what callers can import. Each name is declared, with its calls, in the file
// that its line gives, and none of those files imports this one.

pub module

must be proved
must not panic

import ./gate as gates
import ./policy as policies
import ./refusal as refusals
import ./report as reports
import ./rollout as rollouts
import ./verdict as verdicts

// Start here. A rollout judges a release by polling a gate for each policy.
pub type Rollout = rollouts.Rollout
pub type Poll = rollouts.Poll
pub type LimitedPoll = rollouts.LimitedPoll
pub type RolloutError = refusals.RolloutError
pub type PollError = refusals.PollError

// A verdict says whether the release is ready, and where each gate stands.
pub type Verdict = verdicts.Verdict
pub type GateVerdict = verdicts.GateVerdict
pub type Standing = verdicts.Standing

// A gate keeps one policy's streak, and reports on each window that it's told of.
pub type Gate = gates.Gate
pub type Report = reports.Report
pub type Reason = reports.Reason

// A policy says what a window's reading has to show.
pub type Policy = policies.Policy
pub type Threshold = policies.Threshold
pub type Reading = policies.Reading
pub type Positive = policies.Positive
pub type SampleCount = policies.SampleCount
pub type Limit = policies.Limit

// Callers can write claims of their own in these terms. A function can't have an alias, so each one
// calls its definition.

pub spec fn is_sampled(policy: Policy, reading: Reading?) -> Bool {
  policies.is_sampled(policy, reading)
}

pub spec fn is_good(policy: Policy, reading: Reading?) -> Bool { policies.is_good(policy, reading) }

pub spec fn is_breach(policy: Policy, reading: Reading?) -> Bool {
  policies.is_breach(policy, reading)
}

pub spec fn is_after(window: Int, breach: Int?) -> Bool { gates.is_after(window, breach) }

pub spec fn is_step(before: Gate, after: Gate, window: Int, reading: Reading?) -> Bool {
  gates.is_step(before, after, window, reading)
}

pub spec fn describes(report: Report, gate: Gate, window: Int) -> Bool {
  gates.describes(report, gate, window)
}

pub spec fn is_true_reason(reason: Reason, before: Gate, window: Int, reading: Reading?) -> Bool {
  gates.is_true_reason(reason, before, window, reading)
}
