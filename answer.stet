// What a lookup said of one window.
import ./policy { Policy, Reading, is_good }

internal data Answer { window: Int, reading: Reading? }

// The claims are written in terms of these definitions.

internal spec fn was_asked(answers: [Answer], window: Int) -> Bool {
  any answer in answers { answer.window == window }
}

// At least one of the window's answers was good, whatever the others were.
internal spec fn was_good(policy: Policy, answers: [Answer], window: Int) -> Bool {
  any answer in answers { answer.window == window and is_good(policy, answer.reading) }
}
