// Words for how attempts went. The scripts in test/ use them too, so this isn't a .tests file.

import disclaimers { Attempt }

// Gives "sent", "interrupted" or the reason for the failure, for each attempt in turn.
pub fn describe(attempts: [Attempt]) -> Text {
  outcomes = attempts.map(attempt => match attempt.outcome {
    :sent => "sent"
    :failed(e) => "{e.reason}"
    :interrupted => "interrupted"
  })

  outcomes.join(", ")
}
