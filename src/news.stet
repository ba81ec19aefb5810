// The lines that `send` prints as it goes, in the order that one batch can lead to them.
import web
import ./answers { Wait }

// A spacing this long is announced, since the run would seem to hang.
const long_spacing = 5s

// Before the first request.
pub fn spacing(length: Duration) {
  if length >= long_spacing {
    Log.line("keyhole: keeping to the controller's limit, so waiting {length} before each request")
  }
}

// Before a batch, for the wait that came when the one before it was accepted.
pub fn waiting(wait: Wait?) {
  if wait is some(asked) and asked.length > 0s {
    Log.line("keyhole: the controller asked for a wait, so waiting {asked.length}")
  }
}

pub fn guessed(wait: Wait) {
  Log.line(
    "keyhole: couldn't read the wait in the controller's answer, so counting it as {wait.length}"
  )
}

pub fn put_off(wait: Wait) {
  Log.line("keyhole: the controller is busy, so waiting {wait.length}")
}

pub fn reconnecting(cause: web.NotSent, delay: Duration) {
  Log.line("keyhole: {cause.reason()}, so trying again in {delay}")
}

pub fn accepted(i: Int, batch_count: Int) {
  Console.print("Batch {i + 1} of {batch_count} accepted")
}

pub fn late(i: Int, batch_count: Int) {
  Log.line("keyhole: batch {i + 1} of {batch_count} was late, so the mount may be off the target")
}

// Before the run ends, for the wait that came with its last answer.
pub fn staying(wait: Wait) {
  Log.line("keyhole: the controller asked for a wait, so staying for {wait.length}")
}
