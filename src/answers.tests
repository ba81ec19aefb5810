// mount.tests tries every kind of answer on a network. These tests just show the rules.

fn step_after(status: u16, retry_after: Str) -> Step {
  sent = web.reply(status, headers: [("retry-after", retry_after)])
  next_step(sent, requested_wait(sent, per: 60s), failed_connections: 0)
}

test step_after {
  200, "7"    => :go_on
  429, "7"    => :send_again(Wait { length: 7s, is_guessed: false })
  429, "soon" => :send_again(Wait { length: 60s, is_guessed: true })
  503, "0"    => :send_again(Wait { length: 0s, is_guessed: false })
  503, "soon" => :stop(:not_taken)
  400, "7"    => :stop(:not_taken)
  500, "7"    => :stop(:unknown)
}

fn step_after_failure(cause: web.NotSent, failed_connections: Int) -> Step {
  next_step(:not_sent(cause), none, failed_connections)
}

test step_after_failure {
  :timed_out, 0 => :reconnect(:timed_out, 1s)
  :timed_out, 3 => :reconnect(:timed_out, 8s)
  :timed_out, 4 => :stop(:not_taken)
  :denied, 0    => :stop(:not_taken)
}

test "a wait too long to count isn't taken for none" {
  answer = web.reply(429, headers: [("retry-after", "9".repeat(30))])
  expect requested_wait(answer, per: 1s) is some(wait) and wait.length >= 87_600h
}
