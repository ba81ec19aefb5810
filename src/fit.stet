// Fits a pass's plan to what the mount can do.
import ./mount_limits { Limits }
import ./plan { Plan }
import ./sky { Pass }

// If nothing fits, it fails with what the plan needs.
pub fn plan_within(pass: Pass, limits: Limits) -> Plan {
  plain = plan.choose(pass)
  if limits.obstacle(plain.waypoints) is some(need) { fail need }
  plain
}
