// Values that several files' tests share.
import ./envoy { Envoy }
import ./stakes { Stakes }

// She cares least for altitude and most for the helm, and won't have the rain left vague.
pub fn sample_envoy(allowance: u8 = 34) -> Envoy {
  Envoy { stakes: Stakes { weights: [1, 2, 3, 4, 5, 6] }, sticking_point: :rain, allowance }
}
