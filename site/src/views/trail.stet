// The hopping point, as a replay shows it.
import ../state/replay
import ./overlay { place, side }

pub view Trail() {
  <svg viewBox="0 0 {side} {side}" aria-hidden="true" class.fading={replay.latest_hop is none}>
    for i, hop in replay.trail key i {
      <circle
        class="landing ink-{hop.frame_index + 1}"
        cx={place(hop.spot).x}
        cy={place(hop.spot).y}
        r="5"
      />
    }
    if replay.latest_hop is some(hop) {
      <circle
        class="point ink-{hop.frame_index + 1}"
        cx={place(hop.spot).x}
        cy={place(hop.spot).y}
        r="12"
      />
    }
  </svg>
  <p id="hops">
    if replay.latest_hop is some(hop) {
      "Hop {replay.hops}, to the same spot in frame {hop.frame_index + 1}"
    } else {
      "{replay.hops.with_commas()} hops"
    }
  </p>
}
