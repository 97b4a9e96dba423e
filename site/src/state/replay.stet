// Makes the stain again from bare stone, slowly at first, to show how the point draws it.
import ../rules/bouncer { Bouncer }
import ../rules/bounds { spot_of }
import ../rules/shape { Vector }
import ./studio

const slow_hops = 16
const rush_ms = 5000.0

// The replay ends where the stage's quick draft begins.
pub const draft_hops = 160_000

pub data Hop { frame_index: Int, spot: Vector }

pub var is_playing = false
pub var hops = 0

// The hops that are slow enough to follow.
pub var trail: List<Hop> = []

pub live latest_hop = if @is_playing and @hops == @trail.size { @trail.last() } else { none }

pub fn toggle() { @is_playing = not @is_playing }

task stop_at_a_change {
  restart on studio.specimen.fern.frames()

  @is_playing = false
}

task play {
  run while @is_playing

  await hop_slowly()
  await rush()
  @is_playing = false
}

fn hop_slowly() {
  var bouncer = Bouncer(studio.specimen.fern)
  @trail = []
  for count in 1..=slow_hops {
    frame_index = bouncer.hop()
    @trail.push(Hop { frame_index, spot: spot_of(bouncer.point) })
    @hops = count
    await sleep(700ms - 35ms * count)
  }
}

fn rush() {
  start = await Window.next_frame()
  loop {
    progress = (await Window.next_frame() - start) / rush_ms
    if progress >= 1.0 { return }
    @hops = (F64(slow_hops) * F64(draft_hops / slow_hops).pow(progress)).to_int_clamped()
  }
}
