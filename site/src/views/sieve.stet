// The range of coverage to accept, under a chart of where the brood in sight fell.
import widgets/range_slider
import ../engine
import ../rules/brood { Brood, Range }
import ../state/nursery
import ../state/studio
import ./hold { Hold }

const chart_height = 20.0

pub view Sieve() {
  var thumbs = thumbs_at(nursery.range)
  var touch = Hold()

  live marked = Range { low: @thumbs.low, high: @thumbs.high }
  live own_coverage = engine.coverage_of(studio.specimen.fern)

  // A thumb jumps to a finger before anyone can tell whether it will scroll. So a touch only sets
  // the range once it's lifted.
  task follow_thumbs {
    run while not @touch.is_held()
    restart on @marked

    nursery.set_range(@marked)
  }

  fn take_back_touch() {
    @thumbs = thumbs_at(nursery.range)
    @touch.break_off()
  }

  <section aria-labelledby="coverage-title">
    <header>
      <h2 id="coverage-title">"Coverage"</h2>
      <p class="hint" id="own-coverage">"Your fern is {@own_coverage}% solid."</p>
    </header>
    <Chart marked={@marked} own_coverage={@own_coverage}/>
    // A pen may be lifted elsewhere, so leaving the slider ends its touch too.
    <range_slider.Slider
      aria-label="Coverage to offer"
      low_label="Least coverage"
      high_label="Most coverage"
      key={@touch.key}
      value={edit @thumbs}
      on.pointerdown={if event.touch or event.pen { @touch.grab(event.id) }}
      on.pointerup={@touch.release(event.id)}
      on.pointerleave={@touch.release(event.id)}
      on.pointercancel={take_back_touch()}
    />
    <p class="hint scale">
      <span>"Dust"</span>
      <strong>"Offer {@marked.low}% to {@marked.high}%"</strong>
      <span>"Blob"</span>
    </p>
    <p class="hint" id="sifted">
      if not nursery.is_stale and nursery.in_sight?.brood is some(brood) {
        {summary(brood)}
      } else if nursery.has_failed {
        "None could be measured."
      } else {
        "Measuring…"
      }
    </p>
  </section>
}

fn thumbs_at(range: Range) -> range_slider.Range {
  range_slider.Range { low: range.low, high: range.high }
}

view Chart(marked: Range, own_coverage: Int) {
  live tried = nursery.in_sight?.brood.tried else []
  live counts = List.filled_by(101, percent => @tried.count(it => it == percent))
  live tallest = @counts.max() else 0

  // The last brood's chart agrees with its sentence, even if the range has changed since.
  live range = if nursery.is_looking_back and nursery.in_sight?.brood is some(brood) {
    brood.range
  } else {
    marked
  }

  <svg
    viewBox="0 0 100 {chart_height}"
    preserveAspectRatio="none"
    role="img"
    aria-label="How many {nursery.plural} had each coverage"
  >
    <rect class="band" x={@range.low} width={@range.high - @range.low} height={chart_height}/>
    for percent, count in @counts key percent {
      if count == 0 { continue }
      height = 0.9 * chart_height * F64(count) / F64(@tallest)
      <rect
        class="bar"
        class.accepted={@range.has(percent)}
        x={F64(percent) - 0.5}
        y={chart_height - height}
        width="0.8"
        height={height}
      />
    }
    <line x1={own_coverage} x2={own_coverage} y1="0" y2={chart_height}/>
  </svg>
}

fn summary(brood: Brood) -> Text {
  dusty = brood.tried.count(it => it < brood.range.low)
  solid = brood.tried.count(it => it > brood.range.high)
  "Measured {brood.tried.size}: {dusty} too dusty, {brood.tried.size - dusty - solid} in range, {solid} too solid."
}
