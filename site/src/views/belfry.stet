// The picture of the three bells.
import ../rules/bells { Bell }
import ../tower
import ./hung_bell { HungBell, Metals, Spark }
import ./layout
import ./scenery { Scenery }

// In milliseconds of the peal.
const spark_life = 900

pub view Belfry() {
  <svg viewBox="0 0 {layout.width} {layout.height}" role="img" aria-label="The belfry">
    <Metals/>
    <Scenery/>
    for bell in Bell.all {
      <HungBell
        bell={bell}
        notch={tower.plan.of(bell).notch}
        frame={tower.frame(bell)}
        is_held={not tower.is_ringing}
      >
        <Sparks bell={bell}/>
      </HungBell>
    }
  </svg>
}

view Sparks(bell: Bell) {
  live fresh = tower.heard.filter(it => it.bell == bell and tower.elapsed - it.at < spark_life)

  if tower.is_ringing and tower.latest is some(ringing) {
    for stroke in @fresh key stroke.at {
      <Spark
        notch={ringing.peal.plan.of(bell).notch}
        lean={ringing.peal.frame(bell, stroke.at).lean}
        loudness={stroke.loudness}
      />
    }
  }
}
