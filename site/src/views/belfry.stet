// The picture of the three bells.
import ../rules/bells { Bell }
import ../tower
import ./hung_bell { HungBell, Metals }
import ./layout
import ./scenery { Scenery }

pub view Belfry() {
  <svg viewBox="0 0 {layout.width} {layout.height}" role="img" aria-label="The belfry">
    <Metals/>
    <Scenery/>
    for bell in Bell.all {
      <HungBell
        bell={bell}
        notch={tower.plan.of(bell).notch}
        frame={tower.frame(bell)}
        is_held={not tower.is_ringing}
      />
    }
  </svg>
}
