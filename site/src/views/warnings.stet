// Marks on the table where the checks have found trouble.
import ../rules/geometry { Point }
import ../state/checks
import ../state/running
import ../state/workbench
import ./car_body { CarBody }
import ./paths

pub view Warnings(unit: F64) {
  for i, scrape in checks.scrapes key i {
    <path class="extent" d={paths.dots(scrape.extent)}/>
    if not running.is_running {
      <CarBody class="scraping" car={workbench.plan.car} pose={scrape.cars.0}/>
      <CarBody class="scraping" car={workbench.plan.car} pose={scrape.cars.1}/>
    }
    <Flag at={scrape.at} unit={unit} words="Scrape {i + 1}"/>
  }
  for i, overlap in checks.overlaps key i { <Flag at={overlap.at} unit={unit} words="Overlap"/> }
  for i, ring in checks.all_loops key i {
    if not ring.is_closed {
      <Flag
        at={workbench.layout.end_pose(ring.joints[ring.worst].near).at}
        unit={unit}
        words="Not closed"
      />
    }
  }
}

// The words go toward the middle of the table, so that they stay in the picture.
view Flag(at: Point, unit: F64, words: Str) {
  live is_on_right = at.x > F64(workbench.plan.table.width) / 2.0

  <g class="flag" transform="translate({at.x} {at.y}) scale({unit / 10.0})">
    <circle r="11"/>
    <text
      x={if @is_on_right { -28 } else { 28 }}
      y="5"
      text-anchor={if @is_on_right { "end" } else { "start" }}
    >
      {words}
    </text>
  </g>
}
