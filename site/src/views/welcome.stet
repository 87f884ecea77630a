// What an empty form shows.
import icons { Icon }
import ../form
import ../rules/example { example_family }
import ../rules/groups { Group }
import ./children { add_child }
import ./resort_map { ResortMap, on_run }

// The mascots on the map, and how far each has come down its run.
const skiers: List<(Group, F64)> = [
  (:penguins, 0.4), (:hares, 0.45), (:foxes, 0.4), (:eagles, 0.2), (:wolves, 0.6),
]

pub view Welcome() {
  <section class="panel welcome">
    <div class="pitch">
      <h2 id="step-title" tabindex="-1">
        "Book their week. Know who’s at every drop-off and pickup."
      </h2>
      <p>
        "One form for all your children. Lessons start and end at different times, at different ends of the village, so we check the walks for you."
      </p>
      <ul>
        <li><Icon name={icons.mountain_snow}/>"Six plain questions find each child’s group."</li>
        <li>
          <Icon name={icons.footprints}/>
          "Uncovered lunches and clashing drop-offs or pickups show up now, and not on the day."
        </li>
        <li>
          <Icon name={icons.printer}/>"Print the registration, and a daily list for each adult."
        </li>
      </ul>
      <div class="row">
        <button class="primary" on.click={add_child()}>
          <Icon name={icons.plus}/>"Add a child"
        </button>
        <button on.click={form.change(it => it = example_family(it.week))}>
          "Try an example family"
        </button>
      </div>
      <small class="muted">"What you enter stays in this browser."</small>
    </div>
    <ResortMap>
      for (group, share) in skiers key group {
        point = on_run(group.place, share)
        <text class="skier" x={point.x} y={point.y}>{group.mascot}</text>
      }
    </ResortMap>
  </section>
}
