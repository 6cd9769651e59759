// The running trains, and the button that starts them.
import icons { Icon }
import ../state/running
import ../state/workbench
import ./car_body { CarBody }

pub view Trains() {
  for i, course in running.courses key i {
    <g class="train">
      for place, pose in course.cars(workbench.plan.car, running.traveled) key place {
        <CarBody class="car" car={workbench.plan.car} pose={pose}/>
      }
    </g>
  }
}

pub view RunButton() {
  <button class="ghost" disabled={running.courses.is_empty()} on.click={running.toggle()}>
    if running.is_running {
      <Icon name={icons.square}/><span>"Stop trains"</span>
    } else {
      <Icon name={icons.play}/><span>"Run trains"</span>
    }
  </button>
}
