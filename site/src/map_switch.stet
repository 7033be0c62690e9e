// The button that lays the map of soil water over the plain, and the map's legend.
import icons { Icon }
import ./controls

pub view MapSwitch() {
  <div class="bar map-switch">
    <button class="ghost" aria-pressed={controls.shows_soil} on.click={controls.toggle_soil()}>
      <Icon name={icons.droplets}/>
      <span>"Soil water"</span>
    </button>
    if controls.shows_soil { <span class="legend">"0" <i></i> "30 mm"</span> }
  </div>
}
