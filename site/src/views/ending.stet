// The screen that follows the season.
import ../rules/chronicle { Chronicle }
import ../scene/picture
import ./stage { Stage }
import ./summary { Summary, WaterBooks }

pub view Ending(chronicle: Chronicle) {
  <div class="spread">
    <div inert><Stage picture={picture.of_rains(chronicle)} attended={none} on.pick={}/></div>
    <aside class="desk paper light" aria-label="The chronicle">
      <Summary chronicle={chronicle}/>
    </aside>
  </div>
  <div class="appendix">
    <WaterBooks chronicle={chronicle}/>
  </div>
}
