// The canvas, with a button laid over each household from its net down to its jar.
import ../rules/village { Family }
import ../scene/brush { scene_height, scene_width }
import ../scene/canvas { Hillside }
import ../scene/picture { Picture, Plot }
import ../words/evidence

pub view Stage(picture: Picture, attended: Family?, on.pick: Family) {
  <div class="stage">
    <Hillside picture={picture} label="The hillside"/>
    <p class="tank-label"><b>"Tank"</b> <span>{evidence.cups(picture.tank_level)}</span></p>
    if picture.light != :night {
      for plot in picture.plots key plot.family {
        <PlotButton
          plot={plot}
          is_attended={attended == plot.family}
          on.pick={on.pick(plot.family)}
        />
      }
    }
  </div>
}

// How far above the middle of its net a household's button begins.
const headroom = 62

view PlotButton(plot: Plot, is_attended: Bool, on.pick) {
  <button
    class="plot plain"
    class.waiting={plot.is_waiting}
    style.left="{F64(plot.family.x) * 100.0 / scene_width}%"
    style.top="{F64(plot.family.y - headroom) * 100.0 / scene_height}%"
    aria-label="{plot.family.surname}: {plot.caption}"
    aria-pressed={is_attended}
    on.click={on.pick()}
  >
    if plot.cover is some(cover) { <span class="cover">"{cover.name} fog"</span> }
    <span class="nameplate">
      <b>{plot.family.surname}</b>
      <span class="standing">{plot.caption}</span>
    </span>
  </button>
}
