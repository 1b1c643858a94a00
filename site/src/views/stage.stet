// The canvas, with labels laid over each household from its net down to its jar. Where households
// can be picked, those are buttons.
import ../rules/village { Family }
import ../scene/brush { scene_width }
import ../scene/canvas { Hillside }
import ../scene/picture { Picture, Plot }
import ../words/evidence

pub view Stage(picture: Picture, can_pick: Bool, attended: Family?, on.pick: Family) {
  <div class="stage">
    <Hillside picture={picture} label="The hillside"/>
    <p class="tank-label"><b>"Tank"</b> <span>{evidence.cups(picture.tank_level)}</span></p>
    if picture.light != :night {
      for plot in picture.plots key plot.family {
        if can_pick {
          <PlotButton
            plot={plot}
            is_attended={attended == plot.family}
            on.pick={on.pick(plot.family)}
          />
        } else {
          <p class="plot" style.left="{left_of(plot)}%" style.top="{top_of(plot)}cqw">
            <Labels plot={plot}/>
          </p>
        }
      }
    }
  </div>
}

// How far above the middle of its net a household's plot begins.
const headroom = 62

fn left_of(plot: Plot) -> F64 { F64(plot.family.x) * 100.0 / scene_width }

// This goes by the stage's width too, since a narrow stage is taller than its picture.
fn top_of(plot: Plot) -> F64 { F64(plot.family.y - headroom) * 100.0 / scene_width }

view PlotButton(plot: Plot, is_attended: Bool, on.pick) {
  <button
    class="plot plain"
    class.waiting={plot.is_waiting}
    style.left="{left_of(plot)}%"
    style.top="{top_of(plot)}cqw"
    aria-label="{plot.family.surname}: {plot.caption}"
    aria-pressed={is_attended}
    on.click={on.pick()}
  >
    <Labels plot={plot}/>
  </button>
}

// The fog is shown on top, but a screen reader should hear the name first.
view Labels(plot: Plot) {
  <span class="nameplate">
    <b>{plot.family.surname}</b>
    <span class="standing">{plot.caption}</span>
  </span>
  if plot.cover is some(cover) { <span class="cover">"{cover.name} fog"</span> }
}
