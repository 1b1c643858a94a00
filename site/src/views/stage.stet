// The canvas, with a button laid over each household from its net down to its jar.
import ../rules/case { Jar }
import ../rules/village { Family }
import ../scene/brush { scene_height, scene_width }
import ../scene/canvas { Hillside }
import ../scene/picture { Picture }
import ../words/evidence

pub view Stage(picture: Picture, attended: Family?, on.pick: Family) {
  <div class="stage">
    <Hillside picture={picture} label="The hillside"/>
    <p class="tank-label"><b>"Tank"</b> <span>{evidence.cups(picture.tank_level)}</span></p>
    if not picture.is_night {
      for jar in picture.jars key jar.family {
        <Plot jar={jar} is_attended={attended == jar.family} on.pick={on.pick(jar.family)}/>
      }
    }
  </div>
}

// How far above the middle of its net a household's button begins.
const headroom = 62

view Plot(jar: Jar, is_attended: Bool, on.pick) {
  <button
    class="plot plain"
    class.waiting={jar.awaits_verdict()}
    style.left="{F64(jar.family.x) * 100.0 / scene_width}%"
    style.top="{F64(jar.family.y - headroom) * 100.0 / scene_height}%"
    aria-label="{jar.family.surname}: {evidence.standing(jar)}"
    aria-pressed={is_attended}
    on.click={on.pick()}
  >
    <span class="cover">"{jar.cover.name} fog"</span>
    <span class="nameplate">
      <b>{jar.family.surname}</b>
      <span class="standing">{evidence.standing(jar)}</span>
    </span>
  </button>
}
