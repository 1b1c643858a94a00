// The screen that follows the season, on which any morning can be seen again with the truth drawn
// in.
import widgets/tabs
import ../rules/chronicle { Chronicle }
import ../rules/weather { Day, season_length }
import ../scene/picture
import ./register { Register }
import ./stage { Stage }
import ./stories { Stories }
import ./summary { Summary, WaterBooks }
import ./trust { TrustCharts }

type Leaf = rains | morning(Day)

const leaves: List<Leaf> =
  List.filled_by(season_length, index => Leaf.morning(index + 1)) + [Leaf.rains]

pub view Ending(chronicle: Chronicle, on.again) {
  var leaf = Leaf.rains
  live scene = match @leaf {
    :rains => picture.of_rains(chronicle)
    :morning(day) => picture.of_truth(chronicle, day)
  }

  // This happens once, so that the arrow keys can come back to the summary and stay in the tabs.
  task announce { Window.focus("legacy") }

  fn revisit(day: Day) {
    @leaf = :morning(day)
    Window.scroll_to("chronicle")
  }

  <div class="spread" id="chronicle">
    <div><Stage picture={@scene} can_pick={false} attended={none} on.pick={}/></div>
    <div class="revisit">
      <span>"See the truth of day"</span>
      <tabs.Tabs
        id="leaves"
        aria-label="Pages of the chronicle"
        items={leaves}
        selected={@leaf}
        on.select={@leaf = value}
      >
        view label(item) {
          match item {
            :rains => "The rains"
            :morning(day) => "{day}"
          }
        }
      </tabs.Tabs>
    </div>
    <tabs.Panel id="leaves" class="desk paper light">
      match @leaf {
        :rains => <Summary chronicle={chronicle} on.again={on.again()}/>
        :morning(day) => <Stories
          day={day}
          cases={chronicle.morning(day)}
          stocked_cellars={chronicle.stocked_cellars(day)}
        />
      }
    </tabs.Panel>
  </div>
  <div class="appendix">
    <TrustCharts chronicle={chronicle}/>
    <WaterBooks chronicle={chronicle}/>
    <Register shortfalls={chronicle.shortfalls()} on.revisit={revisit(value)}/>
  </div>
}
