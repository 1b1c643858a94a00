// The welcome, the keeper's handbook, and the choice of a new village.
import widgets/dialog
import ../game
import ../rules/case { largest_fine }
import ../rules/delivery { drinking_share }
import ../rules/diary { VillageNumber }
import ../rules/household { nights_to_mend }
import ../rules/season { hours_in_a_morning, hours_to_ask, hours_to_inspect, hours_to_send }
import ../rules/sent_water { cups_to_send }
import ../rules/weather { season_length }

pub view Welcome() {
  <div class="letter welcome">
    <h2>"You are the new keeper"</h2>
    <p>
      "No rain will fall for {season_length} days. Six households comb their water from the night fog, and each morning they bring it to the tank that keeps the village's beans alive."
    </p>
    <p>
      "Some jars will come short. A dry night, a torn net, a sick child, or a thief? You can "
      <b>"ask"</b>
      " and "
      <b>"inspect"</b>
      " a little, and then you must "
      <b>"excuse"</b>
      " or "
      <b>"accuse"</b> "."
    </p>
    <p>
      "A look in the "
      <b>"kitchen"</b>
      " shows any hardship, and once a morning you may "
      <b>"send water"</b>
      " to a family, at the beans' expense."
    </p>
    <p>"People who find you unfair hide more. You'll learn the truth only when the rains come."</p>
    <VillageForm first={game.diary.village} on.choose={game.begin(value)}/>
  </div>
}

pub view NewSeason(on.close) {
  var suggestion = game.any_village()

  <dialog.Dialog class="letter light" aria-label="A new season" on.close={on.close()}>
    <h2>"A new season"</h2>
    <p>
      "You've been keeping village {game.diary.village}. The same number always brings the same nights, so you can try one again, or give it to a friend."
    </p>
    <p>
      <b>
        if game.season.is_over {
          "This season's chronicle will be lost."
        } else {
          "The season that you're in will be lost."
        }
      </b>
    </p>
    <VillageForm
      first={@suggestion}
      on.choose={
        game.begin(value)
        on.close()
      }
    >
      <button type="button" autofocus on.click={on.close()}>"Cancel"</button>
    </VillageForm>
  </dialog.Dialog>
}

view VillageForm(first: VillageNumber, on.choose: VillageNumber, children: view() = view() {}) {
  var village: VillageNumber? = first

  <form on.submit={if @village is some(number) { on.choose(number) }}>
    <label>"Village" <input inputmode="numeric" required value={edit @village}/></label>
    children()
    <button class="primary">"Begin the season"</button>
  </form>
}

const number_words = ["no", "one", "two", "three", "four", "five", "six", "seven", "eight", "nine"]

pub view Handbook(on.close) {
  <dialog.Dialog class="letter light" aria-label="The keeper's handbook" on.close={on.close()}>
    <h2 tabindex="-1" autofocus>"The keeper's handbook"</h2>
    <h3>"The jars"</h3>
    <p>
      "The chalk mark is what the fog over a net should have given, less {drinking_share} cups for the household to drink. A jar falls short of it for five reasons, and often for more than one: a dry gap in the fog, a torn net, a spill, a hardship at home, or water hidden in the cellar."
    </p>
    <h3>"Your morning"</h3>
    <p>
      "You have {hours_in_a_morning} hours. Asking takes {hours_to_ask}, and a household with something to hide may lie. Inspecting takes {hours_to_inspect}, and always tells the truth, but only about that one thing. A tear goes on losing water for {number_words[nights_to_mend]} nights unless you inspect the net. The kitchen shows that morning's hardship, if there is one, and the extra cups drunk for it. Nobody minds your looking there."
    </p>
    <h3>"What's accounted for"</h3>
    <p>
      "Once you've inspected a jar, a line under its shortfall says how many of the missing cups your inspections have accounted for, and how many are unexplained. Those accounted for are drawn into the jar, and your notes keep how many were left. Nothing that you're told accounts for a cup."
    </p>
    <p>
      "A cellar may hold older water too, so it accounts only for the cups that can't be older. Whatever you found there before and didn't take may still be there, and so may any cups that you've sent or left unexplained since. So an unexplained cup may have been hidden, even after a search."
    </p>
    <h3>"Your verdict"</h3>
    <p>
      "An accusation brings in a fine of up to {largest_fine} cups, or all that you've found in the cellar. The innocent pay with their drinking water, so you won't know from that."
    </p>
    <p>
      "Households trust you more when you believe the honest, spare the needy and catch the rest. They trust you less when you're fooled, pardon a thief or are harsh, and far less when you wrong them. Those next door take note too. Win a household over, and it will bring back what it hid."
    </p>
    <h3>"Sending water"</h3>
    <p>
      "Once a morning, you can send {cups_to_send} cups to one household whose jar is short, before or after your verdict. It takes {hours_to_send} hour, and the cups leave the tank at once, so it must have that many. They get them at dusk."
    </p>
    <p>
      "A household is in need if it has a hardship, or if today's fine took its drinking water. Then it uses the cups, isn't left thirsty by the fine, and trusts you more. So do those next door, unless it has a hoard in its cellar. A household with no need leaves the cups by the tank, or hides them if it thinks you unfair, and either way you lose trust next door. Only the chronicle will say which it was."
    </p>
    <h3>"The harvest"</h3>
    <p>
      "The beans draw on the tank each evening. Every cup that they go without costs 1% of the harvest, and the fog thins as the season wears on."
    </p>
    <button class="primary" on.click={on.close()}>"Close"</button>
  </dialog.Dialog>
}
