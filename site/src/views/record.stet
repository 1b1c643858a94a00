// The "Before" row of a hearing: a household's earlier jars, and the keeper's notes on them.
import icons { Icon }
import ../rules/case { Jar }
import ../words/notes

// A small jar for each earlier morning, in which a tear or a habit of hiding shows as a pattern.
// They're all one button, so that they don't lengthen the keyboard's way to the verdict. It opens
// the notes, since a finger gets no tooltip.
pub view Record(jars: List<Jar>) {
  var is_open = false

  <dd>
    <button
      class="record plain"
      aria-label="Earlier jars"
      aria-expanded={@is_open}
      data-tip={if @is_open { none } else { jars.map(jar => notes.tip_for(jar)).join("\n") }}
      on.click={@is_open = not @is_open}
    >
      for jar in jars key jar.day {
        <span class="jar" data-tip={if @is_open { none } else { notes.tip_for(jar) }}>
          <span class.excused={jar.verdict == :excuse} class.accused={jar.verdict == :accuse}>
            <i style.height="{jar.delivered * 100 / jar.mark}%"></i>
          </span>
        </span>
      }
      <span class="opener" data-tip={if @is_open { none } else { "Read your notes" }}>
        <Icon name={icons.chevron_down}/>
      </span>
    </button>
  </dd>
  if @is_open {
    <dd class="notes">
      for jar in jars key jar.day {
        <p><b>"{notes.summary_of(jar)}."</b> " {notes.of_jar(jar).join(" ")}"</p>
      }
    </dd>
  }
}
