// What's shown before the first year: the idea of the game, and who the child is.
import ../art/child { Head }
import ../play
import ../rules/looks { Look }

pub view Welcome() {
  <p class="premise">
    "You can't choose who a child becomes. You can only choose what goes on which shelf. "
    "Move up to three things a year, for eighteen years, and see what gets found."
  </p>
  <div class="newborn">
    <input
      aria-label="Your child's name"
      placeholder="Name: {play.default_name}"
      maxlength="16"
      autocomplete="off"
      value={play.typed_name}
      on.input={play.set_name(value)}
    />
    for look in Look.all {
      <button
        class="plain"
        aria-label={look.label}
        aria-pressed={look == play.look}
        on.click={play.set_look(look)}
      >
        <svg class="ink" viewBox="-21 -21 42 42" aria-hidden="true">
          <Head look={look} mood={:glad}/>
        </svg>
      </button>
    }
  </div>
}
